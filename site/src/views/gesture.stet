// Tells a drag on the map, which aims, from a pinch, which leaves the aim as it was. The browser
// does the zooming. Each method that returns a shot gives the aim to set, or none to leave it.
import ../rules/cloud { Shot }
import ../rules/grid { Vector }

// No finger is quite still, so one that's nearer than this to where it landed hasn't moved. It's no
// more than a browser allows, so that a drag is known before the browser can make a pinch of it.
const tremor = 8.0

// `place` is in the screen's pixels, which a zoom doesn't change.
pub data Pointer { id: Int, is_finger: Bool, place: Vector }

// A finger aims from the moment that it lands, but until it moves it may be half of a pinch.
type Hold = free | undecided(id: Int, aim_before: Shot) | dragging(id: Int) | pinching

pub type Gesture {
  hold: Hold = :free,
  // Where each finger that's on the map landed.
  landings: Map<Int, Vector> = Map(),
  // This counts those that landed off the map too.
  fingers_on_screen: Int = 0,
}
  // A pinch ends with its last finger, so it can't keep the next one from aiming.
  claim if @hold == :pinching { not @landings.is_empty() }
  claim if @hold is :undecided(id, _) { @landings.has(id) }

pub fn Gesture.new() -> Gesture { Gesture {} }

pub fn Gesture.count_fingers(edit self, count: Int) { @fingers_on_screen = count }

pub fn Gesture.is_finger_dragging(self) -> Bool { @hold is :dragging(id) and @landings.has(id) }

fn Gesture.is_held_by(self, pointer: Int) -> Bool {
  (@hold is :undecided(id, _) | :dragging(id)) and id == pointer
}

fn Gesture.has_moved(self, pointer: Pointer) -> Bool {
  @landings.get(pointer.id) is some(landing) and (pointer.place - landing).length() >= tremor
}

// `aim` is the present aim, and `pointed` is the one that the pointer is on.
pub fn Gesture.press(edit self, pointer: Pointer, aim: Shot, pointed: Shot) -> Shot? {
  claim if old @hold == :free { result == some(pointed) and @is_held_by(pointer.id) }
  claim if old @hold is :dragging(id) and id != pointer.id { result is none and @hold == old @hold }

  if pointer.is_finger { @landings[pointer.id] = pointer.place }
  if @hold != :free and not @is_held_by(pointer.id) { return none }
  @hold = if pointer.is_finger { :undecided(pointer.id, aim) } else { :dragging(pointer.id) }
  pointed
}

pub fn Gesture.move(edit self, pointer: Pointer, pointed: Shot) -> Shot? {
  // A pointer that has the map to itself aims.
  claim if old @is_held_by(pointer.id) and @landings.size <= 1 {
    result == some(pointed) and @is_held_by(pointer.id)
  }

  // No other finger can spoil a drag that's under way.
  claim if old @hold is :dragging(id) {
    @hold == old @hold and result == if id == pointer.id { some(pointed) } else { none }
  }

  if @hold is :undecided(id, aim_before) and @has_moved(pointer) {
    if @landings.size > 1 {
      @hold = :pinching
      return aim_before
    }

    if @fingers_on_screen <= 1 { @hold = :dragging(id) }
  }

  if @is_held_by(pointer.id) { pointed } else { none }
}

pub fn Gesture.lift(edit self, id: Int) {
  claim if old @hold is :undecided(holder, _) | :dragging(holder) {
    @hold == if holder == id { :free } else { old @hold }
  }

  if @is_held_by(id) { @hold = :free }
  _ = @landings.swap_remove(id)
  if @hold == :pinching and @landings.is_empty() { @hold = :free }
}

// The browser cancels the fingers of a pinch when it starts to zoom, even if only one is on the
// map. A lone finger has just been interrupted, and its aim stays.
pub fn Gesture.cancel(edit self, id: Int) -> Shot? {
  var restored: Shot? = none
  if @hold is :undecided(_, aim_before) and @landings.has(id) and @fingers_on_screen > 1 {
    restored = aim_before
    @hold = :pinching
  }

  @lift(id)
  restored
}

// This is only for a proof. Two fingers land, and then either or both move, wherever they point.
// Once one has gone far enough to count, or the browser has taken over, the aim is as it began.
pub fn is_aim_kept(
  aim: Shot,
  first: (Pointer, Shot),
  tremors: [(Pointer, Shot)],
  second: (Pointer, Shot),
  moves: [(Pointer, Shot)],
  is_canceled: Bool,
) -> ProofOnly<Bool> {
  proved require first.0.is_finger and second.0.is_finger and first.0.id != second.0.id
  proved require every (pointer, _) in tremors { not has_left(first.0, pointer) }
  claim if is_canceled { result }
  claim every (pointer, _) in moves {
    if has_left(first.0, pointer) or has_left(second.0, pointer) { result }
  }

  var gesture = Gesture()
  var present = gesture.press(first.0, aim, first.1) else aim
  gesture.count_fingers(1)
  spec alone = gesture
  for (pointer, pointed) in tremors {
    invariant identical(gesture, alone)

    present = gesture.move(pointer, pointed) else present
  }

  present = gesture.press(second.0, present, second.1) else present
  gesture.count_fingers(2)
  spec paired = gesture
  for at, (pointer, pointed) in moves {
    invariant identical(gesture, Gesture { ..paired, hold: gesture.hold })
    invariant if gesture.hold == :pinching {
      present == aim
    } else {
      gesture.hold == paired.hold and every (earlier, _) in moves[..at] {
        not has_left(first.0, earlier) and not has_left(second.0, earlier)
      }
    }

    present = gesture.move(pointer, pointed) else present
  }

  if is_canceled {
    present = gesture.cancel(first.0.id) else present
    present = gesture.cancel(second.0.id) else present
  }

  proof_only(present == aim)
}

spec fn has_left(landed: Pointer, now: Pointer) -> Bool {
  now.id == landed.id and (now.place - landed.place).length() >= tremor
}
