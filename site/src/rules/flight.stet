// What one cloud did, from being sent until its water stopped.
import ./attempt { Turn }
import ./cloud { Shot, full_load }
import ./game { Game, Waypoint, World }
import ./ground { on_any_slopes, on_slopes_of }
import ./slopes

// What's noted of a cloud as it flies. `landed` is its rain on each cactus's slopes.
pub data Flight { track: List<Waypoint> = [], landed: List<Int> }

pub fn Flight.new(world: World) -> Flight { Flight { landed: List.filled(world.cactuses.size, 0) } }

// `now` is the game just after the tick that took the cloud to the waypoint.
pub fn Flight.follow(edit self, now: Game, waypoint: Waypoint) {
  require 0 <= waypoint.rain <= now.ground.drops.size and @landed.size == now.world.cactuses.size
  spec rain = now.ground.drops[now.ground.drops.size - waypoint.rain..]
  claim has_followed(old self, self, now, waypoint)
  claim @landed.sum()
    == old @landed.sum() + on_any_slopes(now.world.terrain.value, now.world.cactuses, rain)

  @track.push(waypoint)
  for drop in now.ground.drops[now.ground.drops.size - waypoint.rain..] {
    if slopes.owner(now.world.terrain.value, now.world.cactuses, drop.at) is some(index) {
      @landed[index] += 1
    }
  }
}

// The track has gained the waypoint, and each unit of its rain has been counted where it landed.
pub spec fn has_followed(before: Flight, after: Flight, now: Game, waypoint: Waypoint) -> Bool {
  drops = now.ground.drops
  0 <= waypoint.rain <= drops.size
    and identical(after.track, before.track + [waypoint])
    and after.landed.size == before.landed.size
    and every i, units in after.landed {
      units - before.landed[i] == on_slopes_of(
        now.world.terrain.value,
        now.world.cactuses,
        i,
        drops[drops.size - waypoint.rain..],
      )
    }
}

// Since `before`, the game has had only this flight's water. What a cactus has drunk of it, or may
// yet drink, landed on its slopes. What landed on them is still there, unless it was drunk or
// soaked in.
pub spec fn Flight.accounts_for(self, before: Game, now: Game) -> Bool {
  (terrain, cactuses) = (now.world.terrain.value, now.world.cactuses)
  (was, ground) = (before.ground, now.ground)
  @landed.size == cactuses.size
    and was.drunk.size == cactuses.size
    and ground.damp.size >= was.damp.size
    and ground.ran_off >= was.ran_off
    and now.carried_off >= before.carried_off
    and @landed.sum() <= ground.held() - was.held() + on_any_slopes(terrain, cactuses, ground.drops)
    and every i in 0..cactuses.size {
      ground.drunk[i] >= was.drunk[i]
        and ground.drunk[i] - was.drunk[i] + on_slopes_of(terrain, cactuses, i, ground.drops)
          <= @landed[i]
    }
}

// What a cactus got from one cloud, and the total that this brought it to.
pub data Share { landed: Int, drunk: Int, total: Int }

pub data Report {
  shot: Shot,
  // The game's first cloud is 1.
  cloud: Int,
  track: List<Waypoint>,
  // These are in the order of the cactuses.
  shares: List<Share>,
  soaked_in: Int,
  ran_off: Int,
  carried_off: Int,
}

// Each of the cloud's units ended in one place. No cactus drank more than landed on its slopes, and
// enough soaked in to account for the rest of that rain.
pub spec fn Report.adds_up(self) -> Bool {
  drunk = @shares.sum(share => share.drunk)

  // The number is written out, so that a slip in `full_load` fails a proof.
  drunk + @soaked_in + @ran_off + @carried_off == 1000
    and @soaked_in >= 0
    and @ran_off >= 0
    and @carried_off >= 0
    and @shares.sum(share => share.landed) <= drunk + @soaked_in
    and every share in @shares { 0 <= share.drunk <= share.landed }
}

// The report has just what the turn's cloud added to the gauges and the ledger.
pub spec fn Report.matches(self, turn: Turn, now: Game) -> Bool {
  (was, ledger) = (turn.before.ledger(), now.ledger())
  @shot == turn.shot
    and @cloud == now.sent
    and @soaked_in == ledger.soaked_in - was.soaked_in
    and @ran_off + @carried_off == ledger.off_map - was.off_map
    and @carried_off == now.carried_off - turn.before.carried_off
    and @shares.sum(share => share.drunk) == ledger.in_cactuses - was.in_cactuses
    and @shares.size == now.ground.drunk.size
    and @shares.size == turn.before.ground.drunk.size
    and every i, share in @shares {
      share.total == now.ground.drunk[i]
        and share.drunk == share.total - turn.before.ground.drunk[i]
    }
}

pub spec fn Report.comes_from(self, flight: Flight) -> Bool {
  identical(@track, flight.track)
    and @shares.size == flight.landed.size
    and every i, share in @shares { share.landed == flight.landed[i] }
}

// `now` is the game once the water of the turn's cloud has stopped.
pub fn Flight.report(self, turn: Turn, now: Game) -> Report {
  proved require not now.is_moving()
    and not turn.before.is_moving()
    and now.sent == turn.before.sent + 1
  proved require @accounts_for(turn.before, now)
  claim result.adds_up() and result.matches(turn, now) and result.comes_from(self)

  @tally(turn, now)
}

// The same flight's report in another game, where its water may have ended elsewhere. The track and
// the rain don't depend on what other clouds have done.
pub fn Report.restated(self, turn: Turn, now: Game) -> Report {
  require @shares.size == now.ground.drunk.size and @shares.size == turn.before.ground.drunk.size
  claim result.matches(turn, now)

  Flight { track: @track, landed: @shares.map(share => share.landed) }.tally(turn, now)
}

fn Flight.tally(self, turn: Turn, now: Game) -> Report {
  before = turn.before
  Report {
    shot: turn.shot,
    cloud: now.sent,
    track: @track,
    shares: List.filled_by(@landed.size, i => Share {
      landed: @landed[i],
      drunk: now.ground.drunk[i] - before.ground.drunk[i],
      total: now.ground.drunk[i],
    }),
    soaked_in: now.ground.damp.size - before.ground.damp.size,
    ran_off: now.ground.ran_off - before.ground.ran_off,
    carried_off: now.carried_off - before.carried_off,
  }
}

// Water that no cactus had a chance to drink. `astray` is rain that landed on no cactus's slopes.
pub type Loss = astray(Int) | never_fell(Int)

// Returns the larger loss, if no cactus drank.
pub fn Report.miss(self) -> Loss? {
  spec elsewhere = full_load - @carried_off - @shares.sum(share => share.landed)
  claim (result is none) == any share in @shares { share.drunk > 0 }
  claim match result {
    some(:astray(units)) => units == elsewhere and units >= @carried_off
    some(:never_fell(units)) => units == @carried_off and units > elsewhere
    none => true
  }

  if @shares.any(share => share.drunk > 0) { return none }
  astray = full_load - @carried_off - @shares.sum(share => share.landed)
  if astray >= @carried_off { :astray(astray) } else { :never_fell(@carried_off) }
}
