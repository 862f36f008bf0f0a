// A game, with the aim for its next cloud and what's needed to take each cloud back.
import ./cloud { Shot }
import ./game { Game, Waypoint, World }

// A cloud that was sent, with the game to go back to if it's taken back.
pub data Turn { before: Game, shot: Shot }

pub type Attempt {
  pub readonly game: Game,
  pub readonly shot: Shot,
  pub readonly turns: List<Turn> = [],
}
  // Each cloud has one turn, which leads back to a game in the same world that's ready to play.
  claim @turns.size == @game.sent
  claim every i, turn in @turns {
    turn.before.sent == i
      and turn.before.phase() == :aiming
      and identical(turn.before.world, @game.world)
  }

pub fn Attempt.new(take world: World, shot: Shot) -> Attempt {
  claim identical(result.game.world, old world) and result.shot == shot and result.turns.is_empty()

  Attempt { game: Game(world), shot }
}

pub fn Attempt.aim(edit self, wanted: Shot) {
  claim identical(self, Attempt { ..old self, shot: @shot })
  claim @shot == if @game.phase() == :aiming { wanted } else { old @shot }

  if @game.phase() == :aiming { @shot = wanted }
}

pub fn Attempt.send(edit self) {
  claim identical(@game, after_sending(old @game, old @shot)) and @shot == old @shot
  claim if old @game.phase() == :aiming {
    identical(@turns, old @turns + [Turn { before: old @game, shot: old @shot }])
  } else {
    identical(self, old self)
  }

  if @game.phase() != :aiming { return }
  @turns.push(Turn { before: @game, shot: @shot })
  @game.send(@shot)
}

pub fn Attempt.tick(edit self) -> Waypoint? {
  claim identical((@game, result), after_tick(old @game))
  claim identical(@turns, old @turns) and @shot == old @shot

  @game.tick()
}

pub fn Attempt.take_back(edit self) {
  claim match (old @turns).last() {
    some(turn) => identical(@game, turn.before)
      and @shot == turn.shot
      and identical(@turns + [turn], old @turns)
    none => identical(self, old self)
  }

  turn = @turns.pop() else return
  @game = turn.before
  @shot = turn.shot
}

// The game as it was once a turn's cloud had had its effect, or as far as that has got.
pub fn Attempt.game_after(self, index: Size) -> read Game {
  if index + 1 < @turns.size { @turns[index + 1].before } else { @game }
}

// Takes back any one cloud, where the first has the index 0. The later ones are sent again, since
// the ground that it dampened is dry now, and takes some of their water.
pub fn Attempt.take_back_cloud(edit self, index: Size) {
  proved require index < @turns.size and not @game.is_moving()
  claim has_taken_back(old self, self, index)

  shots = @turns.map(turn => turn.shot)
  @game = @turns[index].before
  @turns.truncate(index)
  for shot in shots[index + 1..] {
    // With one cloud fewer no cactus has drunk more, so one is still short and none is flooded.
    if @game.phase() != :aiming { panic("less water can't end a game sooner") }
    @turns.push(Turn { before: @game, shot })
    @game = played_out(@game, shot)
  }

  @shot = shots[index]
}

// The game is as if that cloud had never been sent. The earlier turns are untouched, and each later
// cloud has flown with its own aim, in order, from the game that the one before it left.
pub spec fn has_taken_back(before: Attempt, after: Attempt, index: Size) -> Bool {
  (was, turns) = (before.turns, after.turns)
  index < was.size
    and turns.size == was.size - 1
    and after.shot == was[index].shot
    and not after.game.is_moving()
    and identical(turns[..index], was[..index])
    and identical(turns.get(index)?.before else after.game, was[index].before)
    and every i in index..turns.size {
      turns[i].shot == was[i + 1].shot
        and identical(after.game_after(i), played_out(turns[i].before, turns[i].shot))
    }
}

// The game once a cloud has been sent, and all its water has stopped.
pub fn played_out(take played: Game, shot: Shot) -> Game {
  claim not result.is_moving() and identical(result.world, old played.world)
  claim if old played.phase() == :aiming { result.sent == old played.sent + 1 }

  played.send(shot)
  while played.is_moving() { _ = played.tick() }
  played
}

pub fn Attempt.start_over(edit self) {
  claim match (old @turns).first() {
    some(turn) => identical(@game, turn.before) and @shot == turn.shot
    none => identical(self, old self)
  }

  // Every cloud is back, and none has left any water behind.
  claim @game.sent == 0 and @game.cloud is none and @game.ground.total() == 0

  while not @turns.is_empty() { @take_back() }
}

// The functions below are only for proofs, since a claim can't make a call that edits.

pub fn after_sending(take played: Game, shot: Shot) -> Game {
  played.send(shot)
  played
}

pub fn after_tick(take played: Game) -> (Game, Waypoint?) {
  waypoint = played.tick()
  (played, waypoint)
}
