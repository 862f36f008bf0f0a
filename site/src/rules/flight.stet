// What one cloud did, from being sent until its water stopped.
import ./attempt { Turn }
import ./cloud { Shot, full_load }
import ./game { Game, Waypoint, World }
import ./slopes

// What's noted of a cloud as it flies. `landed` is its rain on each cactus's slopes.
pub data Flight { track: List<Waypoint> = [], landed: List<Int> }

pub fn Flight.new(world: World) -> Flight { Flight { landed: List.filled(world.cactuses.size, 0) } }

// `now` is the game just after the tick that took the cloud to the waypoint.
pub fn Flight.follow(edit self, now: Game, waypoint: Waypoint) {
  @track.push(waypoint)
  for drop in now.ground.drops[now.ground.drops.size - waypoint.rain..] {
    if slopes.owner(now.world.terrain.value, now.world.cactuses, drop.at) is some(index) {
      @landed[index] += 1
    }
  }
}

// What a cactus got from one cloud, and the total that this brought it to.
pub data Share { landed: Int, drunk: Int, total: Int }

pub data Report {
  shot: Shot,
  // The game's first cloud is 1.
  cloud: Int,
  track: List<Waypoint>,
  // These are in the order of the cactuses.
  shares: List<Share>,
  soaked_in: Int,
  ran_off: Int,
  carried_off: Int,
}

// `now` is the game once the water of the turn's cloud has stopped.
pub fn Flight.report(self, turn: Turn, now: Game) -> Report {
  before = turn.before
  Report {
    shot: turn.shot,
    cloud: now.sent,
    track: @track,
    shares: List.filled_by(@landed.size, i => Share {
      landed: @landed[i],
      drunk: now.ground.drunk[i] - before.ground.drunk[i],
      total: now.ground.drunk[i],
    }),
    soaked_in: now.ground.damp.size - before.ground.damp.size,
    ran_off: now.ground.run_off - before.ground.run_off,
    carried_off: now.blown_away - before.blown_away,
  }
}

// Water that no cactus had a chance to drink. `astray` is rain that landed on no cactus's slopes.
pub type Loss = astray(Int) | never_fell(Int)

// Returns the larger loss, if no cactus drank.
pub fn Report.miss(self) -> Loss? {
  spec elsewhere = full_load - @carried_off - @shares.sum(share => share.landed)
  claim (result is none) == any share in @shares { share.drunk > 0 }
  claim match result {
    some(:astray(units)) => units == elsewhere and units >= @carried_off
    some(:never_fell(units)) => units == @carried_off and units > elsewhere
    none => true
  }

  if @shares.any(share => share.drunk > 0) { return none }
  astray = full_load - @carried_off - @shares.sum(share => share.landed)
  if astray >= @carried_off { :astray(astray) } else { :never_fell(@carried_off) }
}
