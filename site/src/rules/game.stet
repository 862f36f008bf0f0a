// One game on a landscape: the clouds that were sent, and where all their water is.
import ./cactus { Cactus, Stage }
import ./cloud { Cloud, Shot, Wind, clearance, full_load }
import ./grid { Cell, Vector }
import ./ground { Ground, has_fallen, has_had_one_turn }
import ./terrain { Terrain, has_gap }

// Everything that stays the same during a game.
pub data World {
  // A win here is saved under this name.
  title: Text,
  terrain: Frozen<Terrain>,
  wind: Wind,
  start: Vector,
  cactuses: List<Cactus>,
  cloud_count: Size,
}

// Where a cloud was at one tick, and how much it rained there. A list of them is a track.
pub data Waypoint { position: Vector, altitude: Int, rain: Int }

pub fn Waypoint.below(self) -> Cell {
  @position.cell() else panic("a waypoint is always over the map")
}

// `off_map` is the water that ran off, and the water that was carried off.
pub data Ledger { in_cloud: Int, on_ground: Int, soaked_in: Int, in_cactuses: Int, off_map: Int }

pub type Phase = aiming | drifting | draining | won | flooded | out_of_clouds

pub type Game {
  pub readonly world: World,
  pub readonly sent: Int = 0,
  pub readonly cloud: Cloud? = none,
  pub readonly ground: Ground,
  // What clouds still held when they crossed an edge.
  pub readonly carried_off: Int = 0,
}
  // Every unit that was sent is in the cloud, has landed, or was carried off the map.
  claim @sent * full_load == (@cloud?.water() else 0) + @ground.total() + @carried_off
  claim @carried_off >= 0
  claim if @cloud is some(aloft) { aloft.water() > 0 }
  claim 0 <= @sent <= @world.cloud_count
  claim @ground.drunk.size == @world.cactuses.size

pub fn Game.new(take world: World) -> Game {
  claim identical(result.world, old world) and result.sent == 0

  Game { ground: Ground(world.cactuses.size), world }
}

pub fn Game.ledger(self) -> Ledger {
  spec parts = [
    result.in_cloud,
    result.on_ground,
    result.soaked_in,
    result.in_cactuses,
    result.off_map,
  ]
  claim parts.sum() == @sent * full_load
  claim every units in parts { units >= 0 }

  // Each figure counts the water in its own place.
  claim result.in_cloud == (@cloud.map(aloft => aloft.vapor + aloft.droplets) else 0)
  claim result.on_ground == @ground.drops.size
  claim result.soaked_in == @ground.damp.size
  claim result.in_cactuses == @ground.drunk.sum()
  claim result.off_map == @ground.ran_off + @carried_off

  Ledger {
    in_cloud: @cloud?.water() else 0,
    on_ground: @ground.drops.size,
    soaked_in: @ground.damp.size,
    in_cactuses: @ground.drunk.sum(),
    off_map: @ground.ran_off + @carried_off,
  }
}

pub fn Game.stages(self) -> List<Stage> {
  claim result.size == @world.cactuses.size
  claim every i, cactus in @world.cactuses {
    (result[i] == :flowering) == (cactus.thirst <= @ground.drunk[i] <= cactus.limit)
      and (result[i] == :flooded) == (@ground.drunk[i] > cactus.limit)
  }

  List.filled_by(@world.cactuses.size, i => @world.cactuses[i].stage(@ground.drunk[i]))
}

pub fn Game.phase(self) -> Phase {
  spec is_still = @cloud is none and @ground.drops.is_empty()
  spec all_flower = every i, cactus in @world.cactuses {
    cactus.thirst <= @ground.drunk[i] <= cactus.limit
  }

  spec any_flooded = any i, cactus in @world.cactuses { @ground.drunk[i] > cactus.limit }
  spec is_undecided = is_still and not all_flower and not any_flooded

  // Nobody wins while water that could flood a cactus is still on its way.
  claim (result == :won) == (is_still and all_flower)
  claim (result == :flooded) == (is_still and any_flooded)
  claim (result == :aiming) == (is_undecided and @sent < @world.cloud_count)
  claim (result == :out_of_clouds) == (is_undecided and @sent == @world.cloud_count)
  claim (result == :drifting) == (@cloud is not none)
  claim (result == :draining) == (@cloud is none and not @ground.drops.is_empty())

  if @cloud is not none { return :drifting }
  if not @ground.drops.is_empty() { return :draining }
  stages = @stages()
  if stages.has(:flooded) { return :flooded }
  if stages.all(stage => stage == :flowering) { return :won }
  if @sent < @world.cloud_count { :aiming } else { :out_of_clouds }
}

// Does nothing unless the game is waiting for a cloud.
pub fn Game.send(edit self, shot: Shot) {
  claim if old @phase() == :aiming { @sent == old @sent + 1 } else { identical(self, old self) }
  claim identical(@ground, old @ground) and identical(@world, old @world)
  claim if old @phase() == :aiming { identical(@cloud, some(Cloud(@world.start, shot))) }

  if @phase() != :aiming { return }
  @cloud = Cloud(@world.start, shot)
  @sent += 1
}

pub fn Game.is_moving(self) -> Bool {
  claim result == (@cloud is not none or not @ground.drops.is_empty())

  @phase() is :drifting | :draining
}

// Moves the runoff and the cloud on by one tick. Returns where the cloud got to, if it's over the
// map.
pub fn Game.tick(edit self) -> Waypoint? {
  claim @sent == old @sent and identical(@world, old @world)

  // The water that was on the ground has had exactly one turn, and the rest is the waypoint's rain.
  claim has_had_one_turn(
    @world.terrain.value,
    @world.cactuses,
    old @ground,
    @ground,
    result?.rain else 0,
  )
  claim if result is some(waypoint) {
    waypoint.position.cell() is some(below)
      and every drop in @ground.drops[@ground.drops.size - waypoint.rain..] {
        has_fallen(drop, below)
      }
  }

  claim @carried_off
    == old @carried_off + if result is none { (old @cloud)?.water() else 0 } else { 0 }

  // The cloud takes one step. Its water is carried off only if that step crosses an edge.
  claim match (old @cloud, result) {
    (some(before), some(waypoint)) => has_flown(@world, before, waypoint, @cloud)
    (some(before), none) => before.next_position(@world.wind).cell() is none and @cloud is none
    (none, _) => result is none and @cloud is none
  }

  // However fast it goes, a cloud can't get past a ridge without rising over it.
  claim if (old @cloud)?.position.cell() is some(from) and result is some(waypoint) {
    waypoint.position.cell() is some(to)
      and has_gap(@world.terrain.value, from, to, waypoint.altitude - clearance)
  }

  @ground.flow(@world.terrain.value, @world.cactuses)
  var drifting = try @cloud.take()
  behind = drifting.position.cell() else panic("a cloud is always over the map")
  drifting.drift(@world.wind)
  below = drifting.position.cell() else {
    @carried_off += drifting.water()
    return none
  }

  drifting.pass_over(@world.terrain.crest(behind, below))
  rain = drifting.shed()
  @ground.catch_rain(below, rain, drifting.water())
  waypoint = Waypoint { position: drifting.position, altitude: drifting.altitude, rain }
  if drifting.water() > 0 { @cloud = drifting }
  waypoint
}

// A cloud has moved on to a waypoint, clear of the ground on the way. It has condensed a unit for
// each meter that this lifted it, and has lost only the rain.
spec fn has_flown(world: World, before: Cloud, waypoint: Waypoint, after: Cloud?) -> Bool {
  behind = before.position.cell() else return false
  below = waypoint.position.cell() else return false
  lowest = world.terrain.crest(behind, below) + clearance
  condensed = min(max(lowest - before.altitude, 0), before.vapor)
  identical(waypoint.position, before.next_position(world.wind))
    and lowest <= waypoint.altitude <= max(lowest, before.altitude)
    and (after?.vapor else 0) == before.vapor - condensed
    and (after?.droplets else 0) == before.droplets + condensed - waypoint.rain
    and (waypoint.rain > 0) == (before.droplets + condensed > 0)
    and if after is some(aloft) {
      identical(aloft.position, waypoint.position) and aloft.altitude == waypoint.altitude
    } else {
      true
    }
}

// Returns the track that a shot would make, as far east as a column.
pub fn World.forecast(self, shot: Shot, last_column: F64) -> List<Waypoint> {
  var trial = Game(self), track = List<Waypoint>()
  trial.send(shot)
  while trial.tick() is some(waypoint) and waypoint.position.x <= last_column {
    track.push(waypoint)
  }

  track
}
