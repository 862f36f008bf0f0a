// How a cloud drifts, and how rising ground wrings the rain out of it.
import ./grid { Vector }
import ./terrain { Elevation }

// Every cloud sets out with this many units of water.
pub const full_load = 1000

// A cloud stays at least this many meters above the ground.
pub const clearance = 100

// These rates are all for one tick.
const sinking_meters = 4
const settling_meters = 22
const strongest_push = 1.5
const momentum_kept = 0.978

// One in this many of a cloud's droplets falls at each tick, so rain carries on past a crest.
const rain_delay = 7

// A compass bearing, on which 90 is east.
pub type Heading = Int where 30 <= it <= 150
pub type Push = Int where 10 <= it <= 100
pub type Height = Int where 400 <= it <= 2400
pub data Shot { heading: Heading, push: Push, height: Height }

// The wind turns gradually between the map's west edge and its east edge.
pub data Wind { coast: Vector, inland: Vector }

pub fn Wind.at(self, position: Vector) -> Vector {
  @coast.mix(@inland, position.x / F64(grid.columns))
}

pub fn Shot.direction(self) -> Vector {
  angle = F64(@heading).to_radians()
  Vector { x: angle.sin(), y: -angle.cos() }
}

pub type Cloud {
  pub readonly position: Vector,
  // What's left of the push.
  momentum: Vector,
  pub readonly altitude: Int,
  // Where it would float if there were no ground in the way.
  free_altitude: Int,
  pub readonly vapor: Int,
  // Water that has condensed, and is about to fall.
  pub readonly droplets: Int = 0,
}
  claim @vapor >= 0 and @droplets >= 0 and @vapor + @droplets <= full_load
  claim @free_altitude <= @altitude

pub fn Cloud.new(position: Vector, shot: Shot) -> Cloud {
  claim result.vapor == full_load and result.droplets == 0
  claim identical(result.position, position) and result.altitude == shot.height

  Cloud {
    position,
    momentum: shot.direction() * (strongest_push * F64(shot.push) / 100.0),
    altitude: shot.height,
    free_altitude: shot.height,
    vapor: full_load,
  }
}

pub fn Cloud.water(self) -> Int { @vapor + @droplets }

// Where the wind and what's left of the push will take the cloud in one tick.
pub spec fn Cloud.next_position(self, wind: Wind) -> Vector {
  @position + (wind.at(@position) + @momentum)
}

pub fn Cloud.drift(edit self, wind: Wind) {
  claim identical(self, Cloud {
    ..old self,
    position: old @next_position(wind),
    momentum: @momentum,
  })

  @position += wind.at(@position) + @momentum
  @momentum *= momentum_kept
}

// Lets the cloud sink for one tick, unless the ground below holds it up or lifts it. Each meter of
// lift cools it enough for one unit to condense.
pub fn Cloud.pass_over(edit self, ground: Elevation) {
  spec lift = max(ground + clearance - old @altitude, 0)
  claim @water() == old @water()
  claim @droplets - old @droplets == min(lift, old @vapor)

  // A cloud ends up clear of this ground, and nothing else raises it.
  claim ground + clearance <= @altitude <= old @altitude + lift

  before = @altitude
  @free_altitude -= sinking_meters
  @altitude = max(max(@free_altitude, before - settling_meters), ground + clearance)
  condensed = min(max(@altitude - before, 0), @vapor)
  @vapor -= condensed
  @droplets += condensed
}

// Takes one tick's rain out of the cloud, and returns how many units that is.
pub fn Cloud.shed(edit self) -> Int {
  claim @vapor == old @vapor and @droplets == old @droplets - result
  claim result >= 0 and (result > 0) == (old @droplets > 0)

  rain = @droplets.ceil_div(rain_delay)
  @droplets -= rain
  rain
}
