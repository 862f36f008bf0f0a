// Draws the cloud, its rain and the wind.
import browser
import math { pi }
import ../rules/cloud { Wind, full_load }
import ../rules/grid { Cell, Vector, xy }
import ../rules/terrain { Terrain }
import ./camera
import ./paint { Pen, hex }

// A cloud is drawn this many pixels too high, to leave room for the rain below it.
const hover = 22.0

// The x, y and radius of each puff, from the back to the front.
const puffs = [
  (-8.0, -31.0, 20.0), (15.0, -25.0, 16.0), (-28.0, -18.0, 15.0), (33.0, -13.0, 12.0),
  (-42.0, -8.0, 9.0), (45.0, -6.0, 7.0), (-22.0, -9.0, 12.0), (19.0, -9.0, 12.0),
  (-1.0, -12.0, 16.0),
]

// A cloud as it looks at one instant.
pub data Sighting { position: Vector, altitude: Int, water: Int = full_load, droplets: Int = 0 }

pub fn draw_cloud(pen: Pen, terrain: Terrain, seen: Sighting, seconds: F64) {
  size = camera.scale(seen.position) * (0.3 + 0.8 * (F64(seen.water) / F64(full_load)).sqrt())
  below = camera.surface_point(terrain, seen.position)
  base = camera.project(seen.position, seen.altitude) - xy(0.0, hover)
  pen.global_alpha = opacity(seen)
  for share in [1.0, 0.8, 0.6] {
    paint.oval(pen, below, 44.0 * size * share, "rgb(20 25 60 / 0.12)", squash: 0.45)
  }

  draw_rain(pen, base, below, min(seen.droplets, 46), 50.0 * size, seconds)
  draw_puffs(pen, base, size, min(F64(seen.droplets) / 140.0, 1.0), seconds)
  pen.global_alpha = 1
}

// A cloud thins away as it runs dry, or as it leaves the map.
fn opacity(seen: Sighting) -> F64 {
  (x, y) = (seen.position.x, seen.position.y)
  to_edge = min(camera.last_column - x, min(y, camera.last_row - y))
  min(0.2 + to_edge / 4.0, F64(seen.water) / 8.0).clamp(0.0, 1.0)
}

fn draw_puffs(pen: Pen, base: Vector, size: F64, gloom: F64, seconds: F64) {
  for i, (x, y, radius) in puffs {
    center = base + xy(x, y + (seconds * 1.3 + F64(i) * 2.1).sin()) * size
    reach = radius * size
    shading = pen.create_linear_gradient(
      center.x - reach * 0.4,
      center.y - reach,
      center.x,
      base.y + 6.0 * size,
    )
    shading.add_color_stop(0.25, hex(0xffffff).mix(hex(0xc9d2e6), gloom).css())
    shading.add_color_stop(1, hex(0xc9d3ee).mix(hex(0x66739b), gloom).css())
    pen.fill_style = shading
    pen.begin_path()
    pen.arc(center.x, center.y, reach, 0, 2.0 * pi)
    pen.fill()
  }
}

fn draw_rain(pen: Pen, top: Vector, bottom: Vector, streaks: Int, width: F64, seconds: F64) {
  for i in 0..streaks {
    streak = Cell { column: i, row: 0 }
    fallen = (seconds * 2.6 + streak.dice(1)).floor_mod(1.0)
    landing = bottom + xy(0.0, 16.0 * streak.dice(2) - 4.0)
    tip = top.mix(landing, fallen) + xy((streak.dice(3) - 0.5) * width, 0.0)
    paint.line(pen, [tip + xy(1.2, -7.0), tip], "rgb(190 235 255 / 0.9)", 1.4)
  }
}

// Wisps blow along the wind, and each one fades in and out as it goes.
pub fn draw_wind(pen: Pen, wind: Wind, seconds: F64) {
  for i in 0..28 {
    wisp = Cell { column: 2 + i % 7 * 16, row: 9 + i / 7 * 16 }
    age = (seconds / 4.0 + wisp.dice(1)).floor_mod(1.0)
    start = wisp.center() + xy(wisp.dice(2), wisp.dice(3)) * 9.0
    tail = start + wind.at(start) * (age * 14.0)
    ends = [tail, tail + wind.at(tail) * 6.0].map(end => camera.project(end, 1100))
    color = hex(0xffffff).css(opacity: 0.6 * (age * pi).sin())
    paint.line(pen, ends, color, 1.1)
    paint.oval(pen, ends[1], 1.7, color)
  }
}
