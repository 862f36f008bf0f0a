// Draws the arrow that stands for a shot, and the tracks of flights over the ground.
import browser
import ../rules/cloud { Shot }
import ../rules/game { Waypoint }
import ../rules/grid { Vector, xy }
import ../rules/terrain { Terrain }
import ./camera
import ./paint { Pen }
import ./survey { Survey }

const gold = "#ffe08a"
const dark_edge = "rgb(40 30 50 / 0.55)"

// The arrow is this many cells long for each percent of push.
const cells_per_push = 0.32

// The arrow starts this many cells from the cloud's center, and this many meters above its
// altitude, so that it seems to come out of the puffs.
const tail_cells = 5.0
const tail_meters = 600

fn along_arrow(start: Vector, shot: Shot, cells: F64) -> Vector {
  camera.project(start + shot.direction() * (tail_cells + cells), shot.height + tail_meters)
}

pub fn arrow_tip(start: Vector, shot: Shot) -> Vector {
  along_arrow(start, shot, F64(shot.push) * cells_per_push)
}

// Returns the shot, at the same height, whose arrow ends as near to a point as it can.
pub fn shot_toward(start: Vector, shot: Shot, point: Vector) -> Shot {
  offset = camera.unproject(point, shot.height + tail_meters) - start
  Shot {
    heading: offset.bearing().clamp(30, 150),
    push: ((offset.length() - tail_cells) / cells_per_push).round().to_int_clamped(10, 100),
    height: shot.height,
  }
}

pub fn draw_arrow(pen: Pen, start: Vector, shot: Shot) {
  plumb_line = [camera.project(start, 0), camera.project(start, shot.height + tail_meters)]
  paint.line(pen, plumb_line, "rgb(255 255 255 / 0.45)", 1.0)

  (tail, tip) = (along_arrow(start, shot, 0.0), arrow_tip(start, shot))
  forward = (tip - tail) / (tip - tail).length()
  (side, neck) = (xy(-forward.y, forward.x), tip - forward * 16.0)
  shape = [
    tail + side,
    neck + side * 3.5,
    neck + side * 10.0,
    tip,
    neck - side * 10.0,
    neck - side * 3.5,
    tail - side,
  ]
  paint.polygon(pen, shape, gold)
  paint.stroke(pen, dark_edge, 1.0)
}

pub fn draw_forecast(pen: Pen, terrain: Terrain, land: Survey, track: [Waypoint]) {
  for waypoint in track { draw_dot(pen, terrain, land, waypoint, 2.7, gold) }
}

// A real track is a white line, with a blue dot wherever it rained. More rain makes a larger dot.
pub fn draw_track(pen: Pen, terrain: Terrain, land: Survey, track: [Waypoint]) {
  points = track.map(waypoint => camera.surface_point(terrain, waypoint.position))
  for (color, width) in [(dark_edge, 4.6), ("white", 2.8)] {
    for i in 1..track.size {
      if land.is_hidden(track[i].below()) { pen.global_alpha = 0.3 }
      paint.line(pen, points[i - 1..=i], color, width)
      pen.global_alpha = 1
    }
  }

  for waypoint in track {
    if waypoint.rain == 0 { continue }
    draw_dot(pen, terrain, land, waypoint, 3.0 + 0.6 * F64(waypoint.rain).sqrt(), "#55bcff")
  }
}

// A dot that's behind a mountain is faint, or a track through a pass would seem to climb the peak.
fn draw_dot(pen: Pen, terrain: Terrain, land: Survey, waypoint: Waypoint, radius: F64, color: Str) {
  if land.is_hidden(waypoint.below()) { pen.global_alpha = 0.3 }
  paint.oval(pen, camera.surface_point(terrain, waypoint.position), radius, color)
  paint.stroke(pen, dark_edge, 0.8)
  pen.global_alpha = 1
}
