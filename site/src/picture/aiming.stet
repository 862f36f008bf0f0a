// Draws the arrow that stands for a shot, and the tracks of flights over the ground.
import browser
import ../rules/cloud { Shot }
import ../rules/game { Waypoint }
import ../rules/grid { Vector, xy }
import ../rules/terrain { Terrain }
import ./camera
import ./paint { Pen }

const gold = "#ffe08a"
const dark_edge = "rgb(40 30 50 / 0.55)"

// The arrow is this many cells long for each percent of push.
const cells_per_push = 0.32

// The arrow starts this many cells from the cloud's center, and this many meters above its
// altitude, so that it seems to come out of the puffs.
const tail_cells = 5.0
const tail_meters = 600

fn along_arrow(start: Vector, shot: Shot, cells: F64) -> Vector {
  camera.project(start + shot.direction() * (tail_cells + cells), shot.height + tail_meters)
}

pub fn arrow_tip(start: Vector, shot: Shot) -> Vector {
  along_arrow(start, shot, F64(shot.push) * cells_per_push)
}

// Returns the shot, at the same height, whose arrow ends as near to a point as it can.
pub fn shot_toward(start: Vector, shot: Shot, point: Vector) -> Shot {
  offset = camera.unproject(point, shot.height + tail_meters) - start
  Shot {
    heading: (90.0 + offset.y.atan2(offset.x).to_degrees()).round().to_int_clamped(30, 150),
    push: ((offset.length() - tail_cells) / cells_per_push).round().to_int_clamped(10, 100),
    height: shot.height,
  }
}

pub fn draw_arrow(pen: Pen, start: Vector, shot: Shot) {
  plumb_line = [camera.project(start, 0), camera.project(start, shot.height + tail_meters)]
  paint.line(pen, plumb_line, "rgb(255 255 255 / 0.45)", 1.0)

  (tail, tip) = (along_arrow(start, shot, 0.0), arrow_tip(start, shot))
  forward = (tip - tail) / (tip - tail).length()
  (side, neck) = (xy(-forward.y, forward.x), tip - forward * 16.0)
  shape = [
    tail + side,
    neck + side * 3.5,
    neck + side * 10.0,
    tip,
    neck - side * 10.0,
    neck - side * 3.5,
    tail - side,
  ]
  paint.polygon(pen, shape, gold)
  paint.stroke(pen, dark_edge, 1.0)
}

pub fn draw_forecast(pen: Pen, terrain: Terrain, route: [Waypoint]) {
  points = route.map(waypoint => camera.surface_point(terrain, waypoint.position))
  paint.line(pen, points, "rgb(255 224 138 / 0.7)", 1.5)
  for i in 0..points.size by 2 {
    paint.oval(pen, points[i], 3.0, gold)
    paint.stroke(pen, dark_edge, 1.0)
  }
}

// The dots are blue where the cloud rained.
pub fn draw_trail(pen: Pen, terrain: Terrain, route: [Waypoint]) {
  for i in 0..route.size by 2 {
    point = camera.surface_point(terrain, route[i].position)
    paint.oval(pen, point, 1.8, if route[i].rain > 0 { "#2f9fee" } else { "white" })
  }
}
