// Paints the land and the sea, which don't change during a level.
import browser
import ../land/drainage { Reach }
import ../rules/grid { Cell, Row, Vector, xy }
import ../rules/terrain { Terrain }
import ./camera
import ./lighting
import ./paint { Color, Pen, hex }
import ./saguaro
import ./survey { Survey }

// A channel is drawn once it drains this many cells.
const smallest_wash = 22

const slab_bottom = -480
const strata = [0x6b3b35, 0x83493a, 0x744036, 0x9b5a40, 0xb06f4a, 0x8d4d3b]

// Goes from the back row to the front, so that a mountain hides what's behind it.
pub fn draw(pen: Pen, terrain: Terrain, land: Survey) {
  washes = land.reaches.filter(reach => reach.area >= smallest_wash)
  for row in 0..grid.rows - 1 {
    draw_facets(pen, terrain, land, row)
    for reach in washes {
      if reach.from.row == row or reach.to.row == row { draw_wash(pen, land, reach) }
    }

    for column in 0..grid.columns { draw_plant(pen, terrain, land, Cell { column, row }) }
  }

  draw_cut_face(pen, terrain)
}

fn draw_facets(pen: Pen, terrain: Terrain, land: Survey, row: Row) {
  for column in 0..grid.columns - 1 {
    (a, b) = (Cell { column, row }, Cell { column: column + 1, row })
    (c, d) = (Cell { column, row: row + 1 }, Cell { column: column + 1, row: row + 1 })
    halves = if a.dice(3) < 0.5 { [[a, b, c], [d, b, c]] } else { [[b, a, d], [c, a, d]] }
    for corners in halves {
      draw_facet(pen, terrain, land, corners)
      draw_divide(pen, land, corners)
    }
  }
}

// Ground that drains to a cactus is dyed with that cactus's color, and keeps its light and shade.
// Rock takes more dye than sand, or its own red would make violet look pink.
fn dyed_color(terrain: Terrain, land: Survey, corners: [Cell]) -> Color {
  var color = lighting.facet_color(terrain, corners)
  for corner in corners {
    dye = saguaro.color(land.owner(corner) else continue)
    strength = if terrain.is_rock(corner) { 0.36 } else { 0.2 }
    color = color.mix(dye * (color.brightness() / dye.brightness()), strength)
  }

  color
}

fn draw_facet(pen: Pen, terrain: Terrain, land: Survey, corners: [Cell]) {
  color = dyed_color(terrain, land, corners)
  paint.polygon(pen, corners.map(cell => land.point(cell)), color.css())

  // The outline covers the hairline between one facet and the next.
  paint.stroke(pen, color.css(), 0.7)
}

// Draws the border of a cactus's slopes, where that crosses a facet.
fn draw_divide(pen: Pen, land: Survey, corners: [Cell]) {
  owner = corners.filter_map(corner => land.owner(corner)).max() else return
  var crossings = List<Vector>()
  for i, corner in corners {
    next = corners[(i + 1) % corners.size]
    if land.owner(corner) != land.owner(next) {
      crossings.push(land.point(corner).mix(land.point(next), 0.5))
    }
  }

  paint.line(pen, crossings, saguaro.color(owner).mix(hex(0xffffff), 0.5).css(), 1.6)
}

fn draw_wash(pen: Pen, land: Survey, reach: Reach) {
  ends = [land.point(reach.from), land.point(reach.to)]
  width = min(F64(reach.area).sqrt() * 0.14, 2.8)
  color = match land.owner(reach.from) {
    some(owner) => (saguaro.color(owner) * 0.7).css(opacity: 0.6)
    none => "rgb(122 72 52 / 0.3)"
  }

  paint.line(pen, ends, color, width)
}

// Pines grow on the damp side of the first ridge, and only scrub grows beyond it.
fn draw_plant(pen: Pen, terrain: Terrain, land: Survey, cell: Cell) {
  if cell.is_on_edge() or terrain.height(cell) < 60 or terrain.is_rock(cell) { return }
  foot = land.point(cell)
  size = camera.scale(cell.center()) * (0.7 + 0.6 * cell.dice(5))
  if cell.dice(4) < 0.6 * (lighting.lushness(cell) - 0.5) {
    top = foot + xy(0.0, -12.0) * size
    paint.oval(pen, foot + xy(3.0, 0.0), 5.0 * size, "rgb(20 40 40 / 0.22)", squash: 0.4)
    paint.polygon(pen, [top, foot + xy(-3.6, 0.0) * size, foot + xy(3.6, 0.0) * size], "#4a7d4e")
    paint.polygon(pen, [top, foot + xy(0.4, 0.6) * size, foot + xy(3.6, 0.0) * size], "#2c5a48")
  } else if cell.dice(4) < 0.035 {
    paint.oval(pen, foot + xy(2.0, 0.6), 3.0 * size, "rgb(90 50 50 / 0.2)", squash: 0.4)
    paint.oval(pen, foot + xy(0.0, -1.0), 2.1 * size, "#9a9760", squash: 0.8)
  }
}

// The front of the model is cut away, to show the layers of rock and the depth of the sea.
fn draw_cut_face(pen: Pen, terrain: Terrain) {
  edge = List.filled_by(grid.columns, column => Cell { column, row: grid.rows - 1 })
  floor = [camera.last_column, 0.0].map(x => camera.project(xy(x, camera.last_row), slab_bottom))
  for layer, color in reverse strata {
    top = edge.map(cell => {
      thickness = (terrain.height(cell) - slab_bottom) * (layer + 1) / strata.size
      camera.project(cell.center(), slab_bottom + thickness)
    })

    paint.polygon(pen, top + copy floor, hex(color).css())
  }

  shore = F64(edge.count(cell => terrain.is_sea(cell)))
  section = [(0.0, 0), (shore, 0), (shore * 0.7, -130), (shore * 0.4, -310), (0.0, -380)]
  paint.polygon(
    pen,
    section.map(((x, depth)) => camera.project(xy(x, camera.last_row), depth)),
    "#1b5f83",
  )
}
