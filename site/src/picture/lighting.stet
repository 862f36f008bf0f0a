// The color of the ground under a low sun in the southwest.
import vectors { vec3 }
import ../rules/grid { Cell }
import ../rules/terrain { Terrain, rock_line }
import ./paint { Color, hex }

const meters_per_cell = 170.0
const toward_sun = vec3(-0.66, 0.3, 0.69)

// A shadow's edge falls this many meters with each cell.
const shadow_slope = 75

const sunlight = hex(0xfff0c8)
const shade = hex(0x453a6b)

// From 1 by the sea to 0 in the desert.
pub fn lushness(cell: Cell) -> F64 { ((66.0 - F64(cell.column)) / 42.0).clamp(0.0, 1.0) }

// The color of the triangle between three cells.
pub fn facet_color(terrain: Terrain, corners: [Cell]) -> Color {
  cell = corners[0]
  if corners.all(corner => terrain.is_sea(corner)) { return sea_color(terrain, cell) }

  color = soil_color(cell, F64(corners.sum(corner => terrain.height(corner))) / 3.0)
  light = sunshine(terrain, corners) * (1.0 - 0.45 * shadow(terrain, cell)) + 0.03 * cell.dice(6)
  color.mix(shade, (toward_sun.z - light) * 0.72).mix(sunlight, (light - toward_sun.z) * 0.75)
}

fn sea_color(terrain: Terrain, cell: Cell) -> Color {
  var offshore = 0
  while grid.cell_at(cell.column + offshore, cell.row) is some(east) and terrain.is_sea(east) {
    offshore += 1
  }

  hex(0x7fdcd0).mix(hex(0x2380a8), (F64(offshore) / 11.0).sqrt() - 0.1 * cell.dice(6))
}

fn soil_color(cell: Cell, meters: F64) -> Color {
  if meters < 45.0 { return hex(0xf3e0b0) }
  above_soil = meters - F64(rock_line)
  sand = hex(0xf2cf94).mix(hex(0xe2a468), (meters - 250.0) / 600.0)
  soil = sand.mix(hex(0x6fa05a), lushness(cell))
  rock = hex(0xc8603a)
    .mix(hex(0x93806f), lushness(cell))
    .mix(hex(0xf0c9a2), (above_soil - 400.0) / 1300.0)
  soil.mix(rock, 0.5 + above_soil / 120.0)
}

// How squarely a facet faces the sun, from 0 to 1.
fn sunshine(terrain: Terrain, corners: [Cell]) -> F64 {
  points = corners.map(
    cell => vec3(F64(cell.column), F64(cell.row), F64(terrain.height(cell)) / meters_per_cell)
  )
  normal = (points[1] - points[0]).cross(points[2] - points[0])
  max(normal.dot(toward_sun) * normal.z.sign() / normal.length(), 0.0)
}

// How deep a cell lies in the shadow of the land to its west, from 0 to 1.
fn shadow(terrain: Terrain, cell: Cell) -> F64 {
  var depth = 0
  for distance in 1..20 {
    west =
      grid.cell_at(cell.column - distance, min(cell.row + distance / 3, grid.rows - 1)) else break
    depth = max(depth, terrain.height(west) - distance * shadow_slope - terrain.height(cell))
  }

  min(F64(depth) / 140.0, 1.0)
}
