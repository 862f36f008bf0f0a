// Raises a landscape from a short description. The same description always gives the same land.
import extra/perlin { Noise }
import ../rules/grid { Vector }
import ../rules/terrain { Elevation, Terrain }
import ./erosion

const middle_row = 36.0
const shore_column = 12.0

// The ridges stand on a base that climbs from the shore to here, and then falls toward the desert.
const plateau_column = 28.0
const plateau_height = 640.0

const ridge_half_width = 11.5
const pass_half_width = 12.0

// A notch in a ridge. A depth of 1 cuts right through it.
pub data Pass { row: F64, depth: F64 }

// A range that runs from north to south, and moves `lean` columns east with each row. Its height is
// in meters above the base.
pub data Ridge { column: F64, height: F64, lean: F64 = 0.0, passes: List<Pass> = [] }

// A mountain that stands alone.
pub data Peak { column: F64, row: F64, radius: F64, height: F64 }

pub data Landform { seed: u64, ridges: List<Ridge>, peaks: List<Peak> = [] }

pub fn Landform.build(self) -> Terrain {
  erosion.weathered(Terrain.shaped(cell => @height(cell.center())))
}

fn Landform.height(self, spot: Vector) -> Elevation {
  // Bending the coordinates makes the coast and the ridges wander.
  bent = spot + Vector { x: 3.6 * @noise(1, 30.0, spot), y: 2.5 * @noise(2, 24.0, spot) }
  if bent.x < shore_column { return 0 }

  inland = min((bent.x - shore_column) / (plateau_column - shore_column), 1.0)
  base = inland * (base_height(bent) + 55.0 * @noise(3, 22.0, spot))
  mountains = @ridges.sum(ridge => ridge.height_at(bent)) + @peaks.sum(peak => peak.height_at(bent))
  crags = 1.14 - 0.45 * @noise(4, 19.0, spot).abs() - 0.16 * @noise(5, 7.0, spot).abs()
  (base + mountains * crags).to_int_clamped(1, 9000)
}

// The base is a shallow trough, so that most washes head east and not off the sides.
fn base_height(spot: Vector) -> F64 {
  plateau_height - 5.5 * max(spot.x - plateau_column, 0.0) + 0.11 * (spot.y - middle_row).powi(2)
}

fn Landform.noise(self, layer: u64, spacing: F64, spot: Vector) -> F64 {
  Noise { grid_spacing: spacing, seed: @seed * 10 + layer, octaves: 3 }.sample(spot.x, spot.y)
}

fn Ridge.height_at(self, spot: Vector) -> F64 {
  crest = @column + @lean * (spot.y - middle_row)
  var height = @height * flank((spot.x - crest).abs() / ridge_half_width)
  for pass in @passes {
    height *= 1.0 - pass.depth * bell((spot.y - pass.row) / pass_half_width)
  }

  height
}

fn Peak.height_at(self, spot: Vector) -> F64 {
  @height * flank((spot - Vector { x: @column, y: @row }).length() / @radius)
}

// A mountainside, which falls from a sharp top at a distance of 0 to a gentle foot at 1.
fn flank(distance: F64) -> F64 {
  rise = max(1.0 - distance, 0.0)
  rise * (0.55 + 0.45 * rise)
}

fn bell(distance: F64) -> F64 { max(1.0 - distance * distance, 0.0).powi(2) }
