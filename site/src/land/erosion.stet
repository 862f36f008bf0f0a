// Wears channels into raw land, and leaves it with no hollow that could trap water.
import ../rules/grid { Cell, cell_count }
import ../rules/terrain { Terrain }
import ./drainage

const rounds = 4
const softness = 0.05

pub fn weathered(take terrain: Terrain) -> Terrain {
  var land = terrain
  fill_hollows(edit land)
  for _ in 0..rounds { cut_channels(edit land) }
  land
}

// Works inward from the outlets, lowest cell first, and raises each cell above the one that it was
// reached from. The steps are uneven, so that a wash meanders over a filled basin.
fn fill_hollows(edit terrain: Terrain) {
  var frontier = Heap<(Int, Cell)>()
  var is_reached = List.filled(cell_count, false)
  for cell in grid.all_cells().filter(cell => terrain.is_outlet(cell)) {
    is_reached[cell.index()] = true
    frontier.push((terrain.height(cell), cell), is_lower)
  }

  while frontier.pop(is_lower) is some((height, cell)) {
    for next in cell.neighbors() {
      if is_reached[next.index()] { continue }
      is_reached[next.index()] = true
      step = (1.0 + 4.0 * next.dice(0)).to_int_clamped()
      terrain.heights[next.index()] = max(terrain.height(next), height + step)
      frontier.push((terrain.height(next), next), is_lower)
    }
  }
}

fn is_lower(a: (Int, Cell), b: (Int, Cell)) -> Bool { a.0 < b.0 }

// Lowers each cell part of the way to the one that it drains into, and further if more water
// passes. It never gets all the way, so no new hollow is made.
fn cut_channels(edit terrain: Terrain) {
  for reach in drainage.reaches(terrain) {
    power = softness * (F64(reach.area).sqrt() - 1.0)
    fall = terrain.height(reach.from) - terrain.height(reach.to)
    cut = (F64(fall) * power / (1.0 + power)).to_int_clamped(0, fall - 1)
    terrain.heights[reach.from.index()] -= cut
  }
}
