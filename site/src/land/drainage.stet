// Works out, for a whole terrain at once, where its water would go.
import ../rules/cactus { Cactus }
import ../rules/grid { Cell, cell_count }
import ../rules/terrain { Terrain }

// One step of a channel. `area` counts the cells whose rain passes along it.
pub data Reach { from: Cell, to: Cell, area: Int }

// Returns a reach for each cell that water runs on from, with the lowest first.
pub fn reaches(terrain: Terrain) -> List<Reach> {
  var areas = List.filled(cell_count, 1), found = List<Reach>()
  for from in reverse grid.all_cells().sorted_by(cell => terrain.height(cell)) {
    if terrain.is_outlet(from) { continue }
    to = terrain.downhill(from) else continue
    areas[to.index()] += areas[from.index()]
    found.push(Reach { from, to, area: areas[from.index()] })
  }

  found.reversed()
}

// Returns, for each cell, the index of the cactus whose slopes it's on, if there is one. The log
// counts rain by `slopes.owner`, which is written apart from this so that each checks the other.
pub fn slope_owners(channels: [Reach], cactuses: [Cactus]) -> List<Int?> {
  var owners: List<Int?> =
    grid.all_cells().map(cell => cactuses.find_where(cactus => cactus.has_roots_in(cell)))
  for reach in channels {
    if owners[reach.from.index()] is none { owners[reach.from.index()] = owners[reach.to.index()] }
  }

  owners
}
