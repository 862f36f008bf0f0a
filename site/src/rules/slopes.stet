// A cactus's slopes are its roots, and all the ground that drains to them.
import ./cactus { Cactus }
import ./grid { Cell }
import ./terrain { Terrain }

// Returns the index of the cactus whose slopes a cell is on, if there is one.
pub fn owner(terrain: Terrain, cactuses: [Cactus], start: Cell) -> Int? {
  claim result == drains_to(terrain, cactuses, start)

  var cell = start
  loop {
    invariant drains_to(terrain, cactuses, cell) == drains_to(terrain, cactuses, start)

    if cactuses.find_where(cactus => cactus.has_roots_in(cell)) is some(index) { return index }
    if terrain.is_outlet(cell) { return none }
    cell = try terrain.downhill(cell)
  }
}

// The cactus that would drink a drop from this cell, if no dry ground took it on the way.
pub spec fn drains_to(terrain: Terrain, cactuses: [Cactus], cell: Cell) -> Int? {
  decreases terrain.height(cell)
  claim if result is some(index) { 0 <= index < cactuses.size }

  if cactuses.find_where(cactus => cactus.has_roots_in(cell)) is some(index) { return index }
  if terrain.is_outlet(cell) { return none }
  drains_to(terrain, cactuses, try terrain.downhill(cell))
}
