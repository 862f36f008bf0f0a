// The shape of the land, and the way that water runs over it.
import ./grid { Cell, Column, Row, cell_count }

// Ground this high is bare rock, which soaks up nothing.
pub const rock_line = 900

// Meters above the sea.
pub type Elevation = Int where 0 <= it <= 9000

pub data Terrain { heights: List<Elevation> } where heights.size == cell_count

pub fn Terrain.shaped(height_of: fn(Cell) -> Elevation) -> Terrain {
  Terrain { heights: grid.all_cells().map(cell => height_of(cell)) }
}

pub fn Terrain.height(self, cell: Cell) -> Elevation { @heights[cell.index()] }

pub fn Terrain.is_sea(self, cell: Cell) -> Bool { @height(cell) == 0 }

pub fn Terrain.is_rock(self, cell: Cell) -> Bool {
  // The number is written out, so that a slip in `rock_line` fails this proof.
  claim result == (@height(cell) >= 900)

  @height(cell) >= rock_line
}

// Whether water that gets here leaves the map.
pub fn Terrain.is_outlet(self, cell: Cell) -> Bool {
  spec is_inside = 0 < cell.column < grid.columns - 1 and 0 < cell.row < grid.rows - 1
  claim result == not (is_inside and @height(cell) > 0)

  cell.is_on_edge() or @is_sea(cell)
}

// How steeply the ground falls to a neighbor. A diagonal step is about 7/5 as long as a straight
// one.
fn Terrain.fall(self, from: Cell, to: Cell) -> Int {
  meters = @height(from) - @height(to)
  if from.column == to.column or from.row == to.row { meters * 7 } else { meters * 5 }
}

// Returns the neighbor that's most steeply below a cell, or none if no neighbor is lower.
pub fn Terrain.downhill(self, from: Cell) -> Cell? {
  claim if result is some(to) { from.touches(to) and @height(to) < @height(from) }
  claim every other: Cell {
    if from.touches(other) {
      match result {
        some(to) => @fall(from, to) >= @fall(from, other)
        none => @height(other) >= @height(from)
      }
    }
  }

  var best: Cell? = none, steepest = 0
  neighbors = from.neighbors()
  for done, neighbor in neighbors {
    invariant steepest == (best.map(to => @fall(from, to)) else 0)
    invariant every other in neighbors[..done] { @fall(from, other) <= steepest }

    fall = @fall(from, neighbor)
    if fall > steepest {
      best = neighbor
      steepest = fall
    }
  }

  best
}

// The highest ground that's crossed in going from one cell to another, a neighbor at a time.
pub fn Terrain.crest(self, from: Cell, to: Cell) -> Elevation {
  claim terminates
  claim result >= @height(to) and has_gap(self, from, to, result)

  // It's the height of some ground on the way, and not of the cell that's left behind.
  claim any cell: Cell {
    is_on_way(cell, from, to) and (cell != from or from == to) and @height(cell) == result
  }

  var cell = from, highest = @height(to)
  while cell != to {
    invariant is_on_way(cell, from, to) and has_gap(self, from, cell, highest)
    decreases (to.column - cell.column).abs() + (to.row - cell.row).abs()

    cell = cell.step_toward(to)
    highest = max(highest, @height(cell))
  }

  highest
}

// Each column and each row on the way between two cells has ground there that's no higher than
// `meters`. So no ridge higher than that runs across the way.
pub spec fn has_gap(terrain: Terrain, from: Cell, to: Cell, meters: Int) -> Bool {
  (every column: Column {
    if column != from.column and is_within(column, from.column, to.column) {
      any cell: Cell {
        cell.column == column and is_on_way(cell, from, to) and terrain.height(cell) <= meters
      }
    }
  })
    and (every row: Row {
      if row != from.row and is_within(row, from.row, to.row) {
        any cell: Cell {
          cell.row == row and is_on_way(cell, from, to) and terrain.height(cell) <= meters
        }
      }
    })
}

// The cell is in the rectangle that has the other two at its corners.
spec fn is_on_way(cell: Cell, from: Cell, to: Cell) -> Bool {
  is_within(cell.column, from.column, to.column) and is_within(cell.row, from.row, to.row)
}

spec fn is_within(number: Int, a: Int, b: Int) -> Bool { min(a, b) <= number <= max(a, b) }
