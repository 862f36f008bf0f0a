// The map is a grid of cells. Columns run from west to east, and rows from north to south.

pub const columns = 120
pub const rows = 72
pub const cell_count = columns * rows

pub type Column = Int where 0 <= it < columns
pub type Row = Int where 0 <= it < rows
pub data Cell { column: Column, row: Row }

// A position or a velocity, measured in cells. x points east, and y points south.
pub data Vector { x: F64 = 0.0, y: F64 = 0.0 }
pub Vector is vector

pub fn xy(x: F64, y: F64) -> Vector { Vector { x, y } }

// Returns none for a place that's off the map.
pub fn cell_at(column: Int, row: Int) -> Cell? {
  Cell { column: try Column.of(column), row: try Row.of(row) }
}

// Returns every cell, in the order of their indexes.
pub fn all_cells() -> List<Cell> {
  List.filled_by(cell_count, index => Cell { column: index % columns, row: index / columns })
}

// The cell's place in a list that has an item for every cell.
pub fn Cell.index(self) -> Int {
  claim result % columns == @column and result / columns == @row

  @row * columns + @column
}

pub fn Cell.center(self) -> Vector { Vector { x: F64(@column), y: F64(@row) } }

pub fn Cell.is_on_edge(self) -> Bool {
  @column == 0 or @row == 0 or @column == columns - 1 or @row == rows - 1
}

// Whether the cells share a side or a corner.
pub fn Cell.touches(self, other: Cell) -> Bool {
  claim result == (max((@column - other.column).abs(), (@row - other.row).abs()) == 1)

  self != other and -1 <= @column - other.column <= 1 and -1 <= @row - other.row <= 1
}

pub fn Cell.neighbors(self) -> List<Cell> {
  claim every cell in result { @touches(cell) }
  claim every cell: Cell {
    if @touches(cell) { result.has(cell) }
  }

  var found = List<Cell>()
  for row in max(@row - 1, 0)..min(@row + 2, rows) {
    for column in max(@column - 1, 0)..min(@column + 2, columns) {
      invariant every cell: Cell {
        if @touches(cell) and (cell.row, cell.column) < (row, column) { found.has(cell) }
      }

      if column != @column or row != @row { found.push(Cell { column, row }) }
    }
  }

  found
}

// The neighbor that's on the way to another cell. It's a diagonal one until the two are in line.
pub fn Cell.step_toward(self, to: Cell) -> Cell {
  Cell { column: @column + (to.column - @column).sign(), row: @row + (to.row - @row).sign() }
}

pub fn Vector.length(self) -> F64 { (@x * @x + @y * @y).sqrt() }

// The direction in whole degrees, where north is 0 and east is 90. Those west of north are
// negative.
pub fn Vector.bearing(self) -> Int { (90.0 + @y.atan2(@x).to_degrees()).round().to_int_clamped() }

pub fn Vector.mix(self, other: Vector, share: F64) -> Vector { self + (other - self) * share }

// Returns the cell that this position is in, or none if it's off the map.
pub fn Vector.cell(self) -> Cell? { cell_at(try @x.round().to_int(), try @y.round().to_int()) }

// A number from 0 up to 1 that looks random, and is always the same for a cell and a roll.
pub fn Cell.dice(self, roll: Int) -> F64 {
  ((F64(@index()) * 12.9898 + F64(roll) * 78.233).sin() * 43758.5453).floor_mod(1.0)
}
