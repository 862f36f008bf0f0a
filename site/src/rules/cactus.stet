import ./grid { Cell }

// A cactus needs at least `thirst` units of water, and can take no more than `limit`.
pub data Cactus { name: Text, cell: Cell, thirst: Int, limit: Int } where 0 < thirst <= limit

pub type Stage = waiting | swelling | flowering | flooded

// How the cactus is doing once it has drunk `total` units.
pub fn Cactus.stage(self, total: Int) -> Stage {
  claim (result == :flowering) == (@thirst <= total <= @limit)
  claim (result == :flooded) == (total > @limit)
  claim (result == :waiting) == (total <= 0)

  if total > @limit { return :flooded }
  if total >= @thirst { return :flowering }
  if total > 0 { :swelling } else { :waiting }
}

// The roots spread under the cactus's own cell and the eight around it.
pub fn Cactus.has_roots_in(self, cell: Cell) -> Bool {
  claim result == ((cell.column - @cell.column).abs() <= 1 and (cell.row - @cell.row).abs() <= 1)

  cell == @cell or @cell.touches(cell)
}
