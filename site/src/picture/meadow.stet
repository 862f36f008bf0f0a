// When a level is won, wildflowers spread outward from each cactus.
import browser
import ../rules/grid { Cell, xy }
import ../rules/terrain { Terrain }
import ./paint { Color, Pen }
import ./survey { Survey }

const reach = 18
const cells_per_second = 9.0

pub fn draw(pen: Pen, terrain: Terrain, land: Survey, center: Cell, petals: Color, seconds: F64) {
  colors = [petals.css(), "#fffaf0", "#ff9a2e"]
  for row in center.row - reach..=center.row + reach {
    for column in center.column - reach..=center.column + reach {
      cell = grid.cell_at(column, row) else continue
      if cell.is_on_edge() or terrain.is_rock(cell) or land.is_hidden(cell) { continue }

      // The flowers thin out, and open later, with their distance from the cactus.
      distance = (cell.center() - center.center()).length()
      size = min((seconds * cells_per_second - distance) / 4.0, 1.0)
      if size <= 0.0 or cell.dice(10) < 0.25 + 0.75 * distance / F64(reach) { continue }

      foot = land.point(cell)
      head = foot + xy(2.0 * cell.dice(11) - 1.0, -6.0) * size
      paint.line(pen, [foot, head], "#4f8f45", 1.2)
      paint.oval(pen, head, 2.8 * size, colors[(column + 2 * row) % colors.size])
      paint.oval(pen, head, size, "#ffe066")
    }
  }
}
