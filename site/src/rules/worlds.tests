// A world that's simple enough to work out by hand.
import ./cactus { Cactus }
import ./cloud { Wind }
import ./game { World }
import ./grid { Cell, Vector }
import ./terrain { Terrain }

// A cliff stands at column 10. Behind it, a trough of bare rock runs east along row 30 to one
// cactus.
pub fn trough(thirst: Int, limit: Int) -> World {
  terrain = Terrain.shaped(cell => {
    if cell.column < 10 { 0 } else { 1210 - 2 * cell.column + 20 * (cell.row - 30).abs() }
  })

  World {
    title: "The Trough",
    terrain: Frozen.of(terrain),
    wind: Wind { coast: Vector { x: 1.0 }, inland: Vector { x: 1.0 } },
    start: Vector { x: 9.0, y: 30.0 },
    cactuses: [Cactus { name: "Ada", cell: Cell { column: 100, row: 30 }, thirst, limit }],
    cloud_count: 2,
  }
}
