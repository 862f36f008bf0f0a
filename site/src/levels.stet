// The landscapes, in the order that they're played.
import ./land/landform { Landform, Pass, Peak, Ridge }
import ./rules/cactus { Cactus }
import ./rules/cloud { Shot, Wind }
import ./rules/game { World }
import ./rules/grid { Cell, xy }

const start_column = 5.0

pub data Level {
  title: Text,
  advice: Text,
  landform: Landform,
  wind: Wind,
  start_row: F64,
  cactuses: List<Cactus>,
}

pub fn Level.world(self) -> World {
  World {
    terrain: Frozen.of(@landform.build()),
    wind: @wind,
    start: xy(start_column, @start_row),
    cactuses: @cactuses,
    cloud_count: 3,
  }
}

pub const all: List<Level> = [first_rain]

const first_rain = Level {
  title: "First Rain",
  advice: "Clear the three ridges, and let the lone mountain catch your cloud.",
  landform: Landform {
    seed: 1,
    ridges: [
      Ridge { column: 27.0, height: 700.0, lean: 0.06 },
      Ridge { column: 46.0, height: 850.0, lean: -0.05 },
      Ridge { column: 65.0, height: 950.0, lean: 0.05 },
    ],
    peaks: [Peak { column: 90.0, row: 24.0, radius: 16.0, height: 2000.0 }],
  },
  wind: Wind { coast: xy(0.65, 0.0), inland: xy(0.65, 0.0) },
  start_row: 38.0,
  cactuses: [Cactus { name: "Alma", cell: Cell { column: 101, row: 46 }, thirst: 300, limit: 600 }],
}
