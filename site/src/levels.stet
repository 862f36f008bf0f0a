// The landscapes, in the order that they're played.
import ./land/landform { Landform, Pass, Peak, Ridge }
import ./rules/cactus { Cactus }
import ./rules/cloud { Shot, Wind }
import ./rules/game { World }
import ./rules/grid { Cell, xy }

const start_column = 5.0
const spare_clouds = 2

pub data Level {
  title: Text,
  advice: Text,
  landform: Landform,
  wind: Wind,
  start_row: F64,
  cactuses: List<Cactus>,
  // One way to win. Its length is the par for the level.
  solution: List<Shot>,
}

pub fn Level.world(self) -> World {
  claim result.title == @title and result.cactuses == @cactuses

  World {
    title: @title,
    terrain: Frozen.of(@landform.build()),
    wind: @wind,
    start: xy(start_column, @start_row),
    cactuses: @cactuses,
    cloud_count: @par() + spare_clouds,
  }
}

pub fn Level.par(self) -> Size { @solution.size }

// A win earns three stars, less one for each cloud over par.
pub fn Level.stars(self, clouds: Int) -> Int {
  claim result == max(3 - max(clouds - @solution.size, 0), 1)

  if clouds <= @par() { 3 } else if clouds == @par() + 1 { 2 } else { 1 }
}

pub const all: List<Level> = [first_rain, the_passes, long_wash, crosswind, the_divide, monsoon]

const first_rain = Level {
  title: "First Rain",
  advice: "Drag on the map to aim. Rain on the pink slopes, and the dry washes will carry it to Alma.",
  landform: Landform {
    seed: 1,
    ridges: [
      Ridge { column: 27.0, height: 700.0, lean: 0.06 },
      Ridge { column: 46.0, height: 850.0, lean: -0.05 },
      Ridge { column: 65.0, height: 950.0, lean: 0.05 },
    ],
    peaks: [Peak { column: 90.0, row: 24.0, radius: 16.0, height: 2000.0 }],
  },
  wind: Wind { coast: xy(0.65, 0.0), inland: xy(0.65, 0.0) },
  start_row: 38.0,
  cactuses: [Cactus { name: "Alma", cell: Cell { column: 101, row: 46 }, thirst: 300, limit: 600 }],
  solution: [Shot { heading: 64, push: 30, height: 1500 }],
}

const the_passes = Level {
  title: "Three Passes",
  advice: "These ridges would wring a cloud dry. Thread the passes, and save the water for Beto's mountain.",
  landform: Landform {
    seed: 2,
    ridges: [
      Ridge { column: 27.0, height: 1500.0, lean: -0.05, passes: [Pass { row: 46.0, depth: 0.7 }] },
      Ridge { column: 46.0, height: 1750.0, lean: 0.04, passes: [Pass { row: 38.0, depth: 0.7 }] },
      Ridge {
        column: 65.0,
        height: 1900.0,
        lean: -0.04,
        passes: [Pass { row: 33.0, depth: 0.72 }],
      },
    ],
    peaks: [Peak { column: 90.0, row: 29.0, radius: 16.0, height: 2050.0 }],
  },
  wind: Wind { coast: xy(0.65, 0.0), inland: xy(0.65, 0.0) },
  start_row: 58.0,
  cactuses: [Cactus { name: "Beto", cell: Cell { column: 110, row: 48 }, thirst: 420, limit: 680 }],
  solution: [Shot { heading: 44, push: 60, height: 1400 }],
}

const long_wash = Level {
  title: "The Long Wash",
  advice: "Cruz drinks from a valley far away. Rain takes a moment to fall, so it can blow over a crest.",
  landform: Landform {
    seed: 3,
    ridges: [
      Ridge { column: 27.0, height: 800.0, lean: 0.05 },
      Ridge { column: 47.0, height: 1900.0, lean: 0.1, passes: [Pass { row: 60.0, depth: 0.5 }] },
      Ridge { column: 69.0, height: 900.0, lean: 0.06, passes: [Pass { row: 52.0, depth: 1.0 }] },
    ],
    peaks: [Peak { column: 98.0, row: 16.0, radius: 12.0, height: 800.0 }],
  },
  wind: Wind { coast: xy(0.62, 0.2), inland: xy(0.62, 0.2) },
  start_row: 26.0,
  cactuses: [Cactus { name: "Cruz", cell: Cell { column: 105, row: 45 }, thirst: 580, limit: 660 }],
  solution: [Shot { heading: 116, push: 40, height: 1800 }],
}

const crosswind = Level {
  title: "Crosswind",
  advice: "The wind carries everything north. Give Dalia and Elio a cloud each, and don't drown them.",
  landform: Landform {
    seed: 4,
    ridges: [
      Ridge { column: 27.0, height: 900.0, lean: -0.06 },
      Ridge { column: 45.0, height: 1150.0, lean: -0.1, passes: [Pass { row: 50.0, depth: 0.5 }] },
      Ridge {
        column: 63.0,
        height: 1200.0,
        lean: -0.1,
        passes: [Pass { row: 26.0, depth: 0.5 }, Pass { row: 54.0, depth: 0.45 }],
      },
    ],
    peaks: [
      Peak { column: 90.0, row: 19.0, radius: 14.0, height: 1800.0 },
      Peak { column: 85.0, row: 52.0, radius: 13.0, height: 1600.0 },
    ],
  },
  wind: Wind { coast: xy(0.6, -0.32), inland: xy(0.6, -0.25) },
  start_row: 44.0,
  cactuses: [
    Cactus { name: "Dalia", cell: Cell { column: 110, row: 19 }, thirst: 140, limit: 240 },
    Cactus { name: "Elio", cell: Cell { column: 105, row: 52 }, thirst: 120, limit: 220 },
  ],
  solution: [
    Shot { heading: 42, push: 40, height: 1700 },
    Shot { heading: 138, push: 90, height: 1200 },
  ],
}

const the_divide = Level {
  title: "The Divide",
  advice: "This mountain sheds water two ways. One cloud over the summit could be enough for both.",
  landform: Landform {
    seed: 5,
    ridges: [
      Ridge { column: 27.0, height: 1000.0, lean: 0.04, passes: [Pass { row: 22.0, depth: 0.5 }] },
      Ridge { column: 45.0, height: 1050.0 },
      Ridge { column: 63.0, height: 1100.0, lean: -0.04, passes: [Pass { row: 36.0, depth: 0.4 }] },
    ],
    peaks: [Peak { column: 87.0, row: 36.0, radius: 17.0, height: 2300.0 }],
  },
  wind: Wind { coast: xy(0.6, 0.35), inland: xy(0.7, -0.25) },
  start_row: 14.0,
  cactuses: [
    Cactus { name: "Flor", cell: Cell { column: 108, row: 30 }, thirst: 220, limit: 380 },
    Cactus { name: "Gil", cell: Cell { column: 102, row: 51 }, thirst: 220, limit: 380 },
  ],
  solution: [Shot { heading: 110, push: 70, height: 1700 }],
}

const monsoon = Level {
  title: "Monsoon",
  advice: "Three saguaros, and a wind that turns. Two of them could share a cloud.",
  landform: Landform {
    seed: 6,
    ridges: [
      Ridge { column: 27.0, height: 1200.0, lean: -0.04, passes: [Pass { row: 40.0, depth: 0.5 }] },
      Ridge { column: 46.0, height: 1500.0, lean: 0.08, passes: [Pass { row: 28.0, depth: 0.6 }] },
      Ridge {
        column: 65.0,
        height: 1450.0,
        lean: 0.05,
        passes: [Pass { row: 22.0, depth: 0.65 }, Pass { row: 54.0, depth: 0.95 }],
      },
    ],
    peaks: [
      Peak { column: 89.0, row: 22.0, radius: 14.0, height: 1900.0 },
      Peak { column: 92.0, row: 52.0, radius: 12.0, height: 1500.0 },
    ],
  },
  wind: Wind { coast: xy(0.65, -0.4), inland: xy(0.6, 0.45) },
  start_row: 54.0,
  cactuses: [
    Cactus { name: "Hugo", cell: Cell { column: 108, row: 14 }, thirst: 200, limit: 320 },
    Cactus { name: "Inés", cell: Cell { column: 96, row: 36 }, thirst: 250, limit: 380 },
    Cactus { name: "Juana", cell: Cell { column: 82, row: 44 }, thirst: 440, limit: 560 },
  ],
  solution: [
    Shot { heading: 48, push: 80, height: 1400 },
    Shot { heading: 106, push: 40, height: 1500 },
  ],
}
