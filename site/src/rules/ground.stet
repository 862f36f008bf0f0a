// What becomes of rain once it has landed.
import ./cactus { Cactus }
import ./grid { Cell }
import ./slopes { drains_to }
import ./terrain { Terrain }

// One whole unit of water on the ground. It has just come from `from`, which is the same as `at` if
// it fell there.
pub data Drop { from: Cell, at: Cell }

pub type Ground {
  pub readonly drops: List<Drop> = [],
  // Each of these cells has soaked up one unit, and will take no more.
  pub readonly damp: Set<Cell> = Set(),
  // What each cactus has drunk, in the order of the cactuses.
  pub readonly drunk: List<Int>,
  // What has reached the sea or an edge.
  pub readonly ran_off: Int = 0,
}
  claim @ran_off >= 0 and every units in @drunk { units >= 0 }

pub fn Ground.new(cactus_count: Size) -> Ground {
  claim result.total() == 0 and result.drunk.size == cactus_count

  Ground { drunk: List.filled(cactus_count, 0) }
}

// All the water that has ever landed, wherever it is now.
pub spec fn Ground.total(self) -> Int { @drops.size + @damp.size + @drunk.sum() + @ran_off }

// The water that roots and dry ground have taken.
pub spec fn Ground.held(self) -> Int { @drunk.sum() + @damp.size }

// Scatters rain over a cell and its neighbors. `seed` chooses which of them gets the first drop.
pub fn Ground.catch_rain(edit self, center: Cell, units: Size, seed: Size) {
  claim identical(self, Ground { ..old self, drops: @drops })
  claim @drops.size == old @drops.size + units and @drops[..old @drops.size] == old @drops
  claim every drop in @drops[old @drops.size..] { has_fallen(drop, center) }

  patch = center.neighbors() + [center]
  for unit in 0..units {
    cell = patch[(seed + unit) % patch.size]
    @drops.push(Drop { from: cell, at: cell })
  }
}

// Gives every drop one turn, in which it's drunk, leaves the map, soaks in or runs one cell
// downhill. A drop in a hollow that's already damp stays there.
pub fn Ground.flow(edit self, terrain: Terrain, cactuses: [Cactus]) {
  require @drunk.size == cactuses.size
  claim @total() == old @total()
  claim @drunk.size == cactuses.size

  // No drop climbs, jumps or crosses level ground.
  claim every drop in @drops { is_downhill(terrain, drop) }

  // These are the only ways for a drop to end, and each happens whenever it can.
  claim roots_drank(cactuses, old self, self)
  claim outlets_drained(terrain, cactuses, old self, self)
  claim sand_soaked(terrain, cactuses, old self, self)

  // All the rest run on, each from its own place and by the steepest way.
  claim rest_ran_on(terrain, cactuses, old self, @drops)
  claim every drop in @drops { is_steepest(terrain, drop) }
  claim kept_to_slopes(terrain, cactuses, old self, self, @drops)

  waiting = replace(edit @drops, [])
  for done, drop in waiting {
    // Each drop is either counted again, or still waiting for its turn.
    invariant @total() + waiting.size - done == old @total()
    invariant every i in 0..cactuses.size {
      @drunk[i] + on_slopes_of(terrain, cactuses, i, @drops)
        <= old @drunk[i] + on_slopes_of(terrain, cactuses, i, waiting[..done])
    }

    invariant @held() + on_any_slopes(terrain, cactuses, @drops)
      >= old @held() + on_any_slopes(terrain, cactuses, waiting[..done])

    cell = drop.at
    if cactuses.find_where(cactus => cactus.has_roots_in(cell)) is some(index) {
      @drunk[index] += 1
    } else if terrain.is_outlet(cell) {
      @ran_off += 1
    } else if not terrain.is_rock(cell) and not @damp.has(cell) {
      @damp.add(cell)
    } else {
      @drops.push(Drop { from: cell, at: terrain.downhill(cell) else cell })
    }
  }
}

// Every drop in `before` has met its fate or run one cell downhill, and nothing else has changed,
// except that `rain` new drops have been added after them.
pub spec fn has_had_one_turn(
  terrain: Terrain,
  cactuses: [Cactus],
  before: Ground,
  after: Ground,
  rain: Int,
) -> Bool {
  if rain < 0 or rain > after.drops.size { return false }
  runoff = after.drops[..after.drops.size - rain]
  roots_drank(cactuses, before, after)
    and outlets_drained(terrain, cactuses, before, after)
    and sand_soaked(terrain, cactuses, before, after)
    and rest_ran_on(terrain, cactuses, before, runoff)
    and kept_to_slopes(terrain, cactuses, before, after, runoff)
    and every drop in runoff { is_downhill(terrain, drop) and is_steepest(terrain, drop) }
}

// Each cactus gained exactly the water that lay over its roots. Where two share a cell, the one
// that's listed first drinks from it.
pub spec fn roots_drank(cactuses: [Cactus], before: Ground, after: Ground) -> Bool {
  before.drunk.size == cactuses.size
    and after.drunk.size == cactuses.size
    and every i in 0..cactuses.size {
      after.drunk[i]
        == before.drunk[i] + before.drops.count(drop => drinks_from(cactuses, i, drop.at))
    }
}

// The water that left the map is exactly what lay on the sea or an edge, clear of any roots.
pub spec fn outlets_drained(
  terrain: Terrain,
  cactuses: [Cactus],
  before: Ground,
  after: Ground,
) -> Bool {
  leaving =
    before.drops.count(drop => terrain.is_outlet(drop.at) and not has_roots(cactuses, drop.at))
  after.ran_off == before.ran_off + leaving
}

// Damp ground stayed damp. Dry ground became damp exactly where water lay on open ground below the
// rock.
pub spec fn sand_soaked(
  terrain: Terrain,
  cactuses: [Cactus],
  before: Ground,
  after: Ground,
) -> Bool {
  every cell: Cell {
    is_sand = is_open(terrain, cactuses, cell) and not terrain.is_rock(cell)
    after.damp.has(cell)
      == (before.damp.has(cell) or (is_sand and units_at(before.drops, cell) > 0))
  }
}

// As many drops set out from each cell as lay there, less those that it took. Drops are all alike,
// so this pairs each one in `runoff` with its own earlier drop.
pub spec fn rest_ran_on(
  terrain: Terrain,
  cactuses: [Cactus],
  before: Ground,
  runoff: [Drop],
) -> Bool {
  every cell: Cell {
    runoff.count(drop => drop.from == cell)
      == units_left(terrain, cactuses, before.damp, cell, units_at(before.drops, cell))
  }
}

// No water ran onto a cactus's slopes from elsewhere, and none left them unless it was drunk or
// soaked in.
pub spec fn kept_to_slopes(
  terrain: Terrain,
  cactuses: [Cactus],
  before: Ground,
  after: Ground,
  runoff: [Drop],
) -> Bool {
  before.drunk.size == cactuses.size
    and after.drunk.size == cactuses.size
    and after.damp.size >= before.damp.size
    and after.held() + on_any_slopes(terrain, cactuses, runoff)
      >= before.held() + on_any_slopes(terrain, cactuses, before.drops)
    and every i in 0..cactuses.size {
      after.drunk[i] + on_slopes_of(terrain, cactuses, i, runoff)
        <= before.drunk[i] + on_slopes_of(terrain, cactuses, i, before.drops)
    }
}

pub spec fn on_slopes_of(terrain: Terrain, cactuses: [Cactus], index: Int, drops: [Drop]) -> Int {
  drops.count(drop => drains_to(terrain, cactuses, drop.at) == some(index))
}

pub spec fn on_any_slopes(terrain: Terrain, cactuses: [Cactus], drops: [Drop]) -> Int {
  drops.count(drop => drains_to(terrain, cactuses, drop.at) is not none)
}

// How many of the units on a cell it doesn't take.
spec fn units_left(
  terrain: Terrain,
  cactuses: [Cactus],
  damp: Set<Cell>,
  cell: Cell,
  units: Int,
) -> Int {
  if not is_open(terrain, cactuses, cell) { return 0 }
  if terrain.is_rock(cell) or damp.has(cell) { units } else { max(units - 1, 0) }
}

spec fn units_at(drops: [Drop], cell: Cell) -> Int { drops.count(drop => drop.at == cell) }

spec fn has_roots(cactuses: [Cactus], cell: Cell) -> Bool {
  any cactus in cactuses { cactus.has_roots_in(cell) }
}

spec fn drinks_from(cactuses: [Cactus], index: Int, cell: Cell) -> Bool {
  every i, cactus in cactuses {
    if i <= index { cactus.has_roots_in(cell) == (i == index) }
  }
}

// Neither roots nor an outlet will take the water that's here.
spec fn is_open(terrain: Terrain, cactuses: [Cactus], cell: Cell) -> Bool {
  not has_roots(cactuses, cell) and not terrain.is_outlet(cell)
}

// A drop either went to a lower neighbor, or stayed because there's none.
pub spec fn is_downhill(terrain: Terrain, drop: Drop) -> Bool {
  if drop.at == drop.from {
    every other: Cell {
      if drop.at.touches(other) { terrain.height(other) >= terrain.height(drop.at) }
    }
  } else {
    drop.from.touches(drop.at) and terrain.height(drop.at) < terrain.height(drop.from)
  }
}

// The washes and slopes on the map are drawn along these same steps.
pub spec fn is_steepest(terrain: Terrain, drop: Drop) -> Bool {
  drop.at == (terrain.downhill(drop.from) else drop.from)
}

// A drop has landed on a cell or one of its neighbors, and hasn't moved yet.
pub spec fn has_fallen(drop: Drop, center: Cell) -> Bool {
  drop.from == drop.at and (drop.at == center or center.touches(drop.at))
}
