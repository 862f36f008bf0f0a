// The levels and the aims that the tests share, by name.
import ./levels
import ./rules/cloud { Shot }

pub const first_rain = levels.all[0]
pub const three_passes = levels.all[1]
pub const crosswind = levels.all[3]
pub const the_divide = levels.all[4]
pub const monsoon = levels.all[5]

// Each level opens with this aim. On First Rain it leaves Alma short, and a second one wins.
pub const straight = Shot { heading: 90, push: 50, height: 1200 }

// On First Rain, neither of these rains at all. The second has each slider at its far end.
pub const too_high = Shot { heading: 90, push: 50, height: 2400 }
pub const farthest = Shot { heading: 150, push: 100, height: 2400 }

// On First Rain, this floods Alma if it follows `straight`.
pub const downpour = Shot { heading: 58, push: 20, height: 1500 }

// Each of these brings the cactuses that it names into flower.
pub const to_alma = Shot { heading: 64, push: 30, height: 1500 }
pub const to_beto = Shot { heading: 44, push: 60, height: 1400 }
pub const to_dalia = Shot { heading: 42, push: 40, height: 1700 }
pub const to_elio = Shot { heading: 138, push: 90, height: 1200 }
pub const to_hugo_and_ines = Shot { heading: 48, push: 80, height: 1400 }
pub const to_juana = Shot { heading: 106, push: 40, height: 1500 }
