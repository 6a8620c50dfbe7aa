// Figures that claims hold the code to. The code has its own, and they're written a second time
// here on purpose, so that a slip in one of its constants breaks a claim in place of changing it
// too. To change a rule, change both. Only claims and their spec functions should use these.

// A whole patch's steel, in grams, and the 90% of that below which it's worn.
pub const whole_steel = 6_000_000
pub const worn_steel = 5_400_000

// How well a new coat grips, and the 80% of that at which the foreman still spares the player's.
pub const new_paint = 10_000
pub const sound_paint = 8000

// A patch is wet if it has this much water or damp, in ten thousandths.
pub const wet_level = 1500

// Bright steel has less rust than this, in grams.
pub const crust = 20_000

// How many steps zinc's protection goes through wet steel.
pub const zinc_reach = 16

// How many orders can wait.
pub const most_orders = 150

// A block of zinc is delivered this often, unless the store has this many.
pub const seconds_per_delivery = 25.0
pub const most_zinc = 6

pub const grams_per_tonne = 1_000_000
