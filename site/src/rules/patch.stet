// One small square of the bridge, and what each tool does to it. Everything is a whole number, so
// nothing is lost to rounding.
import ./coat { Coat }

// Metal is weighed in grams. Rust is counted by the metal that's in it.
pub const full_steel = 6_000_000
pub type Steel = Int where 0 <= it <= full_steel

// A patch that has less of its steel than this is worn, and only then is it plated.
pub const worn_percent = 90

// The foreman leaves a coat that the player ordered while it's at least this sound.
pub const spared_percent = 80

// A Level is a fraction, in ten thousandths.
pub const full = 10_000
pub type Level = Int where 0 <= it <= full

// Zinc is counted by the grams of steel that it can corrode in place of.
pub const zinc_block = 45_000_000

// With less moisture than this, no charge can flow.
pub const wet_level = 1500

// A patch has two layers. `stain`, `salt` and `water` are on the outside. `rust`, `buried_salt` and
// `damp` are against the steel, beneath any paint. A stain is rust that has run down from above.
// `paint` is how well the coat still grips.
pub data Patch {
  steel: Steel = full_steel,
  rust: Size = 0,
  buried_salt: Size = 0,
  damp: Level = 0,
  paint: Level = full,
  coat: Coat = Coat {},
  stain: Size = 0,
  salt: Size = 0,
  water: Level = 0,
  zinc: Size = 0,
  is_plated: Bool = false,
}

pub fn share(amount: Size, level: Level) -> Size {
  claim result <= amount

  amount * level / full
}

pub fn level(amount: Int) -> Level { amount.clamp(0, full) }

// What the bridge's books add up.
pub spec fn metal_in(patch: Patch) -> Int { patch.steel + patch.rust + patch.stain }
pub spec fn salt_in(patch: Patch) -> Int { patch.salt + patch.buried_salt }

// Whether no patch has gained or lost any steel.
pub spec fn same_steel(was: [Patch], now: [Patch]) -> Bool {
  now.size == was.size and every at in 0..was.size { now[at].steel == was[at].steel }
}

pub spec fn same_zinc(was: [Patch], now: [Patch]) -> Bool {
  now.size == was.size and every at in 0..was.size { now[at].zinc == was[at].zinc }
}

// Whether all the salt that has come to bright steel is where a hose can reach it.
pub spec fn none_buried_in_bright(was: [Patch], now: [Patch]) -> Bool {
  now.size == was.size and every at in 0..was.size {
    if was[at].is_bright() { now[at].buried_salt <= was[at].buried_salt }
  }
}

pub fn Patch.all_rust(self) -> Int { @rust + @stain }

pub fn Patch.rust_short_of(self, other: Patch) -> Int { other.all_rust() - @all_rust() }

pub fn Patch.all_salt(self) -> Int { @salt + @buried_salt }

pub fn Patch.is_wet(self) -> Bool { @water >= wet_level or @damp >= wet_level }

pub fn Patch.is_worn(self) -> Bool { @steel * 100 < full_steel * worn_percent }

pub fn Patch.has_ordered_coat(self) -> Bool { @coat.is_ordered and @paint > 0 }

pub fn Patch.has_sound_ordered_coat(self) -> Bool {
  @coat.is_ordered and @paint * 100 >= full * spared_percent
}

// Bright steel has neither paint nor a crust of rust for salt to get beneath.
pub fn Patch.is_bright(self) -> Bool { @paint == 0 and @rust < 20_000 }

pub fn Patch.is_fit_to_paint(self) -> Bool { @is_bright() and not @is_wet() and @all_salt() == 0 }

// How salty the steel itself is.
pub fn Patch.saltiness(self) -> Level {
  level(if @paint == 0 { @all_salt() } else { @buried_salt })
}

// Turns some steel to rust, or all of it if there's less than that.
pub fn Patch.corrode(edit self, grams: Size) {
  eaten = min(grams, @steel)
  @steel -= eaten
  @rust += eaten
}

// Strips the paint and the rust, and returns the scrapings. The salt is uncovered, but not removed.
pub fn Patch.scrape(edit self) -> Size {
  scrapings = @all_rust()
  (@rust, @stain, @paint, @damp) = (0, 0, 0, 0)
  (@salt, @buried_salt) = (@all_salt(), 0)
  scrapings
}

// Takes back a scrape. What has corroded since stays lost, and the patch keeps just the salt that
// it has now. That goes back beneath the old coat or crust, if there was one, up to what was there.
// The rest is left outside, even if a new crust had buried it.
pub fn Patch.put_back(edit self, before: Patch) {
  buried = if before.is_bright() { 0 } else { min(before.buried_salt, @all_salt()) }
  (@paint, @coat, @rust, @stain) = (before.paint, before.coat, before.rust, before.stain)
  (@water, @damp) = (before.water, before.damp)
  (@salt, @buried_salt) = (@all_salt() - buried, buried)
}

pub data Washings { salt: Size, rust: Size }

// A hose only reaches the outside, and leaves it wet.
pub fn Patch.wash(edit self) -> Washings {
  washings = Washings { salt: @salt, rust: @stain }
  (@salt, @stain, @water) = (0, 0, 3 * wet_level)
  washings
}

// The salt stays behind.
pub fn Patch.dry(edit self) { (@water, @damp) = (0, 0) }

// Whatever was on the outside is now sealed in.
pub fn Patch.repaint(edit self, coat: Coat) {
  (@rust, @stain) = (@all_rust(), 0)
  (@buried_salt, @salt) = (@all_salt(), 0)
  (@damp, @water) = (max(@damp, @water), 0)
  (@paint, @coat) = (full, coat)
}

// Makes good a worn patch's steel from a heap of scrapings, and returns how much of the heap that
// took. The new plate is bare.
pub fn Patch.plate(edit self, scrapings: Size) -> Size {
  if not @is_worn() or scrapings == 0 { return 0 }
  used = min(full_steel - @steel, scrapings)
  (@steel, @paint, @is_plated) = (@steel + used, 0, true)
  used
}
