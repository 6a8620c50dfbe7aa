// The whole bridge and its books. Other modules can only change it through these methods, so the
// rules here hold whatever the weather, the crew or the player does.
import ./circuit { Cover }
import ./coat { Coat }
import ./corrosion
import ./creep
import ./layout { Layout, are_joined }
import ./patch { Patch, full_steel, metal_in, salt_in, same_steel, same_zinc, zinc_block }
import ./promised
import ./stripping { Stripping }
import ./wetting { Air }

// `covers` and `anodes` say where each patch drew its charge from in the latest tick, and
// `strippings` has the latest of the player's strokes that scraped it.
pub type Bridge {
  pub readonly layout: Layout,
  pub readonly patches: List<Patch>,
  pub readonly covers: List<Cover?>,
  pub readonly anodes: List<Size?>,
  pub readonly strippings: List<Stripping?>,
  pub readonly scrapings: Size = 0,
  pub readonly salt_landed: Size = 0,
  pub readonly salt_rinsed: Size = 0,
  pub readonly blocks_bolted: Size = 0,
}
  claim @patches.size == @layout.sites.size
  claim @covers.size == @patches.size and @anodes.size == @patches.size
  claim @strippings.size == @patches.size
  claim every method { identical(@layout, old @layout) }
  // Sound steel, rust and scrapings always add up to the original metal.
  claim @patches.sum(metal_in) + @scrapings == @layout.sites.size * full_steel
  // Steel is lost only to corrosion, and made good only by a plate.
  claim every method except [corrode, age, plate] { same_steel(old @patches, @patches) }
  claim every method except [plate] {
    every at in 0..@patches.size { @patches[at].steel <= (old @patches)[at].steel }
  }
  // The barge's heap changes only by the crew's tools, or by taking back a scrape.
  claim every method except [scrape, wash, plate, put_back] { @scrapings == old @scrapings }
  // All the salt that ever landed is still on the bridge, unless water has carried it off.
  claim @patches.sum(salt_in) + @salt_rinsed == @salt_landed
  // Neither figure can be changed to explain away salt that has gone missing. Only the weather
  // brings any, and only the weather or a hose carries any off.
  claim every method {
    @salt_landed >= old @salt_landed and @salt_rinsed >= old @salt_rinsed
  }
  claim every method except [expose, age] { @salt_landed == old @salt_landed }
  claim every method except [expose, wash] { @salt_rinsed == old @salt_rinsed }
  // Neither time nor rain nor a hose gets salt out from under the paint. Only scraping does, or
  // taking back a scrape, which takes off any crust that has formed since.
  claim every method except [scrape, put_back] {
    @patches.sum(p => p.buried_salt) >= (old @patches).sum(p => p.buried_salt)
  }
  // Buried salt stays beneath its own patch, unless it creeps to another.
  claim every method except [scrape, put_back, creep] {
    every at in 0..@patches.size { @patches[at].buried_salt >= (old @patches)[at].buried_salt }
  }
  // Salt can't get beneath anything on bright steel, until that's painted or has its old coat or
  // crust put back.
  claim every method except [paint, age, put_back] {
    patch.none_buried_in_bright(old @patches, @patches)
  }
  // So no salt is ever buried on steel that's left bright.
  claim every method except [age] {
    every at in 0..@patches.size {
      if (old @patches)[at].is_bright() and @patches[at].is_bright() {
        @patches[at].buried_salt <= (old @patches)[at].buried_salt
      }
    }
  }
  // Zinc grows only by bolting, and by a whole block each time. Only corrosion takes any away.
  claim @patches.sum(p => p.zinc) <= @blocks_bolted * zinc_block
  claim every method except [corrode] {
    @patches.sum(p => p.zinc) - (old @patches).sum(p => p.zinc)
      == (@blocks_bolted - old @blocks_bolted) * zinc_block
  }
  claim every method except [bolt_zinc, corrode] { same_zinc(old @patches, @patches) }
  claim every method except [bolt_zinc] {
    @blocks_bolted == old @blocks_bolted
      and every at in 0..@patches.size { @patches[at].zinc <= (old @patches)[at].zinc }
  }
  // A patch keeps its coat, and so whose that is, until it's painted or has an older one put back.
  claim every method except [paint, put_back] {
    every at in 0..@patches.size { @patches[at].coat == (old @patches)[at].coat }
  }
  // Only corrosion says what's protected, so the page shows the covers that it really went by.
  claim every method except [corrode] { @covers == old @covers and @anodes == old @anodes }
  // Only scraping marks a patch as a stroke's, or says what it was like before.
  claim every method except [scrape] {
    every at in 0..@patches.size {
      stripping.is_kept_or_forgotten((old @strippings)[at], @strippings[at])
    }
  }
  // A patch that any other tool has changed can no longer be put back.
  claim every method except [scrape, expose, creep, corrode, age] {
    every at in 0..@patches.size {
      @patches[at] == (old @patches)[at] or @strippings[at]?.before is none
    }
  }

pub fn Bridge.new(layout: Layout) -> Bridge {
  count = layout.sites.size
  Bridge {
    layout,
    patches: List.filled(count, Patch {}),
    covers: List.filled(count, none),
    anodes: List.filled(count, none),
    strippings: List.filled(count, none),
  }
}

// ## The weather

// `sheeted` has the patches that are under a sheet.
pub fn Bridge.expose(edit self, air: Air, sheeted: [Size] = []) {
  // The weather brings them no water or salt.
  claim every at in 0..@patches.size {
    not sheeted.has(at) or wetting.is_spared((old @patches)[at], @patches[at])
  }

  var is_sheeted = List.filled(@patches.size, false)
  for at in sheeted { is_sheeted[at] = true }
  @salt_landed += wetting.expose_all(edit @patches, @layout.sites, air, is_sheeted)
  @salt_rinsed += wetting.run_off(edit @patches, @layout, is_sheeted)
}

pub fn Bridge.creep(edit self) { creep.creep(edit @patches, @layout) }

pub fn Bridge.corrode(edit self) {
  spec was = old @patches
  spec sites = (old @layout).sites

  // Zinc protects only steel that's connected to it by both metal and moisture.
  claim every at in 0..was.size {
    if @covers[at] is some(cover) { circuit.is_sound(cover, @layout, was, at) }
  }

  // And it protects all such steel that's within its reach.
  claim every at in 0..was.size { circuit.is_nearest(@covers[at], @layout, was, at) }

  // What's proved of `find_covers` holds of the bridge's own covers.
  claim @covers == circuit.find_covers(@layout, was)

  // No other damp steel gets off. Either it rusts, or the steel beside it does.
  claim every at in 0..was.size {
    if was[at].steel > 0 and was[at].damp >= patch.wet_level and @covers[at] is none {
      any eaten in 0..was.size {
        (eaten == at or are_joined(sites[at], sites[eaten]))
          and @patches[eaten].steel < was[eaten].steel
      }
    }
  }

  // Steel that's dry or protected loses nothing.
  claim every at in 0..was.size {
    if not was[at].is_wet() or @covers[at] is not none { @patches[at].steel == was[at].steel }
  }

  // Protection isn't free. Damp steel that's protected wears its block, and nothing else does.
  claim every block in 0..was.size {
    (@patches[block].zinc < was[block].zinc) == any at in 0..was.size {
      @covers[at]?.block == block and was[at].damp >= patch.wet_level
    }
  }

  // Damp steel draws its charge from zinc or from steel, and never from both.
  claim every at in 0..was.size {
    (@anodes[at] is not none)
      == (was[at].steel > 0 and was[at].damp >= patch.wet_level and @covers[at] is none)
  }

  // It's the same charge either way, so a block wears by as much as the steel would have.
  claim every at in 0..was.size {
    @patches[at].zinc
      == max(was[at].zinc - corrosion.drawn_from_zinc(at, was, @covers, was.size), 0)
  }

  claim every at in 0..was.size {
    @patches[at].steel
      == max(was[at].steel - corrosion.drawn_from_steel(at, was, @anodes, was.size), 0)
  }

  @covers = circuit.find_covers(@layout, @patches)
  @anodes = corrosion.find_anodes(@layout, @patches, @covers)
  corrosion.eat_zinc(edit @patches, @covers)
  corrosion.eat_steel(edit @patches, @anodes)
}

// ## The tools

// Whether this is still the same bridge, on which no time has passed and no steel has been lost.
// Code that's lent the bridge to work on claims this, since it could otherwise put a fresh one or
// an earlier copy in its place, and the claims on the type would all hold of that.
pub spec fn is_only_worked_on(was: Bridge, now: Bridge) -> Bool {
  identical(now.layout, was.layout)
    and now.covers == was.covers
    and now.anodes == was.anodes
    and now.salt_landed == was.salt_landed
    and now.salt_rinsed >= was.salt_rinsed
    and every at in 0..was.patches.size { now.patches[at].steel >= was.patches[at].steel }
}

// Whether no patch but this one is any different.
spec fn only_changed(at: Int, was: [Patch], now: [Patch]) -> Bool {
  now.size == was.size and every other in 0..was.size { other == at or now[other] == was[other] }
}

// `stroke_number` says which of the player's strokes with Scrape ordered this, if any did.
pub fn Bridge.scrape(edit self, at: Size, stroke_number: Size? = none) {
  spec was = (old @patches)[at]
  claim only_changed(at, old @patches, @patches)
  claim @scrapings == old @scrapings + was.rust + was.stain
  claim @patches[at].steel == was.steel and @patches[at].paint == 0
  claim @patches[at].salt == was.salt + was.buried_salt

  // A stroke remembers the patch as it first found it. Any other scrape gives that up.
  spec known = (old @strippings)[at]
  claim every other in 0..@patches.size {
    other == at or @strippings[other] == (old @strippings)[other]
  }

  claim if stroke_number is some(number)
      and (known is none or (known?.stroke_number else 0) < number) {
    @strippings[at] == Stripping { stroke_number: number, before: was }
  } else if known?.stroke_number == stroke_number {
    @strippings[at] == known
  } else {
    @strippings[at]?.stroke_number == known?.stroke_number and @strippings[at]?.before is none
  }

  stripping.note_scrape(edit @strippings[at], stroke_number, @patches[at])
  @scrapings += @patches[at].scrape()
}

// The salt goes into the sea, but the stains are metal, so they're caught and join the scrapings.
pub fn Bridge.wash(edit self, at: Size) {
  claim only_changed(at, old @patches, @patches)
  claim @patches[at].salt == 0 and @patches[at].buried_salt == (old @patches)[at].buried_salt

  stripping.forget(edit @strippings[at])
  washings = @patches[at].wash()
  @scrapings += washings.rust
  @salt_rinsed += washings.salt
}

// Drying takes the water, and nothing else.
pub fn Bridge.dry(edit self, at: Size) {
  claim only_changed(at, old @patches, @patches)
  claim @patches[at] == Patch { ..(old @patches)[at], water: 0, damp: 0 }

  stripping.forget(edit @strippings[at])
  @patches[at].dry()
}

// Painting over salt never makes the salt disappear.
pub fn Bridge.paint(edit self, at: Size, coat: Coat) {
  spec was = (old @patches)[at]
  claim only_changed(at, old @patches, @patches)
  claim @patches[at].paint == patch.full and @patches[at].coat == coat
  claim @patches[at].buried_salt == was.buried_salt + was.salt
  claim @salt_rinsed == old @salt_rinsed

  stripping.forget(edit @strippings[at])
  @patches[at].repaint(coat)
}

// A new block joins any zinc that's there already.
pub fn Bridge.bolt_zinc(edit self, at: Size) {
  claim only_changed(at, old @patches, @patches)
  claim @patches[at] == Patch { ..(old @patches)[at], zinc: (old @patches)[at].zinc + zinc_block }
  claim @blocks_bolted == old @blocks_bolted + 1

  stripping.forget(edit @strippings[at])
  @patches[at].zinc += zinc_block
  @blocks_bolted += 1
}

// Plates are cast from the scrapings, which is how the same metal can last forever.
pub fn Bridge.plate(edit self, at: Size) {
  spec was = (old @patches)[at]
  claim only_changed(at, old @patches, @patches)
  claim @patches[at].steel + @scrapings == was.steel + old @scrapings

  // It mends a patch that has less than 90% of its steel, and never changes any other.
  claim if was.steel < promised.worn_steel {
    @patches[at].steel == min(full_steel, was.steel + old @scrapings)
  } else {
    @patches[at] == was
  }

  // No paint is lost for nothing.
  claim @patches[at] == was or @patches[at].steel > was.steel

  used = @patches[at].plate(@scrapings)
  if used > 0 { stripping.forget(edit @strippings[at]) }
  @scrapings -= used
}

// Whether this patch is worn, and the barge has too little to make it whole.
pub fn Bridge.is_short_for(self, at: Size) -> Bool {
  @patches[at].is_worn() and @patches[at].steel + @scrapings < full_steel
}

// ## Taking back a scrape

// The patches that this stroke has scraped. Those that need the least from the barge come first, so
// that as many can be put back as it has scrapings for.
pub fn Bridge.stripped_by(self, stroke_number: Size) -> List<Size> {
  claim every at in result {
    at < @patches.size and @strippings[at]?.stroke_number == stroke_number
  }

  claim every at in 0..@patches.size {
    @strippings[at]?.stroke_number != stroke_number or result.has(at)
  }

  var found = List<Size>()
  for at, known in @strippings {
    if known?.stroke_number == stroke_number { found.push(at) }
  }

  found.sorted_by(at => match @strippings[at]?.before {
    some(before) => @patches[at].rust_short_of(before)
    none => 0
  })
}

// Returns false if other work has been there since, or the barge no longer has the patch's rust.
pub fn Bridge.put_back(edit self, at: Size) -> Bool {
  spec was = (old @patches)[at]
  claim only_changed(at, old @patches, @patches)
  claim result
    == ((old @strippings)[at]?.before is some(first)
      and first.rust + first.stain <= was.rust + was.stain + old @scrapings)
  claim result or identical(self, old self)
  claim @strippings[at]?.before is none or not result
  claim if result and (old @strippings)[at]?.before is some(first) {
    stripping.is_put_back(first, was, @patches[at])
  }

  before = copy (@strippings[at]?.before else return false)
  owed = @patches[at].rust_short_of(before)
  if owed > @scrapings { return false }
  @patches[at].put_back(before)
  @scrapings -= owed
  stripping.forget(edit @strippings[at])
  true
}

// ## The past

// Gives a patch a past, for a bridge that has stood for years before the game begins.
pub fn Bridge.age(edit self, at: Size, wear: patch.Level, salt: Size, rust: Size) {
  edit aged = @patches[at]
  aged.paint = patch.level(aged.paint - wear)
  aged.buried_salt += salt
  aged.corrode(rust)
  @salt_landed += salt
}
