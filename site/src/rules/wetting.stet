// What the air does to each patch in one tick, which is a tenth of a second, and where the water
// goes afterward.
import ./layout { Layout, Site }
import ./patch {
  Level, Patch, full, level, metal_in, salt_in, same_steel, same_zinc, share, wet_level,
}

pub data Air { rain: Level = 0, spray: Level = 0, fog: Level = 0, drying: Level = 0 }

// Rust can only stain the patch below it this deeply, in grams.
pub const deepest_stain = 10_000

// Whether no water or salt has come to this patch. What it had already may have soaked in.
pub spec fn is_spared(was: Patch, now: Patch) -> Bool {
  now.water <= was.water
    and now.damp <= max(was.damp, was.water)
    and now.salt <= was.salt
    and salt_in(now) <= salt_in(was)
}

// Returns how much salt landed.
pub fn expose_all(edit patches: [Patch], sites: [Site], air: Air, is_sheeted: [Bool]) -> Size {
  require sites.size == patches.size and is_sheeted.size == patches.size
  claim patches.sum(metal_in) == old patches.sum(metal_in)
  claim patches.sum(salt_in) == old patches.sum(salt_in) + result
  claim patches.sum(p => p.buried_salt) >= old patches.sum(p => p.buried_salt)
  claim every at in 0..patches.size { patches[at].buried_salt >= (old patches)[at].buried_salt }
  claim same_steel(old patches, patches) and same_zinc(old patches, patches)
  claim patch.none_buried_in_bright(old patches, patches)
  claim every at in 0..patches.size {
    not is_sheeted[at] or is_spared((old patches)[at], patches[at])
  }

  still = Air { drying: air.drying }
  var landed = 0
  for at in 0..patches.size {
    landed += expose(edit patches[at], sites[at], if is_sheeted[at] { still } else { air })
    seep(edit patches[at], air, is_sheeted[at])
  }

  landed
}

fn expose(edit patch: Patch, site: Site, air: Air) -> Size {
  spray = share(air.spray, site.exposure)
  evaporated = air.drying / (if site.is_joint { 400 } else { 130 })
  patch.water = level(patch.water + air.rain / 40 + spray / 40 + air.fog / 200 - evaporated)
  landed = spray / 1000
  patch.salt += landed
  landed
}

// Sound paint is tight, and it leaks more and more quickly as it fails.
fn leakiness(patch: Patch) -> Level {
  worn = full - patch.paint
  share(share(worn, worn), worn)
}

// Water and salt soak in through worn paint. Salt that's already inside draws moisture through any
// paint at all, though not through a sheet, and never quite lets it dry.
fn seep(edit patch: Patch, air: Air, is_sheeted: Bool) {
  leak = leakiness(patch)
  if patch.water >= wet_level and not patch.is_bright() {
    soaked = share(patch.salt, leak) / 80
    patch.salt -= soaked
    patch.buried_salt += soaked
  }

  held_by_salt = share(min(patch.buried_salt, 3000), full - air.drying / 3)
  if patch.water > patch.damp {
    osmosis = level(patch.buried_salt) / 16
    patch.damp = level(patch.damp + share(patch.water - patch.damp, level(leak + osmosis)) / 8)
  } else if patch.damp > held_by_salt {
    patch.damp = max(patch.damp - share(air.drying, level(600 + leak)) / 120, held_by_salt)
  }

  if patch.damp < held_by_salt and not is_sheeted { patch.damp = level(patch.damp + 5) }
}

// Lets spare water run down by one patch, with some salt and rust in it. Returns the salt that
// dripped into the sea, from a bottom edge or from above a sheet. Rust clings there, and so never
// leaves.
pub fn run_off(edit patches: [Patch], layout: Layout, is_sheeted: [Bool]) -> Size {
  require layout.sites.size == patches.size and is_sheeted.size == patches.size
  claim patches.sum(metal_in) == old patches.sum(metal_in)
  claim patches.sum(salt_in) + result == old patches.sum(salt_in)
  claim patches.sum(p => p.buried_salt) == old patches.sum(p => p.buried_salt)
  claim every at in 0..patches.size { patches[at].buried_salt == (old patches)[at].buried_salt }
  claim same_steel(old patches, patches) and same_zinc(old patches, patches)
  claim every at in 0..patches.size {
    not is_sheeted[at]
      or (patches[at].damp == (old patches)[at].damp and is_spared((old patches)[at], patches[at]))
  }

  var rinsed = 0
  for at in reverse 0..patches.size {
    flow = spare_water(patches[at], layout.sites[at])
    if flow == 0 { continue }

    salt = share(patches[at].salt, flow) / 16
    patches[at].water -= flow
    patches[at].salt -= salt
    if layout.drains[at] is some(below) and not is_sheeted[below] {
      patches[below].water = level(patches[below].water + flow)
      patches[below].salt += salt
      bleed(edit patches, at, below)
    } else {
      rinsed += salt
    }
  }

  rinsed
}

pub fn spare_water(patch: Patch, site: Site) -> Level {
  max(patch.water - (if site.is_joint { 7000 } else { 3000 }), 0) / 2
}

// A streak is fed by open rust, and grows fainter on its way down.
fn bleed(edit patches: [Patch], from: Size, to: Size) {
  room = max(deepest_stain - patches[to].stain, 0)
  from_rust = min(share(patches[from].rust, leakiness(patches[from])) / 400, room)
  from_stain = min(max(patches[from].stain * 24 / 25 - patches[to].stain, 0) / 2, room - from_rust)
  patches[from].rust -= from_rust
  patches[from].stain -= from_stain
  patches[to].stain += from_rust + from_stain
}
