// The slow work that goes on beneath the paint. One round of it is half a second.
import ./layout { Layout, Site }
import ./patch {
  Level, Patch, full, level, metal_in, salt_in, same_steel, same_zinc, share, wet_level,
}

// A thicker crust than this, in grams, pushes no harder.
const thickest_crust = 400_000

pub fn creep(edit patches: [Patch], layout: Layout) {
  require layout.sites.size == patches.size
  claim patches.sum(metal_in) == old patches.sum(metal_in)
  claim patches.sum(salt_in) == old patches.sum(salt_in)
  claim patches.sum(p => p.buried_salt) == old patches.sum(p => p.buried_salt)
  claim same_steel(old patches, patches) and same_zinc(old patches, patches)
  claim patch.none_buried_in_bright(old patches, patches)
  claim every at in 0..patches.size {
    patches[at].water == (old patches)[at].water and patches[at].salt == (old patches)[at].salt
  }

  for at in 0..patches.size {
    invariant stays_bright(old patches, patches)
    invariant patches.sum(salt_in) == old patches.sum(salt_in)
    invariant patches.sum(p => p.buried_salt) == old patches.sum(p => p.buried_salt)

    lift(edit patches[at], weathering(layout.sites[at]))
    if patches[at].damp < wet_level { continue }

    // Damp rust swells, and lifts its own paint and the paint next door.
    swelling = min(patches[at].rust, thickest_crust)
    lift(edit patches[at], swelling / 2500)
    for next in layout.neighbors[at] {
      invariant stays_bright(old patches, patches)
      invariant patches.sum(salt_in) == old patches.sum(salt_in)
      invariant patches.sum(p => p.buried_salt) == old patches.sum(p => p.buried_salt)

      lift(edit patches[next], swelling / 20_000)
      wick(edit patches, at, next)
    }
  }
}

spec fn stays_bright(was: [Patch], now: [Patch]) -> Bool {
  patch.none_buried_in_bright(was, now)
    and every at in 0..was.size { not was[at].is_bright() or now[at].is_bright() }
}

// Every coat wears out in the end, and soonest at the joints and on poor steel.
fn weathering(site: Site) -> Int {
  1 + site.flaw / 5000 + (if site.is_joint { 1 } else { 0 })
}

fn lift(edit patch: Patch, amount: Int) { patch.paint = level(patch.paint - amount) }

// Salty damp is drawn in under a neighbor's paint, more easily once that has begun to lift.
fn wick(edit patches: [Patch], from: Size, to: Size) {
  gap: Level = 10 + (full - patches[to].paint) / 100
  if not patches[to].is_bright() {
    salt = share(max(patches[from].buried_salt - patches[to].buried_salt, 0), gap)
    patches[from].buried_salt -= salt
    patches[to].buried_salt += salt
  }

  damp = share(max(patches[from].damp - patches[to].damp, 0), 3 * gap)
  patches[from].damp -= damp
  patches[to].damp = level(patches[to].damp + damp)
}
