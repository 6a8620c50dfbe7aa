// Damp steel takes up oxygen, and draws the charge for that from an anode, which is eaten away. The
// anode is the zinc if any is in the circuit. Otherwise it's the weakest steel within touch, so one
// spot corrodes on behalf of another.
import ./circuit { Cover, conducts }
import ./layout { Layout, Site, are_joined }
import ./patch { Patch, full, level, metal_in, salt_in, share, wet_level }

pub fn draws_charge(patch: Patch) -> Bool { patch.steel > 0 and patch.damp >= wet_level }

// The charge that a patch draws in one tick, as the grams of steel that it would eat. Salt speeds
// it up, and paint slows it by keeping the oxygen out.
pub fn charge_drawn(patch: Patch) -> Size {
  oxygen = full - patch.paint * 3 / 4
  1 + share(share(400 + patch.saltiness() / 10, patch.damp), oxygen)
}

// Steel gives way first where it's salty, flawed, or starved of air under paint. A crust of rust
// slows it, so the attack keeps moving on.
fn weakness(patch: Patch, site: Site) -> Int {
  patch.damp + patch.saltiness() + patch.paint / 2 + site.flaw / 2 - patch.rust / 100
}

// The steel that's eaten on behalf of each patch. It's none where no charge is drawn, or where zinc
// supplies it.
pub fn find_anodes(layout: Layout, patches: [Patch], covers: [Cover?]) -> List<Size?> {
  require layout.sites.size == patches.size and covers.size == patches.size
  claim result.size == patches.size
  claim every at in 0..patches.size {
    match result[at] {
      some(anode) => draws_charge(patches[at])
        and covers[at] is none
        and is_fair_anode(anode, at, layout, patches, covers)
      none => not draws_charge(patches[at]) or covers[at] is not none
    }
  }

  var anodes: List<Size?> = List.filled(patches.size, none)
  for at, patch in patches {
    if draws_charge(patch) and covers[at] is none {
      anodes[at] = weakest_near(at, layout, patches, covers)
    }
  }

  anodes
}

spec fn is_fair_anode(
  anode: Int,
  at: Int,
  layout: Layout,
  patches: [Patch],
  covers: [Cover?],
) -> Bool {
  0 <= anode < patches.size
    and (anode == at or are_joined(layout.sites[at], layout.sites[anode]))
    and conducts(patches[anode])
    and covers[anode] is none
}

fn weakest_near(at: Size, layout: Layout, patches: [Patch], covers: [Cover?]) -> Size {
  var weakest = at, most = weakness(patches[at], layout.sites[at])
  for next in layout.neighbors[at] {
    if not draws_charge(patches[next]) or covers[next] is not none { continue }
    next_weakness = weakness(patches[next], layout.sites[next])
    if next_weakness > most { (weakest, most) = (next, next_weakness) }
  }

  weakest
}

// The charge that the first `count` patches draw from one patch's steel, or from its zinc.
pub spec fn drawn_from_steel(anode: Int, patches: [Patch], anodes: [Size?], count: Int) -> Int {
  range_list(0, count).sum(at => if anodes[at] == anode { charge_drawn(patches[at]) } else { 0 })
}

pub spec fn drawn_from_zinc(block: Int, patches: [Patch], covers: [Cover?], count: Int) -> Int {
  range_list(0, count).sum(at => {
    is_served = covers[at]?.block == block and draws_charge(patches[at])
    if is_served { charge_drawn(patches[at]) } else { 0 }
  })
}

pub fn eat_steel(edit patches: [Patch], anodes: [Size?]) {
  require anodes.size == patches.size
  claim patches.sum(metal_in) == old patches.sum(metal_in)
  claim patches.sum(salt_in) == old patches.sum(salt_in)
  claim patches.sum(p => p.buried_salt) == old patches.sum(p => p.buried_salt)
  claim every at in 0..patches.size {
    (patches[at].steel < (old patches)[at].steel)
      == ((old patches)[at].steel > 0 and anodes.has(at))
  }

  claim every at in 0..patches.size {
    patches[at].steel <= (old patches)[at].steel
      and patches[at]
        == Patch { ..(old patches)[at], steel: patches[at].steel, rust: patches[at].rust }
  }

  claim every at in 0..patches.size {
    patches[at].steel
      == max((old patches)[at].steel - drawn_from_steel(at, old patches, anodes, patches.size), 0)
  }

  for at, found in anodes {
    invariant every k in 0..patches.size {
      patches[k].steel
        == max((old patches)[k].steel - drawn_from_steel(k, old patches, anodes, at), 0)
    }

    anode = found else continue
    grams = charge_drawn(patches[at])
    patches[anode].corrode(grams)
  }
}

// A block that runs out still sees its patches through the tick.
pub fn eat_zinc(edit patches: [Patch], covers: [Cover?]) {
  require covers.size == patches.size
  claim patches.sum(metal_in) == old patches.sum(metal_in)
  claim patches.sum(salt_in) == old patches.sum(salt_in)
  claim patches.sum(p => p.buried_salt) == old patches.sum(p => p.buried_salt)
  claim every at in 0..patches.size {
    patches[at] == Patch { ..(old patches)[at], zinc: patches[at].zinc }
  }

  claim every at in 0..patches.size {
    patches[at].zinc
      == max((old patches)[at].zinc - drawn_from_zinc(at, old patches, covers, patches.size), 0)
  }

  for at, found in covers {
    invariant every k in 0..patches.size {
      patches[k].zinc == max((old patches)[k].zinc - drawn_from_zinc(k, old patches, covers, at), 0)
    }

    cover = found else continue
    if not draws_charge(patches[at]) { continue }
    patches[cover.block].zinc = max(patches[cover.block].zinc - charge_drawn(patches[at]), 0)
  }
}
