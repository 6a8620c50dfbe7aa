// Why a search that has nowhere left to spread has found the nearest zinc for every patch.
part of circuit

spec fn steps_to(at: Int, covers: [Cover?]) -> Int { covers[at]?.steps else 0 }

// All wet zinc covers its own patch, and every cover has been passed on.
spec fn has_settled(covers: [Cover?], layout: Layout, patches: [Patch]) -> Bool {
  layout.sites.size == patches.size
    and covers.size == patches.size
    and every at in 0..patches.size {
      has_spread(at, covers, layout, patches)
        and if patches[at].zinc > 0 and conducts(patches[at]) { is_within(covers[at], 0) }
    }
}

proof fn settled_is_nearest(covers: [Cover?], layout: Layout, patches: [Patch]) {
  require has_settled(covers, layout, patches)
  claim every at in 0..patches.size { is_nearest(covers[at], layout, patches, at) }

  prove every block in 0..patches.size {
    every steps in 0..=reach {
      if patches[block].zinc > 0 { covers_chains(covers, layout, patches, block, steps) }
    }
  } by {
    follow_chains(covers, layout, patches, block, steps)
  }
}

spec fn covers_chains(
  covers: [Cover?],
  layout: Layout,
  patches: [Patch],
  block: Int,
  steps: Int,
) -> Bool {
  every at in 0..patches.size {
    if is_wired(layout, patches, block, at, steps) { is_within(covers[at], steps) }
  }
}

// A chain is a step longer than one that's already covered, and that one has passed its cover on.
proof fn follow_chains(covers: [Cover?], layout: Layout, patches: [Patch], block: Int, steps: Int) {
  require has_settled(covers, layout, patches)
  require 0 <= block < patches.size and patches[block].zinc > 0 and 0 <= steps <= reach
  claim covers_chains(covers, layout, patches, block, steps)

  if steps > 0 { follow_chains(covers, layout, patches, block, steps - 1) }
}
