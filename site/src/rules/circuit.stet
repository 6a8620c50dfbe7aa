// Which steel the zinc protects. Charge needs both metal and moisture to travel.
import ./layout { Layout, are_joined }
import ./patch { Patch }
import ./promised

part proofs/circuit

// A film of water resists the current, so a block's protection ends after this many patches.
pub const reach = 16

// A patch is protected by the zinc on patch `block`, which is `steps` patches away.
pub data Cover { block: Size, steps: Size }

// A patch that has rusted right through has no metal to carry a current.
pub fn conducts(patch: Patch) -> Bool {
  claim result == (patch.steel > 0 and max(patch.water, patch.damp) >= promised.wet_level)

  patch.steel > 0 and patch.is_wet()
}

// Whether an unbroken chain of wet steel, of just this many steps, leads from one patch to another.
pub spec fn is_wired(layout: Layout, patches: [Patch], from: Int, to: Int, steps: Int) -> Bool {
  if not (0 <= to < patches.size and to < layout.sites.size and conducts(patches[to])) {
    return false
  }

  if steps <= 0 { return from == to }
  any via in 0..layout.sites.size {
    are_joined(layout.sites[via], layout.sites[to])
      and is_wired(layout, patches, from, via, steps - 1)
  }
}

pub spec fn is_sound(cover: Cover, layout: Layout, patches: [Patch], at: Int) -> Bool {
  cover.block < patches.size
    and patches[cover.block].zinc > 0
    and cover.steps <= promised.zinc_reach
    and is_wired(layout, patches, cover.block, at, cover.steps)
}

spec fn has_spread(at: Int, covers: [Cover?], layout: Layout, patches: [Patch]) -> Bool {
  if covers[at] is some(cover) and cover.steps < reach {
    every next in layout.neighbors[at] {
      not conducts(patches[next]) or is_within(covers[next], cover.steps + 1)
    }
  }
}

spec fn is_within(cover: Cover?, steps: Int) -> Bool {
  cover is some(found) and found.steps <= steps
}

// Whether this patch has a cover that's as near as any zinc that it's wired to, within reach.
pub spec fn is_nearest(cover: Cover?, layout: Layout, patches: [Patch], at: Int) -> Bool {
  every block in 0..patches.size {
    every steps in 0..=promised.zinc_reach {
      if patches[block].zinc > 0 and is_wired(layout, patches, block, at, steps) {
        is_within(cover, steps)
      }
    }
  }
}

// Finds the nearest block, if any, for each patch. Protection spreads out from all the blocks at
// once, a step at a time.
pub fn find_covers(layout: Layout, patches: [Patch]) -> List<Cover?> {
  require layout.sites.size == patches.size
  claim result.size == patches.size
  claim every at in 0..patches.size {
    if result[at] is some(cover) { is_sound(cover, layout, patches, at) }
  }

  // Wet zinc always protects the patch that it's on.
  claim every at in 0..patches.size {
    if patches[at].zinc > 0 and conducts(patches[at]) {
      result[at] == Cover { block: at, steps: 0 }
    }
  }

  // Protection passes on to every wet neighbor, until it has gone as far as it can reach.
  claim every at in 0..patches.size { has_spread(at, result, layout, patches) }

  // So all the steel that's wired to zinc is protected, and by the nearest block.
  claim every at in 0..patches.size { is_nearest(result[at], layout, patches, at) }

  var covers: List<Cover?> = List.filled(patches.size, none)
  var queue = List<Size>()
  for at, patch in patches {
    if patch.zinc > 0 and conducts(patch) {
      covers[at] = Cover { block: at, steps: 0 }
      queue.push(at)
    }
  }

  var done = 0
  while done < queue.size {
    invariant every k in 0..patches.size {
      if patches[k].zinc > 0 and conducts(patches[k]) { covers[k] == Cover { block: k, steps: 0 } }
    }

    invariant every k in 0..patches.size { covers[k] is none or queue.has(k) }
    invariant every k in queue { covers[k] is not none }

    // The queue is in order of steps, and none is more than a step beyond the first that's waiting.
    invariant every j in 0..queue.size {
      every i in 0..j { steps_to(queue[i], covers) <= steps_to(queue[j], covers) }
    }

    invariant done >= queue.size
      or every k in queue { steps_to(k, covers) <= steps_to(queue[done], covers) + 1 }

    // Every covered patch is queued, and has passed its cover on by the time it's done.
    invariant every k in queue[..done] { has_spread(k, covers, layout, patches) }

    at = queue[done]
    done += 1
    cover = covers[at] else panic("only covered patches are queued")
    if cover.steps == reach { continue }
    for tried, next in layout.neighbors[at] {
      invariant every k in queue[..done - 1] { has_spread(k, covers, layout, patches) }
      invariant every k in layout.neighbors[at][..tried] {
        not conducts(patches[k]) or is_within(covers[k], cover.steps + 1)
      }

      invariant done <= queue.size and queue[done - 1] == at and covers[at] == cover
      invariant every k in queue { is_within(covers[k], cover.steps + 1) }

      if covers[next] is none and conducts(patches[next]) {
        covers[next] = Cover { block: cover.block, steps: cover.steps + 1 }
        queue.push(next)
      }
    }
  }

  proof settled_is_nearest(covers, layout, patches)
  covers
}
