// What the bridge remembers of a patch that the player has had scraped, so that a slip can be
// undone.
import ./patch { Patch }

// Strokes are numbered in the order that they were made. `before` is the patch as this one first
// found it, for as long as that can be put back.
pub data Stripping { stroke_number: Size, before: Patch? }

pub spec fn is_kept_or_forgotten(was: Stripping?, now: Stripping?) -> Bool {
  now == was or (now?.stroke_number == was?.stroke_number and now?.before is none)
}

// Whether a patch has gone from `stripped` to what it was `before`, with no steel, zinc or salt
// made or lost. Its salt is buried again, up to what was, unless it's bright, and the rest is
// outside.
pub spec fn is_put_back(before: Patch, stripped: Patch, now: Patch) -> Bool {
  salt = stripped.salt + stripped.buried_salt
  buried = if before.is_bright() { 0 } else { min(before.buried_salt, salt) }
  (now.coat, now.paint, now.rust, now.stain)
      == (before.coat, before.paint, before.rust, before.stain)
    and (now.water, now.damp) == (before.water, before.damp)
    and (now.steel, now.zinc) == (stripped.steel, stripped.zinc)
    and now.salt + now.buried_salt == salt
    and now.buried_salt == buried
}

// Undo mustn't take back other work, so it gives up a patch that has had any.
pub fn forget(edit stripping: Stripping?) {
  if edit stripping is some(known) { known.before = none }
}

// A scrape that's no stroke's, or an earlier one's, is other work even if it finds the patch bare,
// since it would have taken the coat off too.
pub fn note_scrape(edit stripping: Stripping?, stroke_number: Size?, found: Patch) {
  number = stroke_number else return forget(edit stripping)
  match stripping?.stroke_number {
    some(known) if known == number => {}
    some(known) if known > number => forget(edit stripping)
    else => stripping = Stripping { stroke_number: number, before: found }
  }
}
