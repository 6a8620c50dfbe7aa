// What the bridge remembers of a patch that the player has had scraped, so that a slip can be
// undone.
import ./patch { Patch }

// Strokes are numbered in the order that they were made. `before` is the patch as this one first
// found it, for as long as that can be put back.
pub data Stripping { stroke: Size, before: Patch? }

// Undo mustn't take back other work, so it gives up a patch that has had any.
pub fn forget(edit stripping: Stripping?) {
  if edit stripping is some(known) { known.before = none }
}

// A scrape that's no stroke's, or an earlier one's, is other work even if it finds the patch bare,
// since it would have taken the coat off too.
pub fn note_scrape(edit stripping: Stripping?, stroke: Size?, found: Patch) {
  number = stroke else return forget(edit stripping)
  match stripping?.stroke {
    some(known) if known == number => {}
    some(known) if known > number => forget(edit stripping)
    else => stripping = Stripping { stroke: number, before: found }
  }
}
