// The offer to undo the player's latest stroke with Scrape.

pub const offer_seconds = 20.0

// Strokes are numbered from 1. `stroke` is the latest that has had an order taken, `last_order` is
// the world's time when it last did, and `undone` is the latest that has been undone.
pub type Offer {
  pub readonly stroke: Size = 0,
  last_order: F64 = 0.0,
  pub readonly undone: Size = 0,
}
  claim @undone <= @stroke
  claim every method { @stroke >= old @stroke and @undone >= old @undone }

pub fn Offer.new() -> Offer { Offer {} }

pub fn Offer.note_order(edit self, stroke: Size, time: F64) {
  if stroke >= @stroke { (@stroke, @last_order) = (stroke, time) }
}

pub fn Offer.is_open(self, time: F64) -> Bool {
  @stroke > @undone and time - @last_order <= offer_seconds
}

// Returns the stroke to undo, if there is one.
pub fn Offer.take_up(edit self, time: F64) -> Size? {
  if not @is_open(time) { return none }
  @undone = @stroke
  @stroke
}
