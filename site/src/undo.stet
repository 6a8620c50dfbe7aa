// The offer to undo the player's latest stroke with Scrape.

pub const offer_seconds = 20.0

// Strokes are numbered from 1. `stroke_number` is the latest that has had an order taken,
// `last_order` is the world's time when it last did, and `undone_number` is the latest that has
// been undone.
pub type Offer {
  pub readonly stroke_number: Size = 0,
  last_order: F64 = 0.0,
  pub readonly undone_number: Size = 0,
}
  claim @undone_number <= @stroke_number
  claim every method {
    @stroke_number >= old @stroke_number and @undone_number >= old @undone_number
  }

pub fn Offer.new() -> Offer { Offer {} }

pub fn Offer.note_order(edit self, stroke_number: Size, time: F64) {
  if stroke_number >= @stroke_number { (@stroke_number, @last_order) = (stroke_number, time) }
}

pub fn Offer.is_open(self, time: F64) -> Bool {
  @stroke_number > @undone_number and time - @last_order <= offer_seconds
}

// Returns the number of the stroke to undo, if there is one.
pub fn Offer.take_up(edit self, time: F64) -> Size? {
  if not @is_open(time) { return none }
  @undone_number = @stroke_number
  @stroke_number
}
