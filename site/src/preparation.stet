// Only so many orders can wait, so part of a long drag may be refused. This remembers where, so
// that a later drag with Paint, which finds room, doesn't bury what was left there.
import ./job { Job, Tool }

// For each patch that the player has asked to have scraped or washed, whether the crew took that on
// the last time. A wash doesn't count if it went before the scrape that it was meant to follow.
pub type Preparation { was_taken: Map<(Tool, Size), Bool> = Map() }

pub fn Preparation.new() -> Preparation { Preparation {} }

// `waiting` has the orders that the crew has taken. Even if this job was refused, others there may
// cover some of its patches.
pub fn Preparation.note(edit self, job: Job, waiting: [Job]) {
  if not prepares(job.tool) { return }
  nearby = waiting.filter(other => prepares(other.tool) and other.overlaps(job))
  for spot in job.patches {
    steps = nearby.filter_map(other => if other.patches.has(spot) { other.tool } else { none })
    if scrapes(job.tool) { @note_scrape(spot, steps.any(scrapes)) }
    if washes(job.tool) {
      @was_taken[(:wash, spot)] = steps.last() is some(last) and washes(last)
    }
  }
}

// A Repair counts as a scrape and then a wash.
fn scrapes(tool: Tool) -> Bool { tool is (:scrape | :repair) }
fn washes(tool: Tool) -> Bool { tool is (:wash | :repair) }
fn prepares(tool: Tool) -> Bool { scrapes(tool) or washes(tool) }

// A scrape that comes late uncovers salt that any earlier wash has missed.
fn Preparation.note_scrape(edit self, spot: Size, is_taken: Bool) {
  is_late = is_taken and @was_taken.get((:scrape, spot)) == false
  if is_late and @was_taken.has((:wash, spot)) { @was_taken[(:wash, spot)] = false }
  @was_taken[(:scrape, spot)] = is_taken
}

// Whether the player asked for both steps here, and didn't get both. One who skips a step may
// still paint.
pub fn Preparation.fell_short(self, spot: Size) -> Bool {
  is_scraped = @was_taken.get((:scrape, spot)) else return false
  is_washed = @was_taken.get((:wash, spot)) else return false
  not (is_scraped and is_washed)
}
