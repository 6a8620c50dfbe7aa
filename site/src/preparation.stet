// Only so many orders can wait, so part of a long drag may be refused. This remembers where, so
// that a later drag with Paint, which finds room, doesn't bury what was left there.
import ./job { Job, Tool }

// For each patch that the player has asked to have scraped or washed, whether the crew took that on
// the last time.
pub type Preparation { was_taken: Map<(Tool, Size), Bool> = Map() }

pub fn Preparation.new() -> Preparation { Preparation {} }

// `waiting` has the orders that the crew has taken. Even if this job was refused, others there may
// cover some of its patches.
pub fn Preparation.note(edit self, job: Job, waiting: [Job]) {
  if job.tool is not (:scrape | :wash) { return }
  alike = waiting.filter(other => other.tool == job.tool and other.overlaps(job))
  for spot in job.patches {
    @was_taken[(job.tool, spot)] = alike.any(other => other.patches.has(spot))
  }
}

// Whether the player asked for both steps here, and didn't get both. One who skips a step may
// still paint.
pub fn Preparation.fell_short(self, spot: Size) -> Bool {
  is_scraped = @was_taken.get((:scrape, spot)) else return false
  is_washed = @was_taken.get((:wash, spot)) else return false
  not (is_scraped and is_washed)
}
