// Turns one press and drag of the pointer into a row of jobs.
import shading { Vec2 }
import ./job { Job, Tool, is_well_formed, spot_near }
import ./rules/coat { Coat }
import ./rules/layout { Layout }
import ./world { World }

// Every tool shares this, so the same drag puts its jobs on the same spots, and a tool that reaches
// as far as another covers all that the other does.
const spacing = 4.0

// How near in time and place two clicks have to be to make one stroke.
const double_click_ms = 500.0
const double_click_pixels = 10.0

// A click or a tap, in the window's pixels and in milliseconds of real time.
pub data Click { x: F64, y: F64, ms: F64 }

fn Click.repeats(self, earlier: Click) -> Bool {
  (across, down) = (@x - earlier.x, @y - earlier.y)
  @ms - earlier.ms <= double_click_ms
    and (across * across + down * down).sqrt() <= double_click_pixels
}

// `last_job` is where the latest job was placed. `placed` counts the jobs, and `needless` those
// that had no worn steel to plate. `repaired` has the patches of its Repairs that were taken. A
// stroke with Scrape gets its `number` when its first order is taken, or from a click that it
// repeats. `click` is none for a drag or a key.
pub type Stroke {
  tool: Tool,
  coat: Coat,
  at: Vec2,
  click: Click?,
  last_job: Vec2? = none,
  placed: Size = 0,
  needless: Size = 0,
  repaired: Set<Size> = Set(),
  number: Size? = none,
}

pub fn Stroke.new(tool: Tool, coat: Coat, at: Vec2, click: Click? = none) -> Stroke {
  Stroke { tool, coat, at, click }
}

// The second click of a double click finds the steel bare, so Undo has to take the two as one.
pub fn Stroke.follow(edit self, previous: Stroke, world: World) {
  if @tool != :scrape or previous.number == world.offer.undone { return }
  if @click is some(click) and previous.click is some(earlier) and click.repeats(earlier) {
    @number = previous.number
  }
}

// A quick drag jumps a long way between events, so this looks at every patch along the way.
pub fn Stroke.move_to(edit self, layout: Layout, end: Vec2) -> List<Job> {
  var jobs = List<Job>()
  steps = (end - @at).length().to_int_clamped(1, 1000)
  for step in 0..=steps {
    spot = spot_near(layout, @at.mix(end, F32(step) / F32(steps))) else continue
    place = job.place_of(layout, spot)
    if @last_job is some(last) and (@tool == :zinc or (place - last).length() < spacing) {
      continue
    }

    jobs.push(Job(@tool, layout, spot, @coat))
    @last_job = place
  }

  @at = end
  @placed += jobs.size
  jobs
}

// Orders one of its jobs. A Repair would scrape off the coat of the one before, so it leaves out
// the patches that any such has, and orders nothing if that's all of them.
pub fn Stroke.order(edit self, edit world: World, job: Job) {
  proved require is_well_formed(job)

  if job.tool == :scrape { return @order_scrape(edit world, job) }
  if job.tool != :repair { return world.order(job) }
  patches = job.patches.filter(spot => not @repaired.has(spot))
  if patches.is_empty() { return }
  world.order(Job { ..job, patches })
  @repaired.extend(patches)
}

// Undoing a stroke ends it, though the pointer may still be down.
fn Stroke.order_scrape(edit self, edit world: World, job: Job) {
  proved require job.tool == :scrape

  // Its number is one that no earlier stroke has had, and it keeps it.
  claim if old @number is not none or fails {
    @number == old @number
  } else {
    @number == old world.offer.stroke + 1 and @number == world.offer.stroke
  }

  if @number == world.offer.undone { return }
  number = @number else (world.offer.stroke + 1)
  world.order(Job { ..job, stroke: number })
  @number = number
}

pub fn Stroke.note_needless(edit self) { @needless += 1 }

// Returns whether it touched steel and all its jobs were needless, and begins counting afresh.
pub fn Stroke.finish(edit self) -> Bool {
  was_needless = 0 < @needless and @needless == @placed
  (@placed, @needless) = (0, 0)
  was_needless
}
