// Turns one click, drag or press of O into a row of orders.
import shading { Vec2 }
import ./crew { Refusal }
import ./job { Job, Tool, is_well_formed, spot_near }
import ./rules/coat { Coat, Tin }
import ./rules/layout { Layout }
import ./world { World }

// Every tool shares this, so the same drag puts its jobs on the same spots, and a tool that reaches
// as far as another covers all that the other does.
const spacing = 4.0

// A stroke's paint comes from whichever batch is open that minute.
const ticks_per_batch = 600

// `at` is where the pointer has got to, and `last_job` is where the latest job was placed.
pub type Stroke { tool: Tool, coat: Coat, at: Vec2, last_job: Vec2? = none, memory: Memory }

// What a stroke has to remember for its own tool.
type Memory = for_scrape(ScrapeMemory) | for_plate(PlateMemory) | for_repair(RepairMemory) | nothing

// `click` is none for a drag or a key, and `previous` is the stroke just before this one.
pub fn Stroke.new(
  world: World,
  tool: Tool,
  tin: Tin,
  at: Vec2,
  click: Click? = none,
  previous: Stroke? = none,
) -> Stroke {
  memory: Memory = match tool {
    :scrape => :for_scrape(ScrapeMemory { click, number: number_to_share(click, previous, world) })
    :plate => :for_plate(PlateMemory {})
    :repair => :for_repair(RepairMemory {})
    :wash | :paint | :zinc => :nothing
  }

  Stroke { tool, coat: Coat { tin, batch: u8.wrap(world.ticks / ticks_per_batch) }, at, memory }
}

// Orders the jobs from here to `end`. It goes on past any that are refused, and returns why.
pub fn Stroke.drag_to(edit self, edit world: World, end: Vec2) -> List<Refusal> {
  var refusals = List<Refusal>()
  for job in @jobs_to(world.bridge.layout, end) {
    @order(edit world, job) catch refusal { refusals.push(refusal) }
  }

  refusals
}

// Returns any refusal that had to wait until the pointer lifted.
pub fn Stroke.finish(edit self) -> Refusal? {
  if edit @memory is :for_plate(memory) { memory.finish() } else { none }
}

// A quick drag jumps a long way between events, so this looks at every patch along the way.
fn Stroke.jobs_to(edit self, layout: Layout, end: Vec2) -> List<Job> {
  var jobs = List<Job>()
  steps = (end - @at).length().to_int_clamped(1, 1000)
  for step in 0..=steps {
    spot = spot_near(layout, @at.mix(end, F32(step) / F32(steps))) else continue
    place = job.place_of(layout, spot)
    if @last_job is some(last) and (@tool == :zinc or (place - last).length() < spacing) {
      continue
    }

    jobs.push(Job(@tool, layout, spot, @coat))
    @last_job = place
  }

  @at = end
  jobs
}

fn Stroke.order(edit self, edit world: World, job: Job) {
  proved require is_well_formed(job)

  match edit @memory {
    :for_scrape(memory) => memory.order(edit world, job)
    :for_plate(memory) => memory.order(edit world, job)
    :for_repair(memory) => memory.order(edit world, job)
    :nothing => world.order(job)
  }
}

// ## Scrape

// How near in time and place two clicks have to be to make one stroke.
const double_click_ms = 500.0
const double_click_pixels = 10.0

// A click or a tap, in the window's pixels and in milliseconds of real time.
pub data Click { x: F64, y: F64, ms: F64 }

fn Click.repeats(self, earlier: Click) -> Bool {
  (across, down) = (@x - earlier.x, @y - earlier.y)
  @ms - earlier.ms <= double_click_ms
    and (across * across + down * down).sqrt() <= double_click_pixels
}

// Undo knows a stroke by its `number`. It gets that when its first order is taken, or from a click
// that it repeats.
type ScrapeMemory { click: Click?, number: Size? }

// The second click of a double click finds the steel bare, so Undo has to take the two as one.
fn number_to_share(click: Click?, previous: Stroke?, world: World) -> Size? {
  :for_scrape(earlier) = (try previous).memory else return none
  if earlier.number == world.offer.undone_number { return none }
  if (try click).repeats(try earlier.click) { earlier.number } else { none }
}

// Undoing a stroke ends it, though the pointer may still be down.
fn ScrapeMemory.order(edit self, edit world: World, job: Job) {
  proved require is_well_formed(job)

  // Its number is one that no earlier stroke has had, and it keeps it.
  claim if old @number is not none or fails {
    @number == old @number
  } else {
    @number == old world.offer.stroke_number + 1 and @number == world.offer.stroke_number
  }

  if @number == world.offer.undone_number { return }
  number = @number else (world.offer.stroke_number + 1)
  world.order(Job { ..job, stroke_number: number })
  @number = number
}

// ## Plate

// `placed` counts the jobs, and `needless` those that had no worn steel to plate.
type PlateMemory { placed: Size = 0, needless: Size = 0 }

// A drag is expected to cross sound steel on its way, so that's no refusal yet.
fn PlateMemory.order(edit self, edit world: World, job: Job) {
  proved require is_well_formed(job)

  @placed += 1
  world.order(job) catch :nothing_worn { @needless += 1 }
}

// It's refused if it touched steel and none was worn. It counts afresh, so as to say that once.
fn PlateMemory.finish(edit self) -> Refusal? {
  was_needless = 0 < @needless and @needless == @placed
  (@placed, @needless) = (0, 0)
  if was_needless { Refusal.nothing_worn } else { none }
}

// ## Repair

// `taken` has the patches of the stroke's orders that were taken.
type RepairMemory { taken: Set<Size> = Set() }

// A Repair would scrape off the coat of the one before, so it leaves out the patches that any such
// has, and orders nothing if that's all of them.
fn RepairMemory.order(edit self, edit world: World, job: Job) {
  proved require is_well_formed(job)

  patches = job.patches.filter(spot => not @taken.has(spot))
  if patches.is_empty() { return }
  world.order(Job { ..job, patches })
  @taken.extend(patches)
}
