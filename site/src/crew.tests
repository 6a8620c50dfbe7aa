import ./helpers/beams {
  crew_alone, crowd, order_row, ordered_red, rusty_beam, shabby_joints, work,
}
import ./job { Tool }
import ./rules/coat { Coat }

// For other files' tests, which can't see inside a Crew.
pub fn all_jobs(crew: Crew) -> List<Job> { crew.jobs() }
pub fn plan_for(edit crew: Crew, worker: Size, job: Job) { crew.workers[worker].take_on([job]) }

// What an order comes to, if nothing else happens meanwhile.
fn do_at_once(job: Job, edit bridge: Bridge) {
  for tool in if job.tool == :repair {
    [Tool.scrape, :plate, :wash, :paint][..]
  } else {
    [job.tool][..]
  } {
    for spot in job.patches {
      if job.tool == :repair and tool == :paint { bridge.dry(spot) }
      Job { ..job, tool, is_ordered: true }.apply(edit bridge, spot, :rig)
    }
  }
}

test "the nearest worker goes to an order, and does it only on arriving" {
  var bridge = rusty_beam(), crew = crew_alone()
  crew.order(Job(:scrape, bridge.layout, 170))
  crew.step(edit bridge, 0.05)
  expect crew.workers.map(worker => worker.has_order()) == [false, false, true, false]
  expect bridge.scrapings == 0

  work(edit crew, edit bridge, 3)
  expect bridge.scrapings == 9 * 1000
  expect [165, 166, 174, 175].map(at => bridge.patches[at].rust) == [1000, 0, 0, 1000]
  expect crew.outstanding().is_empty()
}

test "four workers at once leave what one would, doing the orders in turn" (
  orders: [(Tool, u8, Bool); 12],
  gale_seconds: u8,
) {
  var bridge = rusty_beam(), expected = rusty_beam(), crew = crew_alone()
  for (tool, place, is_red) in orders {
    // Plates share one heap of scrapings, so who gets them does depend on timing.
    if tool == :plate { continue }
    coat = Coat { tin: if is_red { :red } else { :blue } }
    job = Job(tool, bridge.layout, 100 + Int(place) / 8, coat)
    crew.order(job) catch _ { continue }
    do_at_once(job, edit expected)
  }

  work(edit crew, edit bridge, Int(gale_seconds) % 8, is_gale: true)
  work(edit crew, edit bridge, 150)
  expect bridge.patches == expected.patches
}

test "zinc runs out, comes back if its order is canceled, and is delivered up to a limit" {
  var bridge = rusty_beam(), crew = crew_alone()
  for spot in [10, 20, 30, 40] { crew.order(Job(:zinc, bridge.layout, spot)) }
  expect crew.order(Job(:zinc, bridge.layout, 50)) fails Refusal.no_zinc

  crew.step(edit bridge, 0.05)
  crew.cancel_orders()
  expect crew.zinc == 4
  work(edit crew, edit bridge, 26)
  expect crew.zinc == 5 and bridge.patches.all(patch => patch.zinc == 0)
  work(edit crew, edit bridge, 100)
  expect crew.zinc == most_zinc
}

test "only so many orders can wait" {
  var crew = crew_alone()
  job = Job(:wash, rusty_beam().layout, 0)
  for _ in 0..most_orders { crew.order(job) }
  expect crew.order(job) fails Refusal.too_many_orders
}

test "the foreman has a shabby spot done properly, and then leaves it alone" {
  var bridge = Bridge(rusty_beam().layout), crew = Crew()
  for at in 98..=102 { bridge.age(at, 9000, 70, 2_000_000) }
  work(edit crew, edit bridge, 120)
  expect bridge.patches.all(patch => patch.paint == 10_000 and patch.all_salt() == 0)
  expect bridge.patches.all(patch => patch.steel == 6_000_000)
  expect crew.jobs().is_empty()
}

// Patch 100 is shabby, and 101 is worn, with this much left of a coat that the player ordered.
fn coat_beside_a_sore(paint: Int) -> Bridge {
  var bridge = Bridge(rusty_beam().layout)
  bridge.age(100, 9000, 70, 2_000_000)
  bridge.paint(101, ordered_red)
  bridge.age(101, 10_000 - paint, 0, 700_000)
  bridge
}

test "the foreman mends the steel beside the player's coat, and that too once it's under 80% sound" {
  var bridge = coat_beside_a_sore(8000), crew = Crew()
  work(edit crew, edit bridge, 120)
  expect bridge.patches[100].is_plated and bridge.patches[100].paint == 10_000
  expect (bridge.patches[101].coat, bridge.patches[101].paint) == (ordered_red, 8000)

  // He doesn't keep coming back for the rust that's beneath it.
  for _ in 0..30 {
    work(edit crew, edit bridge, 1)
    expect crew.jobs().is_empty()
  }

  bridge.age(101, 1, 0, 0)
  work(edit crew, edit bridge, 120)
  expect bridge.patches[101].rust == 0 and bridge.patches[101].paint == 10_000
  expect not bridge.patches[101].coat.is_ordered
}

test "the foreman neither plates nor paints a coat that fails after his scraper has spared it" {
  var bridge = coat_beside_a_sore(8000), crew = Crew()
  while not crew.workers.any(worker => worker.job()?.tool == Tool.plate) {
    crew.step(edit bridge, 0.05)
  }

  crew.has_foreman = false
  bridge.age(101, 1, 0, 0)
  work(edit crew, edit bridge, 60)
  expect crew.jobs().is_empty() and bridge.patches[100].paint == 10_000
  expect (bridge.patches[101].coat, bridge.patches[101].paint) == (ordered_red, 7999)
}

test "an order comes before the foreman's work, and sending him off stops the rest" {
  var bridge = rusty_beam(), crew = Crew()
  work(edit crew, edit bridge, 1)
  expect crew.workers.all(worker => worker.job() is not none)
  crew.order(Job(:zinc, bridge.layout, 199))
  work(edit crew, edit bridge, 3)
  expect bridge.patches[199].zinc > 0

  crew.set_foreman(false)
  work(edit crew, edit bridge, 1)
  expect crew.jobs().is_empty()
}

// In the store, set aside, or bolted on.
fn all_zinc(crew: Crew, bridge: Bridge) -> Int {
  crew.zinc
    + crew.jobs().count(job => job.tool == :zinc)
    + bridge.patches.count(patch => patch.zinc > 0)
}

test "orders take their patches out of the foreman's plans at any stage, and nothing else" (
  orders: [(Tool, u8); 3],
  steps_first: u8,
) {
  // He makes a plan for each worker, and then no more.
  var bridge = shabby_joints(), crew = Crew { ..Crew(), zinc: most_zinc }
  for _ in 0..4 { crew.step(edit bridge, 0.05) }
  crew.has_foreman = false
  for _ in 0..steps_first { crew.step(edit bridge, 0.05) }

  var by_foreman = copy bridge, by_player = copy bridge, undisturbed = copy crew
  work(edit undisturbed, edit by_foreman, 30)

  var ordered = Set<Size>()
  zinc = all_zinc(crew, bridge)
  for (tool, place) in orders {
    job = Job(tool, bridge.layout, Int(place) % 64, Coat { tin: :red })
    crew.order(job)
    do_at_once(job, edit by_player)
    if tool == :zinc { by_foreman.bolt_zinc(job.patches[0]) } else { ordered.extend(job.patches) }
  }

  expect all_zinc(crew, bridge) == zinc
  work(edit crew, edit bridge, 60)
  expect crew.jobs().is_empty()
  for spot, patch in bridge.patches {
    expect patch == (if ordered.has(spot) { by_player } else { by_foreman }).patches[spot]
  }
}

type Move = order(Tool, u8) | bolt(u8) | cancel | foreman(Bool) | wait(u8)

test "whatever is ordered and canceled, every block ends up in the store or on the bridge" (
  moves: [Move; 24],
) {
  var bridge = shabby_joints(), crew = Crew { ..Crew(), zinc: most_zinc }
  var blocks = most_zinc, steps = 0
  for move in moves {
    match move {
      :order(tool, at) => crew.order(Job(tool, bridge.layout, Int(at) % 64)) catch _ { continue }
      :bolt(at) => crew.order(Job(:zinc, bridge.layout, Int(at) % 64)) catch _ { continue }
      :cancel => crew.cancel_orders()
      :foreman(is_here) => crew.set_foreman(is_here)
      :wait(count) => for _ in 0..count {
        // An eighth of a second adds up exactly, so a block is due at every 200th step.
        steps += 1
        if steps % 200 == 0 and crew.zinc < 6 { blocks += 1 }
        crew.step(edit bridge, 0.125)
      }
    }
  }

  crew.set_foreman(false)
  crew.cancel_orders()
  expect crew.zinc + bridge.blocks_bolted == blocks
}

test "however busy the crew is, a row that's scraped, washed and painted buries nothing" (
  rooms: [u8; 3],
  steps_between: [u8; 3],
  pauses: [u8; 3],
) {
  var bridge = rusty_beam(), crew = crew_alone()
  for k, tool in [Tool.scrape, :wash, :paint] {
    crowd(edit crew, bridge, Int(rooms[k]) % 32)
    order_row(edit crew, edit bridge, tool, steps_between: Int(steps_between[k]) % 8)
    work(edit crew, edit bridge, Int(pauses[k]) % 16)
  }

  while not crew.outstanding().is_empty() { work(edit crew, edit bridge, 1) }
  expect bridge.patches.all(patch => patch.coat.tin != :red or patch.all_salt() + patch.rust == 0)
}

test "paint is refused only where both steps were asked for and one was lost, until that's redone" {
  (lost, other) = each((Tool.scrape, Tool.wash), (Tool.wash, Tool.scrape))
  var bridge = rusty_beam(), crew = crew_alone()
  crew.order(Job(other, bridge.layout, 100))
  crew.order(Job(other, bridge.layout, 120))

  // The row's first order is taken, and it isn't lost by being asked for again.
  crowd(edit crew, bridge, 1)
  for _ in 0..2 { order_row(edit crew, edit bridge, lost) }
  work(edit crew, edit bridge, 60)
  expect crew.order(Job(:paint, bridge.layout, 100)) succeeds
  expect crew.order(Job(:paint, bridge.layout, 120)) fails Refusal.unprepared
  expect crew.order(Job(:paint, bridge.layout, 140)) succeeds

  crew.order(Job(lost, bridge.layout, 120))
  if lost == :scrape {
    expect crew.order(Job(:paint, bridge.layout, 120)) fails Refusal.unprepared
    crew.order(Job(:wash, bridge.layout, 120))
  }

  expect crew.order(Job(:paint, bridge.layout, 120)) succeeds
}

// Whether any of the player's paint has salt or rust beneath it, once all the orders are done.
fn buries_any(edit crew: Crew, edit bridge: Bridge) -> Bool {
  while not crew.outstanding().is_empty() { work(edit crew, edit bridge, 1) }
  bridge.patches.any(patch => patch.coat.tin == :red and patch.all_salt() + patch.rust > 0)
}

test "a wash doesn't count if it goes before the scrape that was refused and is ordered again" {
  is_wash_repeated = each(true, false)
  var bridge = rusty_beam(), crew = crew_alone()
  crowd(edit crew, bridge, 0)
  order_row(edit crew, edit bridge, :scrape)
  work(edit crew, edit bridge, 8)

  // There's room for the wash and the second scrape, but not for a second wash.
  crowd(edit crew, bridge, 50)
  order_row(edit crew, edit bridge, :wash)
  order_row(edit crew, edit bridge, :scrape)
  if is_wash_repeated { order_row(edit crew, edit bridge, :wash) }
  work(edit crew, edit bridge, 8)
  order_row(edit crew, edit bridge, :paint)
  expect not buries_any(edit crew, edit bridge)
}

// `room` is in the crew's list, and `pause` comes afterward.
data Drag { room: u8, steps_between: u8, pause: u8 }

fn make_drag(edit crew: Crew, edit bridge: Bridge, tool: Tool, drag: Drag) {
  crowd(edit crew, bridge, Int(drag.room) % 64)
  order_row(edit crew, edit bridge, tool, steps_between: Int(drag.steps_between) % 4)
  work(edit crew, edit bridge, Int(drag.pause) % 8)
}

test "whichever steps are repeated after a scrape and a wash, paint buries nothing" (
  scrape: Drag,
  wash: Drag,
  repeats: [(Bool, Drag); 3],
) {
  var bridge = rusty_beam(), crew = crew_alone()
  make_drag(edit crew, edit bridge, :scrape, scrape)
  make_drag(edit crew, edit bridge, :wash, wash)
  for (is_wash, drag) in repeats {
    make_drag(edit crew, edit bridge, if is_wash { :wash } else { :scrape }, drag)
  }

  work(edit crew, edit bridge, 16)
  order_row(edit crew, edit bridge, :paint)
  expect not buries_any(edit crew, edit bridge)
}

fn is_on_an_order(crew: Crew, job: Job) -> Bool {
  crew.outstanding().any(order => order.patches.any(spot => job.patches.has(spot)))
}

test "the foreman plans nothing on an order's patches until that's finished" (
  orders: [(Tool, u8, u8); 6],
) {
  var bridge = shabby_joints(), crew = Crew()
  for (tool, place, steps) in orders {
    if tool == :zinc { continue }
    crew.order(Job(tool, bridge.layout, Int(place) % 64))
    for _ in 0..steps % 32 {
      crew.step(edit bridge, 0.05)
      expect crew.jobs().all(job => job.is_ordered or not is_on_an_order(crew, job))
    }
  }
}
