import ./helpers/beams { crew_alone, rusty_beam, shabby_joints, work }
import ./job { Tool }
import ./rules/coat { Coat }

// ## Helpers that see inside a Crew, for other files' tests too

pub fn all_jobs(crew: Crew) -> List<Job> { crew.jobs() }

pub fn plan_for(edit crew: Crew, worker: Size, job: Job) { crew.workers[worker].take_on([job]) }

pub fn well_stocked_crew() -> Crew { Crew { ..Crew(), zinc: most_zinc } }

// Unlike sending the foreman off, this leaves the plans that he has made.
pub fn stop_planning(edit crew: Crew) { crew.has_foreman = false }

// What an order comes to, if nothing else happens meanwhile.
pub fn do_at_once(job: Job, edit bridge: Bridge) {
  for tool in if job.tool == :repair {
    [Tool.scrape, :plate, :wash, :paint][..]
  } else {
    [job.tool][..]
  } {
    for spot in job.patches {
      if job.tool == :repair and tool == :paint { bridge.dry(spot) }
      Job { ..job, tool, is_ordered: true }.apply(edit bridge, spot, :rig)
    }
  }
}

// ## Orders and zinc

test "the nearest worker goes to an order, and does it only on arriving" {
  var bridge = rusty_beam(), crew = crew_alone()
  crew.order(Job(:scrape, bridge.layout, 170))
  crew.step(edit bridge, 0.05)
  expect crew.workers.map(worker => worker.has_order()) == [false, false, true, false]
  expect bridge.scrapings == 0

  work(edit crew, edit bridge, 3)
  expect bridge.scrapings == 9 * 1000
  expect [165, 166, 174, 175].map(at => bridge.patches[at].rust) == [1000, 0, 0, 1000]
  expect crew.outstanding().is_empty()
}

test "four workers at once leave what one would, doing the orders in turn" (
  orders: [(Tool, u8, Bool); 12],
  gale_seconds: u8,
) {
  var bridge = rusty_beam(), expected = rusty_beam(), crew = crew_alone()
  for (tool, place, is_red) in orders {
    // Plates share one heap of scrapings, so who gets them does depend on timing.
    if tool == :plate { continue }
    coat = Coat { tin: if is_red { :red } else { :blue } }
    job = Job(tool, bridge.layout, 100 + Int(place) / 8, coat)
    crew.order(job) catch _ { continue }
    do_at_once(job, edit expected)
  }

  work(edit crew, edit bridge, Int(gale_seconds) % 8, is_gale: true)
  work(edit crew, edit bridge, 150)
  expect bridge.patches == expected.patches
}

test "zinc runs out, comes back if its order is canceled, and is delivered up to a limit" {
  var bridge = rusty_beam(), crew = crew_alone()
  for spot in [10, 20, 30, 40] { crew.order(Job(:zinc, bridge.layout, spot)) }
  expect crew.order(Job(:zinc, bridge.layout, 50)) fails Refusal.no_zinc

  crew.step(edit bridge, 0.05)
  crew.cancel_orders()
  expect crew.zinc == 4
  work(edit crew, edit bridge, 26)
  expect crew.zinc == 5 and bridge.patches.all(patch => patch.zinc == 0)
  work(edit crew, edit bridge, 100)
  expect crew.zinc == most_zinc
}

test "only so many orders can wait" {
  var crew = crew_alone()
  job = Job(:wash, rusty_beam().layout, 0)
  for _ in 0..most_orders { crew.order(job) }
  expect crew.order(job) fails Refusal.too_many_orders
}

type Move = order(Tool, u8) | bolt(u8) | cancel | foreman(Bool) | wait(u8)

test "whatever is ordered and canceled, every block ends up in the store or on the bridge" (
  moves: [Move; 24],
) {
  var bridge = shabby_joints(), crew = well_stocked_crew()
  var blocks = most_zinc, steps = 0
  for move in moves {
    match move {
      :order(tool, at) => crew.order(Job(tool, bridge.layout, Int(at) % 64)) catch _ { continue }
      :bolt(at) => crew.order(Job(:zinc, bridge.layout, Int(at) % 64)) catch _ { continue }
      :cancel => crew.cancel_orders()
      :foreman(is_here) => crew.set_foreman(is_here)
      :wait(count) => for _ in 0..count {
        // An eighth of a second adds up exactly, so a block is due at every 200th step.
        steps += 1
        if steps % 200 == 0 and crew.zinc < 6 { blocks += 1 }
        crew.step(edit bridge, 0.125)
      }
    }
  }

  crew.set_foreman(false)
  crew.cancel_orders()
  expect crew.zinc + bridge.blocks_bolted == blocks
}
