// The foreman spares a coat that the player ordered, while it's at least 80% sound.
import shading { Vec2, vec2 }
import ./crew { Crew, all_jobs, stop_planning }
import ./helpers/beams { ordered_red, rusty_beam, work }
import ./helpers/games { click, game_at, is_red, run_for, run_until, rusty_foot }
import ./job { Tool }
import ./rules/bridge { Bridge }
import ./rules/layout { Layout, Site }
import ./world { World, world_with }

// ## The crew alone

// Patch 100 is shabby, and 101 is worn, with this much left of a coat that the player ordered.
fn coat_beside_a_sore(paint: Int) -> Bridge {
  var bridge = Bridge(rusty_beam().layout)
  bridge.age(100, 9000, 70, 2_000_000)
  bridge.paint(101, ordered_red)
  bridge.age(101, 10_000 - paint, 0, 700_000)
  bridge
}

test "the foreman mends the steel beside the player's coat, and that too once it's under 80% sound" {
  var bridge = coat_beside_a_sore(8000), crew = Crew()
  work(edit crew, edit bridge, 120)
  expect bridge.patches[100].is_plated and bridge.patches[100].paint == 10_000
  expect (bridge.patches[101].coat, bridge.patches[101].paint) == (ordered_red, 8000)

  // He doesn't keep coming back for the rust that's beneath it.
  for _ in 0..30 {
    work(edit crew, edit bridge, 1)
    expect all_jobs(crew).is_empty()
  }

  bridge.age(101, 1, 0, 0)
  work(edit crew, edit bridge, 120)
  expect bridge.patches[101].rust == 0 and bridge.patches[101].paint == 10_000
  expect not bridge.patches[101].coat.is_ordered
}

test "the foreman neither plates nor paints a coat that fails after his scraper has spared it" {
  var bridge = coat_beside_a_sore(8000), crew = Crew()
  while not crew.workers.any(worker => worker.job()?.tool == Tool.plate) {
    crew.step(edit bridge, 0.05)
  }

  stop_planning(edit crew)
  bridge.age(101, 1, 0, 0)
  work(edit crew, edit bridge, 60)
  expect all_jobs(crew).is_empty() and bridge.patches[100].paint == 10_000
  expect (bridge.patches[101].coat, bridge.patches[101].paint) == (ordered_red, 7999)
}

// ## On the bridge

// Lets time pass, and returns the patches that lose a sound red coat with no order on them.
fn coats_lost(edit world: World, steps: Int) -> List<Size> {
  var lost = List<Size>()
  for _ in 0..steps {
    (was, orders) = (copy world.bridge.patches, world.crew.outstanding())
    world.step(0.1)
    for at, now in world.bridge.patches {
      is_kept = now.coat == was[at].coat and 0 < now.paint <= was[at].paint
      is_sound = was[at].coat.tin == :red and was[at].paint >= 8000
      if is_sound and not is_kept and not orders.any(job => job.patches.has(at)) { lost.push(at) }
    }
  }

  lost
}

test "he leaves the player's new coat alone, and goes on mending other steel" {
  set_time_limit(240s)
  (tools, foot) =
    each(([Tool.repair][..], rusty_foot), ([Tool.scrape, :wash, :paint][..], vec2(71, 98)))
  var world = game_at(10.0, has_foreman: true), patches = List<Size>()
  for tool in tools { patches = click(edit world, tool, foot) }
  run_until(edit world, 30.0)
  expect patches.count(at => is_red(world.bridge.patches[at])) == 69

  was = copy world.bridge.patches
  expect world.crew.outstanding().is_empty() and coats_lost(edit world, 1200).is_empty()
  gains = List.filled_by(was.size, at => world.bridge.patches[at].paint - was[at].paint)
  expect gains.count(gain => gain > 0) > 500
}

fn is_hosing(world: World, spot: Size) -> Bool {
  world.crew.workers.any(
    worker => worker.job() is some(job)
      and not job.is_ordered
      and job.tool == :wash
      and job.patches[..worker.progress.done].has(spot)
  )
}

test "he hoses the player's new coat as he washes the steel beside it, and it stays on" {
  set_time_limit(120s)
  var world = game_at(10.0, has_foreman: true), hosed = Set<Size>()
  patches = click(edit world, :repair, rusty_foot)
  for _ in 0..200 {
    dry = patches.filter(
      at => is_red(world.bridge.patches[at]) and not world.bridge.patches[at].is_wet()
    )
    world.step(0.1)
    hosed.extend(dry.filter(at => is_hosing(world, at) and world.bridge.patches[at].is_wet()))
  }

  expect hosed.size > 0
  run_until(edit world, 60.0)
  expect patches.count(at => is_red(world.bridge.patches[at])) == 69
}

// ## On a short beam, whatever the player does

// A short beam that's worn and rusty all over, so that he always wants every tool beside any order.
fn shabby_beam() -> World {
  var bridge = Bridge(Layout(List.filled_by(24, k => Site { x: 100 + k, y: 60 })))
  for at in 0..24 { bridge.age(at, 9000, 70, 2_000_000) }
  world_with(bridge)
}

fn on_the_beam(at: u8) -> Vec2 { vec2(100 + F32(at % 24), 60) }

// A `slip` is a scrape that's undone after a wait.
type Move = order(Tool, u8) | paint(u8) | slip(u8, u8) | cancel | wait(u8)

test "whatever is ordered, canceled and undone, the foreman spares the player's sound coats" (
  moves: [Move; 12],
) {
  var world = shabby_beam()
  for move in moves[..] + [:wait(255)] {
    match move {
      :order(tool, at) => _ = click(edit world, tool, on_the_beam(at)) catch _ { continue }
      :paint(at) => _ = click(edit world, :paint, on_the_beam(at))
      :slip(at, steps) => {
        _ = click(edit world, :scrape, on_the_beam(at))
        expect coats_lost(edit world, Int(steps) % 200).is_empty()
        _ = world.undo()
      }
      :cancel => world.cancel_orders()
      :wait(steps) => expect coats_lost(edit world, Int(steps)).is_empty()
    }
  }
}

test "he spares a coat that Undo puts back after he has planned to work there" {
  var world = shabby_beam()
  world.set_foreman(false)
  for at in [u8(4), 12, 20] { _ = click(edit world, :paint, on_the_beam(at)) }
  run_for(edit world, 3.0)
  _ = click(edit world, :scrape, on_the_beam(12))
  run_for(edit world, 3.0)
  world.set_foreman(true)
  world.step(0.1)
  expect world.crew.workers.any(
    worker => worker.job() is some(job) and job.patches.any(at => 8 <= at <= 16)
  )

  expect world.undo() == 0 and coats_lost(edit world, 200).is_empty()
}
