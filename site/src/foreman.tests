// What the foreman gets done, and how he gives way to orders. spared_coats.tests has what he leaves
// alone.
import shading { vec2 }
import test_tabs { css, wait }
import ./crew { Crew, all_jobs, do_at_once, stop_planning, well_stocked_crew }
import ./helpers/beams { rusty_beam, shabby_joints, work }
import ./helpers/games { click, game_at, is_sound_red, run_for }
import ./helpers/page { click_at, open_page }
import ./job { spot_near }
import ./rules/coat { Coat }
import ./worker { Worker }
import ./world { World }

// ## Left to himself
// The bounds leave room for his luck, which any change will stir up.

test "over an hour he neither finishes the bridge nor loses it" {
  set_time_limit(600s)
  var world = World(), rusty: List<Int> = [world.rusty_percent()]
  for minute in 1..=60 {
    crossings = world.railway.crossings
    run_for(edit world, 60.0)
    rusty.push(world.rusty_percent())
    expect world.railway.line != :closed
    expect minute > 28 or (world.railway.line == :open and world.railway.crossings > crossings)
    expect world.bridge.patches.count(patch => patch.steel == 0) < 10
  }

  // The rust gains on him for half an hour, and then he keeps pace with it.
  expect 7 <= rusty[4] <= 13
  expect 33 <= rusty[28] <= 48
  expect rusty[30..].all(percent => 25 <= percent <= 52)
  expect rusty[46..].sum() <= rusty[31..46].sum() + 15 * 4
  expect world.railway.crossings >= 75

  // He has used every tool.
  expect world.bridge.patches.count(patch => patch.is_plated) > 1000
  expect world.bridge.blocks_bolted > 100
}

test "without him the line is closed in a quarter of an hour, and the steel has holes" {
  set_time_limit(600s)
  world = game_at(900.0)
  expect world.rusty_percent() > 90 and world.railway.line == :closed
  expect world.bridge.patches.count(patch => patch.steel == 0) > 100
}

test "the foreman holds the rust back for a while" {
  set_time_limit(120s)
  var world = World()
  at_first = world.rusty_percent()
  run_for(edit world, 120.0)
  expect 0 < world.rusty_percent() < at_first
}

test "the foreman has a shabby spot done properly, and then leaves it alone" {
  var bridge = Bridge(rusty_beam().layout), crew = Crew()
  for at in 98..=102 { bridge.age(at, 9000, 70, 2_000_000) }
  work(edit crew, edit bridge, 120)
  expect bridge.patches.all(patch => patch.paint == 10_000 and patch.all_salt() == 0)
  expect bridge.patches.all(patch => patch.steel == 6_000_000)
  expect all_jobs(crew).is_empty()
}

// ## The player's orders come first

test "an order comes before the foreman's work, and sending him off stops the rest" {
  var bridge = rusty_beam(), crew = Crew()
  work(edit crew, edit bridge, 1)
  expect crew.workers.all(worker => worker.job() is not none)
  crew.order(Job(:zinc, bridge.layout, 199))
  work(edit crew, edit bridge, 3)
  expect bridge.patches[199].zinc > 0

  crew.set_foreman(false)
  work(edit crew, edit bridge, 1)
  expect all_jobs(crew).is_empty()
}

// In the store, set aside, or bolted on.
fn all_zinc(crew: Crew, bridge: Bridge) -> Int {
  crew.zinc
    + all_jobs(crew).count(job => job.tool == :zinc)
    + bridge.patches.count(patch => patch.zinc > 0)
}

test "orders take their patches out of the foreman's plans at any stage, and nothing else" (
  orders: [(Tool, u8); 3],
  steps_first: u8,
) {
  // He makes a plan for each worker, and then no more.
  var bridge = shabby_joints(), crew = well_stocked_crew()
  for _ in 0..4 { crew.step(edit bridge, 0.05) }
  stop_planning(edit crew)
  for _ in 0..steps_first { crew.step(edit bridge, 0.05) }

  var by_foreman = copy bridge, by_player = copy bridge, undisturbed = copy crew
  work(edit undisturbed, edit by_foreman, 30)

  var ordered = Set<Size>()
  zinc = all_zinc(crew, bridge)
  for (tool, place) in orders {
    job = Job(tool, bridge.layout, Int(place) % 64, Coat { tin: :red })
    crew.order(job)
    do_at_once(job, edit by_player)
    if tool == :zinc { by_foreman.bolt_zinc(job.patches[0]) } else { ordered.extend(job.patches) }
  }

  expect all_zinc(crew, bridge) == zinc
  work(edit crew, edit bridge, 60)
  expect all_jobs(crew).is_empty()
  for spot, patch in bridge.patches {
    expect patch == (if ordered.has(spot) { by_player } else { by_foreman }).patches[spot]
  }
}

fn is_on_an_order(crew: Crew, job: Job) -> Bool {
  crew.outstanding().any(order => order.patches.any(spot => job.patches.has(spot)))
}

test "the foreman plans nothing on an order's patches until that's finished" (
  orders: [(Tool, u8, u8); 6],
) {
  var bridge = shabby_joints(), crew = Crew()
  for (tool, place, steps) in orders {
    if tool == :zinc { continue }
    crew.order(Job(tool, bridge.layout, Int(place) % 64))
    for _ in 0..steps % 32 {
      crew.step(edit bridge, 0.05)
      expect all_jobs(crew).all(job => job.is_ordered or not is_on_an_order(crew, job))
    }
  }
}

test "a sore stays mended, on a spot that the foreman had also picked" {
  set_time_limit(120s)
  (x, y) = each((106, 92), (48, 84))
  var world = World()
  spot = try world.bridge.layout.find(x, y)
  for tool in [Tool.scrape, :wash, :paint] {
    run_for(edit world, 1.0)
    _ = click(edit world, tool, vec2(F32(x), F32(y)))
  }

  while not is_sound_red(world, spot) and world.time < 10.0 { world.step(0.1) }
  for _ in 0..=200 {
    expect is_sound_red(world, spot)
    world.step(0.1)
  }
}

fn is_waiting_to_paint(worker: Worker) -> Bool {
  worker.job()?.tool == Tool.paint and not worker.is_working()
}

test "paint lasts where a worker was about to paint, and the other three carry on" {
  set_time_limit(120s)
  var world = World(), left_alone = World()
  while not world.crew.workers.any(is_waiting_to_paint) {
    world.step(0.1)
    left_alone.step(0.1)
  }

  painter = try world.crew.workers.find_where(is_waiting_to_paint)
  at = world.crew.workers[painter].plan[0].at
  spot = try spot_near(world.bridge.layout, at)
  _ = click(edit world, :paint, at)
  run_for(edit world, 1.0)
  run_for(edit left_alone, 1.0)
  for number, worker in world.crew.workers {
    expect number == painter or worker == left_alone.crew.workers[number]
  }

  for _ in 0..=100 {
    expect is_sound_red(world, spot)
    world.step(0.1)
  }
}

test "the foreman leaves a mended sore alone, though he had picked the same spot" with test_tabs {
  set_time_limit(720s)
  tab = open_page()
  for tool in ["Scrape", "Wash", "Paint"] {
    wait(1s)
    tab.click(tool)
    click_at(tab, 106.0, 92.0)
  }

  for _ in 0..=20 {
    wait(1s)
    expect tab.texts(css(".inspector dd"))[0] == "Signal red, 99% sound"
  }
}
