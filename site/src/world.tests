import shading { Vec2, vec2 }
import ./helpers/games { click, drag, game_at, is_red, run_for, rusty_foot }
import ./job { Tool, spot_near }
import ./report { Report }
import ./rules/layout { Layout, Site }
import ./rules/ledger { Ledger }
import ./worker { Worker }

test "the bridge begins as a patchwork with some rust, which spreads if it's left" {
  set_time_limit(120s)
  var world = game_at(0.0)
  expect Set.of(world.bridge.patches.map(patch => patch.coat.tin)).size == 4
  at_first = world.rusty_percent()
  expect 5 <= at_first <= 15

  run_for(edit world, 120.0)
  expect at_first + 2 <= world.rusty_percent() <= 30
}

test "the foreman holds the rust back for a while" {
  set_time_limit(120s)
  var world = World()
  at_first = world.rusty_percent()
  run_for(edit world, 120.0)
  expect 0 < world.rusty_percent() < at_first
}

test "a block of zinc saves a very rusty joint for a minute, and is visibly eaten" {
  set_time_limit(120s)
  var guarded = game_at(0.0), unguarded = game_at(0.0)
  spot = try guarded.bridge.layout.find(97, 97)
  guarded.bridge.bolt_zinc(spot)
  steel = guarded.bridge.patches[spot].steel
  run_for(edit guarded, 60.0)
  run_for(edit unguarded, 60.0)
  expect guarded.bridge.patches[spot].steel == steel > unguarded.bridge.patches[spot].steel
  expect 0 < guarded.bridge.patches[spot].zinc < 30_000_000
}

// Whether the patch reads Signal red, and at least 90% sound.
fn is_sound_red(world: World, spot: Size) -> Bool {
  world.bridge.patches[spot].coat.tin == :red and world.bridge.patches[spot].paint >= 9000
}

test "a repair lasts, on a spot that the foreman had also picked" {
  set_time_limit(120s)
  (x, y) = each((106, 92), (48, 84))
  var world = World()
  spot = try world.bridge.layout.find(x, y)
  for tool in [Tool.scrape, :wash, :paint] {
    run_for(edit world, 1.0)
    _ = click(edit world, tool, vec2(F32(x), F32(y)))
  }

  while not is_sound_red(world, spot) and world.time < 10.0 { world.step(0.1) }
  for _ in 0..=200 {
    expect is_sound_red(world, spot)
    world.step(0.1)
  }
}

fn is_waiting_to_paint(worker: Worker) -> Bool {
  worker.job()?.tool == Tool.paint and not worker.is_working()
}

test "paint lasts where a worker was about to paint, and the other three carry on" {
  set_time_limit(120s)
  var world = World(), left_alone = World()
  while not world.crew.workers.any(is_waiting_to_paint) {
    world.step(0.1)
    left_alone.step(0.1)
  }

  painter = try world.crew.workers.find_where(is_waiting_to_paint)
  at = world.crew.workers[painter].plan[0].at
  spot = try spot_near(world.bridge.layout, at)
  _ = click(edit world, :paint, at)
  run_for(edit world, 1.0)
  run_for(edit left_alone, 1.0)
  for number, worker in world.crew.workers {
    expect number == painter or worker == left_alone.crew.workers[number]
  }

  for _ in 0..=100 {
    expect is_sound_red(world, spot)
    world.step(0.1)
  }
}

test "the end of a drag is washed before it's painted" {
  set_time_limit(120s)
  (from, to) = each((vec2(97, 89), vec2(97, 93)), (vec2(97, 70), vec2(97, 94)))
  var world = game_at(0.0)
  for tool in [Tool.scrape, :wash, :paint] {
    _ = drag(edit world, tool, [from, to])
    run_for(edit world, 1.5)
  }

  while not world.crew.outstanding().is_empty() { world.step(0.1) }
  patch = world.bridge.patches[try world.bridge.layout.find(97, 96)]
  expect is_red(patch)
  expect patch.buried_salt < 1000
}

test "a drag that's too long for the crew to remember is painted only as far as it was washed" {
  set_time_limit(120s)
  var world = game_at(0.0)
  path = [vec2(25, 72), vec2(295, 72), vec2(249, 98), vec2(247, 15)]
  _ = drag(edit world, :scrape, path)
  _ = drag(edit world, :wash, path)
  run_for(edit world, 60.0)
  _ = drag(edit world, :paint, path)
  run_for(edit world, 40.0)
  expect is_sound_red(world, try world.bridge.layout.find(100, 72))
  expect world.bridge.patches[try world.bridge.layout.find(247, 15)].paint == 0
}

test "a double click with Zinc loses neither block" {
  var world = game_at(0.0)
  spot = try world.bridge.layout.find(248, 25)
  for _ in 0..2 { _ = click(edit world, :zinc, vec2(248, 25)) }
  run_for(edit world, 5.0)
  expect (world.crew.zinc, world.bridge.patches[spot].zinc) == (2, 90_000_000)
}

test "a hose gets all the salt off steel that was scraped a while ago and is still bright" {
  set_time_limit(120s)
  var world = game_at(0.0)
  scraped = click(edit world, :scrape, vec2(97, 90))
  run_for(edit world, 12.0)
  bright = scraped.filter(at => world.bridge.patches[at].is_bright())
  expect bright.size > 30

  _ = click(edit world, :wash, vec2(97, 90))
  run_for(edit world, 1.0)
  expect bright.map(at => world.bridge.patches[at].all_salt()).max() == 0
}

// Any change to the steel, however small, is all but sure to change this.
fn fingerprint(world: World) -> Int {
  var sum = world.bridge.scrapings + world.bridge.salt_rinsed
  for patch in world.bridge.patches {
    metal = [patch.steel, patch.rust, patch.stain, patch.zinc, patch.paint, Int(patch.coat.tin)]
    for part in metal[..] + [patch.salt, patch.buried_salt, patch.water, patch.damp] {
      sum = (sum * 31 + part) % 1_000_000_007
    }
  }

  sum
}

// Four and a half minutes, through a gale, rain and fog, with four drags of each of these tools.
fn fingerprint_after(tools: [Tool], has_foreman: Bool) -> Int {
  var world = game_at(0.0, has_foreman: has_foreman)
  for y in [72, 98, 37, 15] {
    run_for(edit world, 61.0)
    for tool in tools {
      _ = drag(edit world, tool, [vec2(71, F32(y)), vec2(130, F32(y))])
    }
  }

  run_for(edit world, 30.0)
  fingerprint(world)
}

// The figures are from the game as it was before the foreman spared the player's coats. Changing a
// rate will move them.
test "a game with no Repair or Undo, and no Paint for the foreman to spare, plays as it always has" {
  set_time_limit(240s)
  expect fingerprint_after([], true) == 345_813_838
  expect fingerprint_after([:scrape, :plate, :wash, :zinc], true) == 865_941_802
  expect fingerprint_after([:scrape, :plate, :wash, :paint, :zinc], false) == 33_979_486
}

test "five minutes with the foreman, a Repair, some Paint and an Undo leave just these books" {
  set_time_limit(120s)
  var world = game_at(10.0, has_foreman: true)
  _ = click(edit world, :repair, rusty_foot)
  run_for(edit world, 20.0)
  _ = drag(edit world, :paint, [vec2(100, 72), vec2(130, 72)])
  run_for(edit world, 40.0)
  _ = drag(edit world, :scrape, [vec2(247, 24), vec2(247, 40)])
  run_for(edit world, 5.0)
  expect world.can_undo() and world.undo() == 0
  run_for(edit world, 225.0)

  report = Report(world, none)
  expect report.ledger == Ledger { steel: 53_464, rust: 334, scrapings: 940 }
  expect (world.bridge.scrapings, report.buried_salt_grams) == (939_732_416, 3336)
  expect world.bridge.patches.count(is_red) == 212
}

// ## The foreman and the player's coats

// A short beam that's worn and rusty all over, so that he always wants every tool beside any order.
fn shabby_beam() -> World {
  var bridge = Bridge(Layout(List.filled_by(24, k => Site { x: 100 + k, y: 60 })))
  for at in 0..24 { bridge.age(at, 9000, 70, 2_000_000) }
  World { bridge }
}

fn on_the_beam(at: u8) -> Vec2 { vec2(100 + F32(at % 24), 60) }

// A `slip` is a scrape that's undone after a wait.
type Move = order(Tool, u8) | paint(u8) | slip(u8, u8) | cancel | wait(u8)

// Lets time pass, and returns the patches that lose a sound red coat with no order on them.
fn coats_lost(edit world: World, steps: Int) -> List<Size> {
  var lost = List<Size>()
  for _ in 0..steps {
    (was, orders) = (copy world.bridge.patches, world.crew.outstanding())
    world.step(0.1)
    for at, now in world.bridge.patches {
      is_kept = now.coat == was[at].coat and 0 < now.paint <= was[at].paint
      is_sound = was[at].coat.tin == :red and was[at].paint >= 8000
      if is_sound and not is_kept and not orders.any(job => job.patches.has(at)) { lost.push(at) }
    }
  }

  lost
}

test "whatever is ordered, canceled and undone, the foreman spares the player's sound coats" (
  moves: [Move; 12],
) {
  var world = shabby_beam()
  for move in moves[..] + [:wait(255)] {
    match move {
      :order(tool, at) => _ = click(edit world, tool, on_the_beam(at)) catch _ { continue }
      :paint(at) => _ = click(edit world, :paint, on_the_beam(at))
      :slip(at, steps) => {
        _ = click(edit world, :scrape, on_the_beam(at))
        expect coats_lost(edit world, Int(steps) % 200).is_empty()
        _ = world.undo()
      }
      :cancel => world.cancel_orders()
      :wait(steps) => expect coats_lost(edit world, Int(steps)).is_empty()
    }
  }
}

test "he spares a coat that Undo puts back after he has planned to work there" {
  var world = shabby_beam()
  world.set_foreman(false)
  for at in [u8(4), 12, 20] { _ = click(edit world, :paint, on_the_beam(at)) }
  run_for(edit world, 3.0)
  _ = click(edit world, :scrape, on_the_beam(12))
  run_for(edit world, 3.0)
  world.set_foreman(true)
  world.step(0.1)
  expect world.crew.workers.any(
    worker => worker.job() is some(job) and job.patches.any(at => 8 <= at <= 16)
  )

  expect world.undo() == 0 and coats_lost(edit world, 200).is_empty()
}
