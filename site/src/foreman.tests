// The foreman, in the whole world. The bounds leave room for his luck, which any change will stir
// up.
import shading { vec2 }
import ./helpers/games { click, game_at, is_red, run_for, run_until, rusty_foot }
import ./world { World }

test "over an hour he neither finishes the bridge nor loses it" {
  set_time_limit(600s)
  var world = World(), rusty: List<Int> = [world.rusty_percent()]
  for minute in 1..=60 {
    crossings = world.railway.crossings
    run_for(edit world, 60.0)
    rusty.push(world.rusty_percent())
    expect world.railway.line != :closed
    expect minute > 28 or (world.railway.line == :open and world.railway.crossings > crossings)
    expect world.bridge.patches.count(patch => patch.steel == 0) < 10
  }

  // The rust gains on him for half an hour, and then he keeps pace with it.
  expect 7 <= rusty[4] <= 13
  expect 33 <= rusty[28] <= 48
  expect rusty[30..].all(percent => 25 <= percent <= 52)
  expect rusty[46..].sum() <= rusty[31..46].sum() + 15 * 4
  expect world.railway.crossings >= 75

  // He has used every tool.
  expect world.bridge.patches.count(patch => patch.is_plated) > 1000
  expect world.bridge.blocks_bolted > 100
}

test "without him the line is closed in a quarter of an hour, and the steel has holes" {
  set_time_limit(600s)
  world = game_at(900.0)
  expect world.rusty_percent() > 90 and world.railway.line == :closed
  expect world.bridge.patches.count(patch => patch.steel == 0) > 100
}

// ## The player's coats

// How many of these patches lose a red coat that's at least 80% sound, from now until then.
fn sound_coats_lost(edit world: World, patches: [Size], until: F64) -> Int {
  var lost = 0
  while world.time < until - 0.01 {
    sound = patches.filter(at => {
      patch = world.bridge.patches[at]
      is_red(patch) and patch.paint >= 8000
    })

    world.step(0.1)
    lost += sound.count(at => not is_red(world.bridge.patches[at]))
  }

  lost
}

test "he leaves the player's new coat alone, and goes on mending other steel" {
  set_time_limit(240s)
  (tools, foot) =
    each(([Tool.repair][..], rusty_foot), ([Tool.scrape, :wash, :paint][..], vec2(71, 98)))
  var world = game_at(10.0, has_foreman: true), patches = List<Size>()
  for tool in tools { patches = click(edit world, tool, foot) }
  run_until(edit world, 30.0)
  expect patches.count(at => is_red(world.bridge.patches[at])) == 69

  was = copy world.bridge.patches
  expect sound_coats_lost(edit world, patches, 150.0) == 0
  gains = List.filled_by(was.size, at => world.bridge.patches[at].paint - was[at].paint)
  expect gains.count(gain => gain > 0) > 500
}

fn is_hosing(world: World, spot: Size) -> Bool {
  world.crew.workers.any(
    worker => worker.job() is some(job)
      and not job.is_ordered
      and job.tool == :wash
      and job.patches[..worker.progress.done].has(spot)
  )
}

test "he hoses the player's new coat as he washes the steel beside it, and it stays on" {
  set_time_limit(120s)
  var world = game_at(10.0, has_foreman: true), hosed = Set<Size>()
  patches = click(edit world, :repair, rusty_foot)
  for _ in 0..200 {
    dry = patches.filter(
      at => is_red(world.bridge.patches[at]) and not world.bridge.patches[at].is_wet()
    )
    world.step(0.1)
    hosed.extend(dry.filter(at => is_hosing(world, at) and world.bridge.patches[at].is_wet()))
  }

  expect hosed.size > 0
  run_until(edit world, 60.0)
  expect patches.count(at => is_red(world.bridge.patches[at])) == 69
}
