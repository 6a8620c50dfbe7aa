// Long games with no orders. The bounds leave room for his luck, which any change will stir up.
import ./world { World }

fn run_minute(edit world: World) {
  for _ in 0..600 { world.step(0.1) }
}

test "over an hour he neither finishes the bridge nor loses it" {
  set_time_limit(600s)
  var world = World(), rusty: List<Int> = [world.rusty_percent()]
  for minute in 1..=60 {
    crossings = world.railway.crossings
    run_minute(edit world)
    rusty.push(world.rusty_percent())
    expect world.railway.line != :closed
    expect minute > 28 or (world.railway.line == :open and world.railway.crossings > crossings)
    expect world.bridge.patches.count(patch => patch.steel == 0) < 10
  }

  // The rust gains on him for half an hour, and then he keeps pace with it.
  expect 7 <= rusty[4] <= 13
  expect 33 <= rusty[28] <= 48
  expect rusty[30..].all(percent => 25 <= percent <= 52)
  expect rusty[46..].sum() <= rusty[31..46].sum() + 15 * 4
  expect world.railway.crossings >= 75

  // He has used every tool.
  expect world.bridge.patches.count(patch => patch.is_plated) > 1000
  expect world.bridge.blocks_bolted > 100
}

test "without him the line is closed in a quarter of an hour, and the steel has holes" {
  set_time_limit(600s)
  var world = World()
  world.set_foreman(false)
  for _ in 0..15 { run_minute(edit world) }
  expect world.rusty_percent() > 90 and world.railway.line == :closed
  expect world.bridge.patches.count(patch => patch.steel == 0) > 100
}
