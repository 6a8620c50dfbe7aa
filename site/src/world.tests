fn run_for(edit world: World, seconds: Int) {
  for _ in 0..seconds * 10 { world.step(0.1) }
}

test "the bridge begins as a patchwork with some rust, which spreads if it's left" {
  set_time_limit(120s)
  var world = World()
  world.crew.set_foreman(false)
  expect Set.of(world.bridge.patches.map(patch => patch.coat.tin)).size == 4
  at_first = world.rusty_percent()
  expect 5 <= at_first <= 15

  run_for(edit world, 120)
  expect at_first + 2 <= world.rusty_percent() <= 30
}

test "the foreman holds the rust back for a while" {
  set_time_limit(120s)
  var world = World()
  at_first = world.rusty_percent()
  run_for(edit world, 120)
  expect 0 < world.rusty_percent() < at_first
}

test "a block of zinc saves a very rusty joint for a minute, and is visibly eaten" {
  set_time_limit(120s)
  var guarded = World(), unguarded = World()
  spot = try guarded.bridge.layout.find(97, 97)
  guarded.bridge.bolt_zinc(spot)
  guarded.crew.set_foreman(false)
  unguarded.crew.set_foreman(false)
  steel = guarded.bridge.patches[spot].steel
  run_for(edit guarded, 60)
  run_for(edit unguarded, 60)
  expect guarded.bridge.patches[spot].steel == steel > unguarded.bridge.patches[spot].steel
  expect 0 < guarded.bridge.patches[spot].zinc < 30_000_000
}
