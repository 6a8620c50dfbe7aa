// The foreman, in the whole world. The bounds leave room for his luck, which any change will stir
// up.
import ./job { Job, Tool }
import ./rules/coat { Coat }
import ./rules/patch { Patch }
import ./world { World }

fn run_minute(edit world: World) {
  for _ in 0..600 { world.step(0.1) }
}

test "over an hour he neither finishes the bridge nor loses it" {
  set_time_limit(600s)
  var world = World(), rusty: List<Int> = [world.rusty_percent()]
  for minute in 1..=60 {
    crossings = world.railway.crossings
    run_minute(edit world)
    rusty.push(world.rusty_percent())
    expect world.railway.line != :closed
    expect minute > 28 or (world.railway.line == :open and world.railway.crossings > crossings)
    expect world.bridge.patches.count(patch => patch.steel == 0) < 10
  }

  // The rust gains on him for half an hour, and then he keeps pace with it.
  expect 7 <= rusty[4] <= 13
  expect 33 <= rusty[28] <= 48
  expect rusty[30..].all(percent => 25 <= percent <= 52)
  expect rusty[46..].sum() <= rusty[31..46].sum() + 15 * 4
  expect world.railway.crossings >= 75

  // He has used every tool.
  expect world.bridge.patches.count(patch => patch.is_plated) > 1000
  expect world.bridge.blocks_bolted > 100
}

test "without him the line is closed in a quarter of an hour, and the steel has holes" {
  set_time_limit(600s)
  var world = World()
  world.set_foreman(false)
  for _ in 0..15 { run_minute(edit world) }
  expect world.rusty_percent() > 90 and world.railway.line == :closed
  expect world.bridge.patches.count(patch => patch.steel == 0) > 100
}

// ## The player's coats

fn run_until(edit world: World, time: F64) {
  while world.time < time - 0.01 { world.step(0.1) }
}

// He never uses red, so any that's on the bridge was ordered.
fn is_red(patch: Patch) -> Bool { patch.coat.tin == :red and patch.paint > 0 }

// Returns the patches that the order covers.
fn click(edit world: World, tool: Tool, x: Int, y: Int) -> List<Size> {
  spot = world.bridge.layout.find(x, y) else panic("that's steel")
  job = Job(tool, world.bridge.layout, spot, Coat { tin: :red })
  world.order(job)
  job.patches
}

// How many of these patches lose a red coat that's at least 80% sound, from now until then.
fn sound_coats_lost(edit world: World, patches: [Size], until: F64) -> Int {
  var lost = 0
  while world.time < until - 0.01 {
    sound = patches.filter(at => {
      patch = world.bridge.patches[at]
      is_red(patch) and patch.paint >= 8000
    })

    world.step(0.1)
    lost += sound.count(at => not is_red(world.bridge.patches[at]))
  }

  lost
}

test "he leaves the player's new coat alone, and goes on mending other steel" {
  set_time_limit(240s)
  (tools, x, y) = each(([Tool.repair][..], 97, 97), ([Tool.scrape, :wash, :paint][..], 71, 98))
  var world = World(), patches = List<Size>()
  run_until(edit world, 10.0)
  for tool in tools { patches = click(edit world, tool, x, y) }
  run_until(edit world, 30.0)
  expect patches.count(at => is_red(world.bridge.patches[at])) == 69

  was = copy world.bridge.patches
  expect sound_coats_lost(edit world, patches, 150.0) == 0
  gains = List.filled_by(was.size, at => world.bridge.patches[at].paint - was[at].paint)
  expect gains.count(gain => gain > 0) > 500
}

fn is_hosing(world: World, spot: Size) -> Bool {
  world.crew.workers.any(
    worker => worker.job() is some(job)
      and not job.is_ordered
      and job.tool == :wash
      and job.patches[..worker.progress.done].has(spot)
  )
}

test "he hoses the player's new coat as he washes the steel beside it, and it stays on" {
  set_time_limit(120s)
  var world = World(), hosed = Set<Size>()
  run_until(edit world, 10.0)
  patches = click(edit world, :repair, 97, 97)
  for _ in 0..200 {
    dry = patches.filter(
      at => is_red(world.bridge.patches[at]) and not world.bridge.patches[at].is_wet()
    )
    world.step(0.1)
    hosed.extend(dry.filter(at => is_hosing(world, at) and world.bridge.patches[at].is_wet()))
  }

  expect hosed.size > 0
  run_until(edit world, 60.0)
  expect patches.count(at => is_red(world.bridge.patches[at])) == 69
}
