// A Repair from start to finish, in the whole world.
import ./crew { Crew }
import ./design
import ./helpers/games { books_add_up, click, game_at, is_red, run_for, rusty_foot }
import ./rules/sketch { sketch }
import ./rules/wetting { Air }
import ./world { World }

const ordered_red = Coat { tin: :red, is_ordered: true }

// Paint seals in whatever it finds, so a new coat shows what the steel was like.
fn was_fit(patch: Patch) -> Bool {
  patch.all_salt() == 0 and not patch.is_wet() and patch.rust < 20_000
}

// Sees one Repair through, and returns how many seconds its sheet was up for.
fn watch_repair(edit world: World, patches: [Size], step: F64) -> F64 {
  var seconds = 0.0
  while not world.crew.outstanding().is_empty() {
    unpainted = patches.filter(at => not is_red(world.bridge.patches[at]))
    ticks = world.ticks
    world.step(step)
    if not world.crew.sheeted().is_empty() {
      expect world.crew.sheeted() == patches
      seconds += step
    }

    // Salt may creep under the new paint in the very next tick.
    for patch in unpainted.map(at => world.bridge.patches[at]).filter(is_red) {
      expect world.ticks > ticks or was_fit(patch)
    }
  }

  expect world.crew.sheeted().is_empty() and books_add_up(world)
  expect patches.all(at => is_red(world.bridge.patches[at]))
  seconds
}

test "a Repair of a tower's foot plates its 30 worn patches, and paints all 69 under a sheet" {
  var world = game_at(0.0)
  patches = click(edit world, :repair, rusty_foot)
  worn = patches.filter(at => world.bridge.patches[at].steel < 5_400_000)
  expect (patches.size, worn.size, world.crew.outstanding().size) == (69, 30, 1)
  expect world.crew.sheeted().is_empty()

  expect 5.0 <= watch_repair(edit world, patches, 0.01) <= 20.0
  expect worn.all(
    at => world.bridge.patches[at].is_plated and not world.bridge.patches[at].is_worn()
  )
  expect world.crew.short_plates() == 0
}

test "in rain or fog it takes 5 to 20 seconds too, at any frame rate" {
  set_time_limit(240s)
  var world = game_at(each(155.0, 215.0))
  patches = click(edit world, :repair, rusty_foot)
  expect 5.0 <= watch_repair(edit world, patches, each(0.004, 0.1)) <= 20.0
}

fn salt_on(world: World, patches: [Size]) -> List<Int> {
  patches.map(at => world.bridge.patches[at].salt)
}

test "a Repair that has begun is finished in a gale, whose salt lands only once the sheet is down" {
  set_time_limit(120s)
  var world = game_at(58.0)
  patches = click(edit world, :repair, rusty_foot)
  while world.crew.sheeted().is_empty() { world.step(0.1) }
  while world.crew.workers.all(worker => worker.progress.stage != :dry) { world.step(0.1) }
  while not world.crew.sheeted().is_empty() {
    expect salt_on(world, patches).max() == 0
    world.step(0.1)
  }

  expect 60.0 < world.time < 90.0 and patches.all(at => is_red(world.bridge.patches[at]))
  world.step(0.1)
  expect salt_on(world, patches).all(salt => salt > 0)
}

test "canceling takes the sheet down at once, and leaves bare steel in the rain" {
  set_time_limit(120s)
  var world = game_at(155.0)
  patches = click(edit world, :repair, rusty_foot)
  while world.crew.workers.all(worker => worker.progress.stage != :paint) { world.step(0.1) }
  expect patches.count(at => world.bridge.patches[at].water == 0) == 69

  world.cancel_orders()
  expect world.crew.outstanding().is_empty() and world.crew.sheeted().is_empty()
  run_for(edit world, 3.0)
  expect patches.all(
    at => world.bridge.patches[at].paint == 0 and world.bridge.patches[at].water >= 1500
  )
  expect books_add_up(world)

  // The next one starts from the beginning.
  _ = click(edit world, :repair, rusty_foot)
  expect 5.0 <= watch_repair(edit world, patches, 0.05) <= 20.0
}

// The crew works in heavy rain, for one tick.
fn work_in_rain(edit crew: Crew, edit bridge: Bridge) {
  crew.step(edit bridge, 0.1)
  bridge.expose(Air { rain: 10_000 }, sheeted: crew.sheeted())
  bridge.corrode()
}

fn repair_crew(bridge: Bridge, spot: Size) -> Crew {
  var crew = Crew()
  crew.set_foreman(false)
  crew.order(Job(:repair, bridge.layout, spot, Coat { tin: :red }))
  crew
}

test "drying the middle of a row cuts the steel beyond it off from its zinc" {
  var bridge = Bridge(sketch(["0".repeat(15)]))
  bridge.bolt_zinc(0)
  var crew = repair_crew(bridge, 7)
  while crew.workers.all(worker => worker.progress.stage != :dry) {
    work_in_rain(edit crew, edit bridge)
  }

  expect bridge.covers.all(cover => cover is not none)

  while crew.workers.all(worker => worker.progress.stage != :paint) {
    work_in_rain(edit crew, edit bridge)
  }

  expect bridge.covers[..3].all(cover => cover is not none)
  expect bridge.patches[12..].all(patch => patch.is_wet())
    and bridge.covers[3..].all(cover => cover is none)
}

test "a Repair leaves zinc on, and touches no other patch" {
  var bridge = Bridge(sketch(["0".repeat(15)]))
  for at in 0..15 { bridge.age(at, 5000, 70, 700_000) }
  bridge.bolt_zinc(7)
  before = copy bridge.patches
  var crew = repair_crew(bridge, 7)
  for _ in 0..200 { crew.step(edit bridge, 0.1) }
  expect bridge.patches[7] == Patch { coat: ordered_red, zinc: 45_000_000, is_plated: true }
  expect bridge.patches[..3] == before[..3] and bridge.patches[12..] == before[12..]
}

test "an empty barge is counted, and doesn't stop the rest" {
  var bridge = Bridge(sketch(["0.........0"]))
  for at in 0..2 { bridge.age(at, 0, 70, 1_000_000) }
  bridge.scrape(0)
  bridge.plate(1)
  var crew = repair_crew(bridge, 0)
  for _ in 0..200 { crew.step(edit bridge, 0.1) }
  expect crew.short_plates() == 1
  expect bridge.patches[0] == Patch { steel: 5_000_000, coat: ordered_red }
}

type Spoiler = salt | rust | water | paint

test "a patch that's spoiled just before it's painted is prepared again" {
  var bridge = Bridge(sketch(["0"]))
  var crew = repair_crew(bridge, 0)
  while crew.workers.all(worker => worker.progress.stage != :paint) { crew.step(edit bridge, 0.1) }
  match each(Spoiler.salt, :rust, :water, :paint) {
    :salt => bridge.age(0, 0, 1, 0)
    :rust => bridge.age(0, 0, 0, 20_000)
    :water => bridge.wash(0)
    :paint => {
      bridge.paint(0, Coat {})
      bridge.age(0, 0, 0, 500)
    }
  }

  for _ in 0..30 { crew.step(edit bridge, 0.1) }
  expect bridge.patches[0] == Patch { steel: bridge.patches[0].steel, coat: ordered_red }
}

test "a Repair waits for a gale to pass, and so does the paint after it, but no other work" {
  set_time_limit(120s)
  var world = game_at(62.0)
  world.set_foreman(true)
  patches = click(edit world, :repair, rusty_foot)
  _ = click(edit world, :paint, rusty_foot, tin: :yellow)
  head = try world.bridge.layout.find(225, 15)
  world.order(Job(:zinc, world.bridge.layout, head))
  while world.time < 89.9 {
    expect world.is_repair_held_up()
      and world.crew.orders[..2].map(job => job.tool) == [:repair, :paint]
    expect world.crew.sheeted().is_empty()
    world.step(0.05)
  }

  // He had no plans at 62 s, and only he scrapes.
  expect world.bridge.patches[head].zinc > 0 and world.bridge.scrapings > 0

  while world.time < 90.0 { world.step(0.05) }
  while not patches.all(at => is_red(world.bridge.patches[at])) {
    expect not world.is_repair_held_up() and world.time < 115.0
    world.step(0.05)
  }

  while not world.crew.outstanding().is_empty() { world.step(0.05) }
  expect patches.all(at => world.bridge.patches[at].coat.tin == :yellow)
}

test "a worker who is on his way when a gale begins goes on" {
  set_time_limit(120s)
  var world = game_at(59.8)
  patches = click(edit world, :repair, rusty_foot)
  run_for(edit world, 0.3)
  expect world.time > 60.0 and world.crew.sheeted().is_empty() and not world.is_repair_held_up()
  expect 5.0 <= watch_repair(edit world, patches, 0.05) <= 20.0
}

test "jobs anywhere about a tower's foot know whether they share a patch" {
  layout = design.survey()
  repair = Job(:repair, layout, try layout.find(97, 97))
  part = Job { ..repair, patches: repair.patches.filter(spot => layout.sites[spot].x > 98) }
  for spot in layout.around(97, 97, 14) {
    for tool in Tool.all {
      other = Job(tool, layout, spot)
      for job in [repair, part] {
        is_shared = job.patches.any(at => other.patches.has(at))
        expect job.shares_patch_with(other) == is_shared
          and other.shares_patch_with(job) == is_shared
      }
    }
  }
}
