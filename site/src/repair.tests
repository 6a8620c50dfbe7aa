// A Repair from start to finish. stroke.tests has how a drag shares its patches among several.
import shading { vec2 }
import test_tabs { css, wait }
import ./crew { Crew, Refusal, all_jobs }
import ./helpers/beams {
  crew_alone, crowd, order_row, ordered_red, rusty_beam, shabby_joints, work,
}
import ./helpers/games { books_add_up, click, drag, game_at, is_red, run_for, rusty_foot }
import ./helpers/page { click_at, drag_along, open_paused, point }
import ./helpers/refusals { fill_the_list, wait_for_notices_to_go }
import ./job { Job, Tool }
import ./rules/bridge { Bridge }
import ./rules/coat { Coat }
import ./rules/patch { Patch }
import ./rules/sketch { sketch }
import ./rules/wetting { Air }
import ./world { World }

// Paint seals in whatever it finds, so a new coat shows what the steel was like.
fn was_fit(patch: Patch) -> Bool {
  patch.all_salt() == 0 and not patch.is_wet() and patch.rust < 20_000
}

// Sees one Repair through, and returns how many seconds its sheet was up for.
fn watch_repair(edit world: World, patches: [Size], step: F64) -> F64 {
  var seconds = 0.0
  while not world.crew.outstanding().is_empty() {
    unpainted = patches.filter(at => not is_red(world.bridge.patches[at]))
    ticks = world.ticks
    world.step(step)
    if not world.crew.sheeted().is_empty() {
      expect world.crew.sheeted() == patches
      seconds += step
    }

    // Salt may creep under the new paint in the very next tick.
    for patch in unpainted.map(at => world.bridge.patches[at]).filter(is_red) {
      expect world.ticks > ticks or was_fit(patch)
    }
  }

  expect world.crew.sheeted().is_empty() and books_add_up(world)
  expect patches.all(at => is_red(world.bridge.patches[at]))
  seconds
}

test "a Repair of a tower's foot plates its 30 worn patches, and paints all 69 under a sheet" {
  var world = game_at(0.0)
  patches = click(edit world, :repair, rusty_foot)
  worn = patches.filter(at => world.bridge.patches[at].steel < 5_400_000)
  expect (patches.size, worn.size, world.crew.outstanding().size) == (69, 30, 1)
  expect world.crew.sheeted().is_empty()

  expect 5.0 <= watch_repair(edit world, patches, 0.01) <= 20.0
  expect worn.all(
    at => world.bridge.patches[at].is_plated and not world.bridge.patches[at].is_worn()
  )
  expect world.crew.short_plates() == 0
}

test "in rain or fog it takes 5 to 20 seconds too, at any frame rate" {
  set_time_limit(240s)
  var world = game_at(each(155.0, 215.0))
  patches = click(edit world, :repair, rusty_foot)
  expect 5.0 <= watch_repair(edit world, patches, each(0.004, 0.1)) <= 20.0
}

fn salt_on(world: World, patches: [Size]) -> List<Int> {
  patches.map(at => world.bridge.patches[at].salt)
}

test "a Repair that has begun is finished in a gale, whose salt lands only once the sheet is down" {
  set_time_limit(120s)
  var world = game_at(58.0)
  patches = click(edit world, :repair, rusty_foot)
  while world.crew.sheeted().is_empty() { world.step(0.1) }
  while world.crew.workers.all(worker => worker.progress.stage != :dry) { world.step(0.1) }
  while not world.crew.sheeted().is_empty() {
    expect salt_on(world, patches).max() == 0
    world.step(0.1)
  }

  expect 60.0 < world.time < 90.0 and patches.all(at => is_red(world.bridge.patches[at]))
  world.step(0.1)
  expect salt_on(world, patches).all(salt => salt > 0)
}

test "canceling takes the sheet down at once, and leaves bare steel in the rain" {
  set_time_limit(120s)
  var world = game_at(155.0)
  patches = click(edit world, :repair, rusty_foot)
  while world.crew.workers.all(worker => worker.progress.stage != :paint) { world.step(0.1) }
  expect patches.count(at => world.bridge.patches[at].water == 0) == 69

  world.cancel_orders()
  expect world.crew.outstanding().is_empty() and world.crew.sheeted().is_empty()
  run_for(edit world, 3.0)
  expect patches.all(
    at => world.bridge.patches[at].paint == 0 and world.bridge.patches[at].water >= 1500
  )
  expect books_add_up(world)

  // The next one starts from the beginning.
  _ = click(edit world, :repair, rusty_foot)
  expect 5.0 <= watch_repair(edit world, patches, 0.05) <= 20.0
}

// The crew works in heavy rain, for one tick.
fn work_in_rain(edit crew: Crew, edit bridge: Bridge) {
  crew.step(edit bridge, 0.1)
  bridge.expose(Air { rain: 10_000 }, sheeted: crew.sheeted())
  bridge.corrode()
}

fn repair_crew(bridge: Bridge, spot: Size) -> Crew {
  var crew = crew_alone()
  crew.order(Job(:repair, bridge.layout, spot, Coat { tin: :red }))
  crew
}

test "drying the middle of a row cuts the steel beyond it off from its zinc" {
  var bridge = Bridge(sketch(["0".repeat(15)]))
  bridge.bolt_zinc(0)
  var crew = repair_crew(bridge, 7)
  while crew.workers.all(worker => worker.progress.stage != :dry) {
    work_in_rain(edit crew, edit bridge)
  }

  expect bridge.covers.all(cover => cover is not none)

  while crew.workers.all(worker => worker.progress.stage != :paint) {
    work_in_rain(edit crew, edit bridge)
  }

  expect bridge.covers[..3].all(cover => cover is not none)
  expect bridge.patches[12..].all(patch => patch.is_wet())
    and bridge.covers[3..].all(cover => cover is none)
}

test "a Repair leaves zinc on, and touches no other patch" {
  var bridge = Bridge(sketch(["0".repeat(15)]))
  for at in 0..15 { bridge.age(at, 5000, 70, 700_000) }
  bridge.bolt_zinc(7)
  before = copy bridge.patches
  var crew = repair_crew(bridge, 7)
  for _ in 0..200 { crew.step(edit bridge, 0.1) }
  expect bridge.patches[7] == Patch { coat: ordered_red, zinc: 45_000_000, is_plated: true }
  expect bridge.patches[..3] == before[..3] and bridge.patches[12..] == before[12..]
}

test "an empty barge is counted, and doesn't stop the rest" {
  var bridge = Bridge(sketch(["0.........0"]))
  for at in 0..2 { bridge.age(at, 0, 70, 1_000_000) }
  bridge.scrape(0)
  bridge.plate(1)
  var crew = repair_crew(bridge, 0)
  for _ in 0..200 { crew.step(edit bridge, 0.1) }
  expect crew.short_plates() == 1
  expect bridge.patches[0] == Patch { steel: 5_000_000, coat: ordered_red }
}

type Spoiler = salt | rust | water | paint

test "a patch that's spoiled just before it's painted is prepared again" {
  var bridge = Bridge(sketch(["0"]))
  var crew = repair_crew(bridge, 0)
  while crew.workers.all(worker => worker.progress.stage != :paint) { crew.step(edit bridge, 0.1) }
  match each(Spoiler.salt, :rust, :water, :paint) {
    :salt => bridge.age(0, 0, 1, 0)
    :rust => bridge.age(0, 0, 0, 20_000)
    :water => bridge.wash(0)
    :paint => {
      bridge.paint(0, Coat {})
      bridge.age(0, 0, 0, 500)
    }
  }

  for _ in 0..30 { crew.step(edit bridge, 0.1) }
  expect bridge.patches[0] == Patch { steel: bridge.patches[0].steel, coat: ordered_red }
}

test "a Repair waits for a gale to pass, and so does the paint after it, but no other work" {
  set_time_limit(120s)
  var world = game_at(62.0)
  world.set_foreman(true)
  patches = click(edit world, :repair, rusty_foot)
  _ = click(edit world, :paint, rusty_foot, tin: :yellow)
  head = try world.bridge.layout.find(225, 15)
  world.order(Job(:zinc, world.bridge.layout, head))
  while world.time < 89.9 {
    expect world.is_repair_held_up()
      and world.crew.orders[..2].map(job => job.tool) == [:repair, :paint]
    expect world.crew.sheeted().is_empty()
    world.step(0.05)
  }

  // He had no plans at 62 s, and only he scrapes.
  expect world.bridge.patches[head].zinc > 0 and world.bridge.scrapings > 0

  while world.time < 90.0 { world.step(0.05) }
  while not patches.all(at => is_red(world.bridge.patches[at])) {
    expect not world.is_repair_held_up() and world.time < 115.0
    world.step(0.05)
  }

  while not world.crew.outstanding().is_empty() { world.step(0.05) }
  expect patches.all(at => world.bridge.patches[at].coat.tin == :yellow)
}

test "a worker who is on his way when a gale begins goes on" {
  set_time_limit(120s)
  var world = game_at(59.8)
  patches = click(edit world, :repair, rusty_foot)
  run_for(edit world, 0.3)
  expect world.time > 60.0 and world.crew.sheeted().is_empty() and not world.is_repair_held_up()
  expect 5.0 <= watch_repair(edit world, patches, 0.05) <= 20.0
}

test "the crew shares a drag along the deck in the rain, and its repair lasts" {
  set_time_limit(240s)
  var world = game_at(155.0)
  _ = drag(edit world, :repair, [vec2(100, 72), vec2(130, 72)])
  patches = world.crew.orders.flat_map(job => job.patches)
  expect (world.crew.orders.size, patches.size) == (8, 234)

  var most_sheets = 0, red = List<Size>()
  while not world.crew.outstanding().is_empty() {
    world.step(0.1)
    most_sheets = max(most_sheets, world.crew.workers.count(worker => worker.has_sheet()))
    expect red.all(at => world.bridge.patches[at].paint > 9000)
    red = patches.filter(at => world.bridge.patches[at].coat.tin == :red)
  }

  expect (most_sheets, red.size) == (4, 234)
  run_for(edit world, 180.0)
  expect patches.count(at => world.bridge.patches[at].all_rust() > 60_000) < 60
}

// ## Among other orders

test "a Repair is refused only if the list is full, and then leaves the foreman's plans alone" {
  var bridge = shabby_joints(), crew = Crew()
  crew.step(edit bridge, 0.05)
  job = Job { ..all_jobs(crew)[0], tool: :repair, pace: 1 }
  far_off = Job {
    ..job,
    tool: :wash,
    at: vec2(0, 0),
    patches: [if job.patches.has(0) { 63 } else { 0 }],
  }

  for _ in 0..150 { crew.order(far_off) }
  before = copy crew.workers
  expect crew.order(job) fails Refusal.too_many_orders
  expect crew.workers == before

  crew.cancel_orders()
  expect crew.order(job) succeeds
  expect crew.workers != before
}

test "a Repair counts as both a scrape and a wash, whether it's refused or taken" {
  var bridge = rusty_beam(), crew = crew_alone()
  crowd(edit crew, bridge, 0)
  expect crew.order(Job(:repair, bridge.layout, 100)) fails Refusal.too_many_orders
  work(edit crew, edit bridge, 60)
  expect crew.order(Job(:paint, bridge.layout, 100)) fails Refusal.unprepared

  crew.order(Job(:repair, bridge.layout, 100))
  expect crew.order(Job(:paint, bridge.layout, 100)) succeeds

  // A scrape and a wash that find no room lose nothing, since the Repair is still to come.
  crowd(edit crew, bridge, 0)
  for tool in [Tool.scrape, :wash] { expect crew.order(Job(tool, bridge.layout, 100)) fails _ }
  work(edit crew, edit bridge, 60)
  expect crew.order(Job(:paint, bridge.layout, 100)) succeeds
}

test "a second Repair of the same patches waits for the first, and one beside them doesn't" {
  var bridge = rusty_beam(), crew = crew_alone()
  for spot in [100, 108, 91] { crew.order(Job(:repair, bridge.layout, spot)) }
  work(edit crew, edit bridge, 5)
  expect crew.sheeted().sorted() == List.filled_by(18, k => 87 + k)
  work(edit crew, edit bridge, 10)
  expect crew.sheeted() == List.filled_by(9, k => 104 + k)
}

test "a gale holds up just the part of a row of paint that has to follow a Repair" {
  var bridge = rusty_beam(), crew = crew_alone()
  crew.order(Job(:repair, bridge.layout, 100))
  order_row(edit crew, edit bridge, :paint)

  // The last paint that's held up reaches 112. The first wash does too, and the second is just
  // clear.
  for spot in [117, 118] { crew.order(Job(:wash, bridge.layout, spot)) }
  crew.order(Job(:wash, bridge.layout, 94))
  work(edit crew, edit bridge, 25, is_gale: true)
  expect crew.outstanding().map(job => job.at.x) == [100, 100, 104, 108, 117, 94]
}

// ## On the page

test "7 chooses Repair, which keeps to a new color, and works under a sheet with no notice"
    with test_tabs {
  set_time_limit(720s)
  tab = open_paused()
  tab.click("Buoy yellow")
  expect tab.attribute("Paint", "aria-pressed") == "true"
  tab.press("7")
  tab.click("Ferry blue")
  expect tab.attribute("Repair", "aria-pressed") == "true"

  click_at(tab, 97.0, 97.0)
  wait(100ms)
  expect tab.is_visible("Cancel 1 order") and not tab.has_text(css(".inspector"), "sheet")
  tab.click("Play")
  point(tab, 97.0, 97.0)
  for _ in 0..3 {
    wait(3s)
    expect tab.has_text(css(".inspector p"), "Under a sheet.") and tab.count(css(".toast")) == 0
  }

  wait(3s)
  expect tab.is_visible("No orders")
  expect tab.texts(css(".inspector p")) == ["Dry, so nothing is happening."]
  expect tab.texts(css(".inspector dd"))[0] == "Ferry blue, 99% sound"
}

test "a drag with Repair orders each patch once, and has the usual notice when the list is full"
    with test_tabs {
  set_time_limit(720s)
  tab = open_paused()
  tab.click("Repair")
  drag_along(tab, [(100.0, 72.0), (128.0, 72.0), (100.0, 72.0)])
  wait(100ms)
  expect tab.is_visible("Cancel 8 orders") and tab.count(css(".toast")) == 0

  fill_the_list(tab)
  wait_for_notices_to_go(tab)
  expect tab.count(css(".toast")) == 0
  tab.click("Repair")
  click_at(tab, 97.0, 97.0)
  wait(100ms)
  expect tab.is_visible("Cancel 150 orders")
  expect tab.is_visible("The crew has all the orders that it can remember.")
}

const held_up = "A repair is waiting for the gale to pass."

test "the page says that a repair is waiting, until it's canceled or the gale has passed"
    with test_tabs {
  set_time_limit(720s)
  tab = open_paused()
  tab.click("Fast forward")
  wait(62s / 5)
  tab.click("Repair")
  expect not tab.is_visible(held_up)
  click_at(tab, 97.0, 97.0)
  wait(100ms)
  expect tab.is_visible(held_up)
  tab.click("Cancel 1 order")
  wait(100ms)
  expect not tab.is_visible(held_up)

  click_at(tab, 97.0, 97.0)
  wait(100ms)
  while tab.has_text(css(".forecast"), "Gale") {
    expect tab.is_visible(held_up) and not tab.has_text(css(".inspector"), "sheet")
    wait(200ms)
  }

  expect not tab.is_visible(held_up)
  wait(1s)
  expect tab.has_text(css(".inspector"), "Under a sheet.")
  tab.click("Pause")
  tab.click("Cancel 1 order")
  point(tab, 97.0, 97.0)
  wait(100ms)
  expect tab.is_visible("No orders") and not tab.has_text(css(".inspector"), "sheet")
}
