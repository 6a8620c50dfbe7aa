// Which steel Plate mends, and what becomes of an order for it.
import shading { vec2 }
import test_tabs { css, wait }
import ./crew { Crew, Refusal, plan_for }
import ./helpers/beams { crew_alone, rusty_beam, work }
import ./helpers/games { drag, game_at }
import ./helpers/page { click_at, open_paused, point, start_down_the_leg }
import ./helpers/refusals { wait_for_notices_to_go }
import ./job { Job }
import ./rules/bridge { Bridge }
import ./rules/coat { Coat }
import ./stroke { covered }

// ## The crew

// Patch 100 is painted and has `steel`, and the barge has `scrapings`. No other patch is worn.
fn one_thin_patch(steel: Size, scrapings: Size) -> Bridge {
  var bridge = Bridge(rusty_beam().layout)
  bridge.age(100, 0, 0, 6_000_000 - steel)
  for at in 0..10 {
    bridge.age(at, 0, 0, scrapings / 10)
    bridge.scrape(at)
  }

  bridge
}

// The patch's steel, the barge's scrapings and the short plates, after the player has it plated.
fn after_plating(steel: Size, scrapings: Size) -> (Int, Int, Int) {
  var bridge = one_thin_patch(steel, scrapings), crew = crew_alone()
  crew.order(Job(:plate, bridge.layout, 100))
  work(edit crew, edit bridge, 5)
  (bridge.patches[100].steel, bridge.scrapings, crew.short_plates())
}

test after_plating {
  5_000_000, 100_000   => (5_100_000, 0, 1)
  5_000_000, 0         => (5_000_000, 0, 1)
  5_000_000, 999_990   => (5_999_990, 0, 1)
  5_000_000, 1_000_000 => (6_000_000, 0, 0)
  5_400_000, 0         => (5_400_000, 0, 0)
}

test "a patch that's worn only by the time that the worker gets there is mended" {
  var bridge = one_thin_patch(5_400_000, 1_000_000), crew = crew_alone()
  crew.order(Job(:plate, bridge.layout, 100))
  crew.step(edit bridge, 0.05)
  bridge.age(100, 0, 0, 1)
  work(edit crew, edit bridge, 5)
  expect bridge.patches[100].steel == 6_000_000
}

test "the foreman's plates aren't counted when they fall short" {
  var bridge = one_thin_patch(5_000_000, 100_000), crew = crew_alone()
  plan_for(edit crew, 1, Job(:plate, bridge.layout, 100))
  work(edit crew, edit bridge, 5)
  expect (bridge.patches[100].steel, crew.short_plates()) == (5_100_000, 0)
}

test "the foreman's plate spares the steel beside a thin spot, unless that's worn too" {
  var bridge = Bridge(rusty_beam().layout), crew = Crew()
  for (at, lost) in [(99, 600_000), (101, 600_001)] {
    // These look sound, so that he picks the spot between them.
    bridge.age(at, 0, 0, lost)
    bridge.scrape(at)
    bridge.paint(at, Coat {})
  }

  bridge.age(100, 9000, 0, 2_000_000)
  work(edit crew, edit bridge, 120)
  expect bridge.patches[99..102].map(patch => patch.steel) == [5_400_000, 6_000_000, 6_000_000]
  expect not bridge.patches[99].is_plated and bridge.scrapings == 600_000
}

// ## In the world

test "plating along the deck mends the worn patches, and strips no others" {
  set_time_limit(120s)
  var world = game_at(300.0, has_foreman: true)
  world.set_foreman(false)
  reached = covered(world.bridge.layout, :plate, [vec2(100, 72), vec2(130, 72)]).keys()
  worn = reached.filter(at => world.bridge.patches[at].steel < 5_400_000)
  expect 0 < worn.size < reached.size / 2

  _ = drag(edit world, :plate, [vec2(100, 72), vec2(130, 72)])
  while not world.crew.outstanding().is_empty() {
    before = copy world.bridge.patches
    world.step(0.1)
    for at in reached.filter(at => before[at].steel >= 5_400_000) {
      // The weather goes on, but it lifts less than a hundredth of a coat in one tick.
      expect world.bridge.patches[at].paint > before[at].paint - 100
      expect world.bridge.patches[at].steel <= before[at].steel
    }
  }

  expect worn.all(at => world.bridge.patches[at].steel > 5_900_000)
}

test "a plate on sound steel leaves the foreman's plans there as they were" {
  var world = game_at(1.0, has_foreman: true)
  before = copy world.crew.workers
  planned = Set.of(before.flat_map(worker => worker.plan).flat_map(job => job.patches))
  needless = List
    .filled_by(world.bridge.patches.size, at => Job(:plate, world.bridge.layout, at))
    .filter(job => job.patches.any(at => planned.has(at)))
    .filter(job => job.patches.all(at => world.bridge.patches[at].steel >= 5_400_000))
  expect needless.size > 0
  for job in needless { expect world.order(job) fails Refusal.nothing_worn }
  expect world.crew.workers == before and world.crew.outstanding().is_empty()
}

// ## On the page

const nothing_worn = "No steel there is worn enough to plate."

test "a plate that's ordered straight after a scrape is cast from its scrapings" with test_tabs {
  set_time_limit(720s)
  tab = open_paused()
  for tool in ["Scrape", "Plate"] {
    tab.click(tool)
    click_at(tab, 97.0, 97.0)
  }

  point(tab, 97.0, 94.0)
  wait(100ms)
  expect tab.is_visible("Cancel 2 orders") and tab.has_text(css(".inspector"), "88% left")
  tab.click("Play")
  point(tab, 97.0, 94.0)
  wait(5s)
  expect tab.has_text(css(".inspector"), "99% left") and tab.count(css(".toast")) == 0
}

test "a click with Plate on sound steel orders nothing, and says why" with test_tabs {
  set_time_limit(720s)
  tab = open_paused()
  tab.click("Plate")
  click_at(tab, 248.0, 35.0)
  wait(100ms)
  expect tab.is_visible("No orders") and tab.is_visible(nothing_worn)
}

test "a drag with Plate orders only the worn parts, and speaks up only if it ends with none"
    with test_tabs {
  set_time_limit(720s)
  tab = open_paused()
  tab.click("Plate")
  click_at(tab, 160.0, 30.0)  // This is sky.
  start_down_the_leg(tab)
  point(tab, 248.0, 78.0)
  tab.pointer_up()
  wait(200ms)
  expect tab.is_visible("Cancel 2 orders") and tab.count(css(".toast")) == 0

  start_down_the_leg(tab)
  expect tab.count(css(".toast")) == 0
  tab.pointer_up()
  wait(200ms)
  expect tab.is_visible("Cancel 2 orders") and tab.is_visible(nothing_worn)

  // Looking around doesn't bring the notice back, but a press of O does.
  wait_for_notices_to_go(tab)
  tab.click("Look")
  click_at(tab, 248.0, 35.0)
  wait(200ms)
  expect tab.count(css(".toast")) == 0
  for key in ["6", "o"] { tab.press(key) }
  wait(200ms)
  expect tab.is_visible("Cancel 2 orders") and tab.is_visible(nothing_worn)
}
