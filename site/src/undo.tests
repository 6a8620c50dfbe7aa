// Undo, in the whole world and on the page. double_click.tests has which clicks make one stroke.
import shading { Vec2, vec2 }
import test_tabs { css, wait }
import ./crew { Refusal }
import ./helpers/games {
  bare, books_add_up, click, coats, drag, east_leg, game_at, ordered_patches, run_until, rusty_foot,
  west_leg,
}
import ./helpers/page {
  click_at, drag_along, open_at_ten_seconds, open_paused, open_world, paint_at, pass, point,
  start_down_the_leg,
}
import ./helpers/picture { look }
import ./job { Tool }
import ./rules/coat { Tin }
import ./rules/patch { Patch }
import ./stroke { Stroke }
import ./world { World }

fn scrape_down_the_leg(edit world: World) -> List<Size> {
  drag(edit world, :scrape, [vec2(247, 24), vec2(247, 40)])
}

// Paint weathers a little between the order and the worker's arrival.
fn has_old_coats(world: World, patches: [Size], was: [Patch]) -> Bool {
  patches.all(at => {
    now = world.bridge.patches[at]
    now.coat == was[at].coat and now.paint > 0 and 0 <= was[at].paint - now.paint < 100
  })
}

test "a click with Scrape is undone once, and not before it's made" {
  set_time_limit(120s)
  var world = game_at(10.0)
  was = copy world.bridge.patches
  expect not world.can_undo() and world.undo() == 0 and world.bridge.patches == was

  patches = click(edit world, :scrape, west_leg)
  expect coats(world, patches) == List.filled(68, (Tin.green, 82))
  run_until(edit world, 15.0)
  expect bare(world, patches) == 68
  expect world.undo() == 0 and not world.can_undo()
  expect coats(world, patches) == List.filled(68, (Tin.green, 82))
}

test "a drag that's half done is put back at once and goes no further, and other orders stay" {
  set_time_limit(120s)
  var world = game_at(10.0)
  was = copy world.bridge.patches
  block = click(edit world, :zinc, vec2(225, 15))[0]
  patches = scrape_down_the_leg(edit world)
  expect (world.crew.orders.size, patches.size) == (6, 178)
  expect Set.of(patches.map(at => was[at].coat.tin)) == Set.of([Tin.green, :sage])
  while bare(world, patches) == 0 { world.step(0.1) }
  expect bare(world, patches) < 178

  expect world.undo() == 0 and has_old_coats(world, patches, was)
  expect world.crew.outstanding().map(job => job.tool) == [Tool.zinc]
  run_until(edit world, 20.0)
  expect has_old_coats(world, patches, was) and world.bridge.patches[block].zinc > 0
}

test "a patch that a drag scraped twice gets its old coat too" {
  set_time_limit(120s)
  var world = game_at(10.0)
  was = copy world.bridge.patches
  patches = scrape_down_the_leg(edit world)
  expect world.crew.orders.sum(job => job.patches.size) > patches.size
  run_until(edit world, 20.0)
  expect world.crew.outstanding().is_empty() and bare(world, patches) == 178
  expect world.undo() == 0 and has_old_coats(world, patches, was)
}

test "only the latest stroke is undone, however often that's asked for" {
  set_time_limit(120s)
  var world = game_at(10.0)
  was = copy world.bridge.patches
  first = click(edit world, :scrape, west_leg)
  second = click(edit world, :scrape, east_leg)
  run_until(edit world, 15.0)
  for _ in 0..2 { expect world.undo() == 0 }
  expect second.size == 68 and has_old_coats(world, second, was)
  expect bare(world, first) == 68
}

test "the offer lasts for 20 seconds from a stroke's last order" {
  set_time_limit(120s)
  var world = game_at(10.0), stroke = Stroke(world, :scrape, :green, west_leg)
  was = copy world.bridge.patches
  _ = stroke.drag_to(edit world, west_leg)
  patches = ordered_patches(world)
  run_until(edit world, 29.9)
  expect world.can_undo()
  run_until(edit world, 30.1)
  expect not world.can_undo() and world.undo() == 0 and bare(world, patches) == 68

  // The pointer has been down all this while.
  _ = stroke.drag_to(edit world, vec2(95, 40))
  run_until(edit world, 50.0)
  expect world.undo() == 0 and has_old_coats(world, patches, was)
}

test "steel that's been painted since is left as it is" {
  set_time_limit(120s)
  var world = game_at(10.0)
  patches = click(edit world, :scrape, west_leg)
  _ = click(edit world, :paint, west_leg)
  run_until(edit world, 16.0)
  expect world.crew.outstanding().is_empty() and world.undo() == 68
  expect coats(world, patches) == List.filled(68, (Tin.red, 99))
}

test "a drag is undone after Cancel" {
  set_time_limit(120s)
  var world = game_at(10.0)
  was = copy world.bridge.patches
  patches = scrape_down_the_leg(edit world)
  while bare(world, patches) == 0 { world.step(0.1) }
  world.cancel_orders()
  run_until(edit world, 15.0)
  expect 0 < bare(world, patches) < 178
  expect world.undo() == 0 and has_old_coats(world, patches, was)
}

test "no other tool, and no scrape that orders nothing, makes an offer or spoils one" {
  set_time_limit(120s)
  var world = game_at(10.0)
  has_offer = each(false, true)
  if has_offer { _ = click(edit world, :scrape, west_leg) }
  for tool in [Tool.wash, :paint, :zinc, :plate, :repair] {
    _ = click(edit world, tool, rusty_foot)
  }

  expect click(edit world, :scrape, vec2(160, 30)).is_empty()
  while world.crew.orders.size < 150 { _ = click(edit world, :wash, east_leg) }
  expect click(edit world, :scrape, east_leg) fails Refusal.too_many_orders

  expect world.can_undo() == has_offer and world.undo() == 0
  expect world.crew.orders.size == (if has_offer { 149 } else { 150 })
  expect world.crew.orders.all(job => job.tool != :scrape)
}

test "Undo ends its own drag, and no other" {
  set_time_limit(120s)
  var world = game_at(10.0), stroke = Stroke(world, :scrape, :green, west_leg)
  _ = stroke.drag_to(edit world, west_leg)
  _ = world.undo()
  _ = stroke.drag_to(edit world, vec2(95, 40))
  expect world.crew.orders.is_empty() and not world.can_undo()

  // This one begins in the sky, and has ordered nothing when the click before it is undone.
  _ = click(edit world, :scrape, west_leg)
  stroke = Stroke(world, :scrape, :green, vec2(160, 30))
  _ = stroke.drag_to(edit world, vec2(160, 40))
  _ = world.undo()
  _ = stroke.drag_to(edit world, vec2(160, 72))
  expect world.crew.orders.size > 0 and world.can_undo()
}

// ## Rust, salt and other people's work

// In milligrams.
fn buried(world: World, patches: [Size]) -> Int {
  patches.sum(at => world.bridge.patches[at].buried_salt)
}

// Sees the orders through, and returns the bridge's patches with these as the stroke found them.
// Each is noted at the last moment before its scrape, which a tick may follow in the same step.
fn watch_scrape(edit world: World, patches: [Size]) -> List<Patch> {
  var was = copy world.bridge.patches
  while not world.crew.outstanding().is_empty() {
    for at in patches {
      if world.bridge.strippings[at] is none { was[at] = world.bridge.patches[at] }
    }

    world.step(0.1)
  }

  was
}

test "a sore that has lain bare in a gale gets its rust and salt back, but not its lost steel" {
  set_time_limit(120s)
  var world = game_at(62.0)
  patches = click(edit world, :scrape, rusty_foot)
  was = watch_scrape(edit world, patches)
  run_until(edit world, 80.0)
  stripped = copy world.bridge.patches
  expect world.bridge.scrapings > 20_000_000 and patches.sum(at => was[at].buried_salt) > 200_000
  expect patches.any(at => stripped[at].steel < was[at].steel)

  expect world.undo() == 0 and books_add_up(world)
  for at in patches {
    (now, salt) = (world.bridge.patches[at], stripped[at].all_salt())
    expect now == Patch {
      ..was[at],
      steel: stripped[at].steel,
      salt: now.salt,
      buried_salt: now.buried_salt,
    }

    expect now.all_salt() == salt and now.buried_salt == min(was[at].buried_salt, salt)
  }
}

test "steel that has lain bare in the rain gets its coat back with no salt beneath it" {
  set_time_limit(120s)
  var world = game_at(155.0)
  patches = scrape_down_the_leg(edit world)
  expect buried(world, patches) == 0
  run_until(edit world, 170.0)
  stripped = copy world.bridge.patches
  expect patches.size == 178 and buried(world, patches) > 0

  expect world.undo() == 0 and bare(world, patches) == 0 and books_add_up(world)
  expect buried(world, patches) == 0
  expect patches.all(at => world.bridge.patches[at].all_salt() == stripped[at].all_salt())
}

test "a rusty joint has its old salt buried again, and no more" {
  set_time_limit(120s)
  var world = game_at(10.0)
  patches = click(edit world, :scrape, vec2(225, 15))
  was = watch_scrape(edit world, patches)
  run_until(edit world, 15.0)
  expect patches.size == 69 and world.undo() == 0
  expect patches.all(at => 0 < world.bridge.patches[at].buried_salt <= was[at].buried_salt)
  expect 280_000 < buried(world, patches) < 300_000
}

test "rust that has been cast into plates somewhere else isn't put back" {
  set_time_limit(120s)
  var world = game_at(10.0)
  was = copy world.bridge.patches
  patches = click(edit world, :scrape, vec2(225, 15))
  run_until(edit world, 14.0)
  (plates, expected) = each(([rusty_foot][..], 34), ([rusty_foot, vec2(71, 97)][..], 69))
  for at in plates { _ = click(edit world, :plate, at) }
  run_until(edit world, 22.0)
  stripped = copy world.bridge.patches
  expect world.undo() == expected and books_add_up(world)
  left = patches.filter(at => world.bridge.patches[at] == stripped[at])
  expect left.size == expected
  expect left.all(at => was[at].all_rust() > stripped[at].all_rust() + world.bridge.scrapings)
}

test "a Repair that has scraped the same patches isn't taken back, and goes on" {
  set_time_limit(120s)
  var world = game_at(10.0)
  patches = click(edit world, :scrape, west_leg)
  _ = click(edit world, :repair, west_leg)
  while not world.crew.workers.any(worker => worker.progress.stage == :plate) { world.step(0.1) }
  expect world.undo() == 68 and bare(world, patches) == 68
  run_until(edit world, 25.0)
  expect coats(world, patches) == List.filled(68, (Tin.red, 99))
}

test "the foreman keeps the plans that he has, and doesn't get back those that the stroke took" {
  set_time_limit(120s)
  var world = game_at(1.0, has_foreman: true)
  planned = copy world.crew.workers[0].plan
  _ = click(edit world, :scrape, planned[0].at)
  plans = world.crew.workers.map(worker => worker.plan)
  expect plans[0] != planned

  _ = world.undo()
  expect world.crew.orders.is_empty() and world.crew.workers.map(worker => worker.plan) == plans
}

// These are all on and around one rusty foot, so that the four workers get in each other's way.
type Move = scrape(u8, u8) | order(Tool, u8) | wait(u8) | cancel | undo

fn near_foot(offset: u8) -> Vec2 { rusty_foot - vec2(0, F32(offset % 16)) }

test "whatever else is going on, Undo keeps to its own stroke, and takes it back just once" (
  moves: [Move; 12],
  has_foreman: Bool,
) {
  set_time_limit(720s)
  var world = game_at(0.0, has_foreman: has_foreman)

  // The latest stroke's patches, until it's undone. No game here is long enough for that to lapse.
  var reached: List<Size>? = none
  for move in moves[..] + [:undo] {
    match move {
      :scrape(from, to) => reached = drag(edit world, :scrape, [near_foot(from), near_foot(to)])
      :order(tool, at) => {
        patches = click(edit world, tool, near_foot(at)) catch _ { continue }
        if tool == :scrape { reached = patches }
      }
      :wait(steps) => for _ in 0..steps % 16 { world.step(0.1) }
      :cancel => world.cancel_orders()
      :undo => {
        (was, jobs) = (copy world.bridge.patches, world.crew.outstanding())
        latest =
          jobs.filter(job => reached is not none and job.stroke_number == world.offer.stroke_number)
        expect world.can_undo() == (reached is not none)
        _ = world.undo()
        expect not world.can_undo() and books_add_up(world)
        expect world.crew.outstanding() == jobs.filter(job => not latest.has(job))
        patches = reached.take() else []
        for at, now in world.bridge.patches {
          expect now == was[at] or (patches.has(at) and was[at].paint == 0)
          expect (now.steel, now.zinc, now.all_salt())
            == (was[at].steel, was[at].zinc, was[at].all_salt())
        }
      }
    }
  }
}

// ## On the page

const not_put_back = "Some steel couldn't be put back."

test "U takes back the latest click with Scrape, with no notice, and nothing before or after it"
    with test_tabs {
  set_time_limit(720s)
  tab = open_at_ten_seconds()
  expect tab.is_disabled("Undo")
  tab.press("u")
  for x in [247.0, 95.0] { click_at(tab, x, 28.0) }
  wait(5s)
  expect paint_at(tab, 95.0, 28.0) == "None" and not tab.is_disabled("Undo")

  for _ in 0..2 {
    tab.press("u")
    expect paint_at(tab, 95.0, 28.0) == "Harbor green, 82% sound"
    expect paint_at(tab, 247.0, 28.0) == "None"
    expect tab.is_disabled("Undo") and tab.count(css(".toast")) == 0
  }
}

test "Undo is offered for 20 seconds of the world's time, which a pause doesn't use up"
    with test_tabs {
  set_time_limit(720s)
  tab = open_at_ten_seconds()
  point(tab, 95.0, 28.0)
  tab.press("o")
  wait(5s)
  tab.click("Pause")
  tab.set_frame_rate(1)
  wait(59s)
  tab.set_frame_rate(10)
  wait(1s)
  tab.click("Play")
  wait(14s)
  expect not tab.is_disabled("Undo")
  wait(2s)
  expect tab.is_disabled("Undo")
  tab.press("u")
  expect paint_at(tab, 95.0, 28.0) == "None" and tab.count(css(".toast")) == 0
}

test "one notice says that steel which has been painted since couldn't be put back" with test_tabs {
  set_time_limit(720s)
  tab = open_at_ten_seconds()
  click_at(tab, 95.0, 28.0)
  tab.click("Signal red")
  click_at(tab, 95.0, 28.0)
  wait(5s)
  expect tab.is_visible("No orders")
  tab.press("u")
  expect paint_at(tab, 95.0, 28.0) == "Signal red, 99% sound"
  expect tab.is_visible(not_put_back) and tab.count(css(".toast")) == 1
}

test "Undo isn't offered for Paint, Repair or a scrape at the sky" with test_tabs {
  set_time_limit(720s)
  tab = open_paused()
  for (tool, x) in [("Paint", 95.0), ("Repair", 247.0), ("Scrape", 160.0)] {
    tab.click(tool)
    click_at(tab, x, 28.0)
    wait(100ms)
    expect tab.is_disabled("Undo")
  }

  expect tab.is_visible("Cancel 2 orders")
}

test "U ends the drag that it undoes, and holding it down doesn't undo the next" with test_tabs {
  set_time_limit(720s)
  tab = open_paused()
  start_down_the_leg(tab)
  tab.key_down("u")
  point(tab, 248.0, 78.0)
  tab.pointer_up()
  wait(100ms)
  expect tab.is_visible("No orders") and tab.is_disabled("Undo")

  click_at(tab, 95.0, 28.0)
  tab.key_repeat("u")
  tab.key_up("u")
  wait(100ms)
  expect tab.is_visible("Cancel 1 order") and not tab.is_disabled("Undo")
}

test "Undo shows the old paint while the game is paused, and leaves an order for zinc"
    with test_tabs {
  set_time_limit(720s)
  tab = open_world(is_drawn: true)
  pass(tab, 9700ms)
  tab.click("Zinc")
  click_at(tab, 225.0, 15.0)
  tab.click("Scrape")
  drag_along(tab, [(247.0, 24.0), (247.0, 40.0)])
  point(tab, 160.0, 30.0)
  expect look(tab, 246.0, 21.0).is_green()
  pass(tab, 1200ms)
  tab.click("Pause")
  wait(100ms)
  expect look(tab, 246.0, 21.0).is_gray() and look(tab, 249.0, 26.0).is_green()

  tab.click("Undo")
  wait(100ms)
  expect look(tab, 246.0, 21.0).is_green()
  expect tab.is_visible("Cancel 1 order") and tab.is_disabled("Undo")
}

test "a rusty joint looks and reads as it did, after Cancel and then Undo" with test_tabs {
  set_time_limit(720s)
  tab = open_world()
  click_at(tab, 225.0, 15.0)

  // It goes on rusting until the worker gets there.
  var before = List<Text>()
  loop {
    wait(100ms)
    if tab.has_text(css(".inspector"), "0.0 g buried") { break }
    before = tab.texts(css(".inspector dd"))
  }

  pass(tab, 2s)
  expect look(tab, 226.0, 16.0).is_gray()

  tab.set_gpu_drawing(false)
  for label in ["Pause", "Wash"] { tab.click(label) }
  click_at(tab, 225.0, 15.0)
  wait(100ms)
  for label in ["Cancel 1 order", "Undo"] { tab.click(label) }
  point(tab, 225.0, 15.0)
  wait(100ms)

  // Only the steel that corroded while it lay bare doesn't come back.
  expect before == ["None", "88% left, 712 kg of rust", "0.1 g outside, 6.0 g buried"]
  expect tab.texts(css(".inspector dd")) == before.map(text => text.replace("88%", "87%"))
  point(tab, 160.0, 30.0)
  pass(tab, 200ms)
  expect look(tab, 226.0, 16.0).is_rust()
}
