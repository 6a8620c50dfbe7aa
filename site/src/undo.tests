// Undo, in the whole world.
import shading { Vec2, vec2 }
import ./crew { Refusal }
import ./helpers/games {
  books_add_up, click, drag, east_leg, game_at, ordered_patches, run_until, rusty_foot, west_leg,
}
import ./job { Tool }
import ./rules/coat { Tin }
import ./rules/patch { Patch }
import ./stroke { Click, Stroke }
import ./world { World }

fn scrape_down_the_leg(edit world: World) -> List<Size> {
  drag(edit world, :scrape, [vec2(247, 24), vec2(247, 40)])
}

fn bare(world: World, patches: [Size]) -> Int {
  patches.count(at => world.bridge.patches[at].paint == 0)
}

// How the inspector would name each patch's paint.
fn coats(world: World, patches: [Size]) -> List<(Tin, Int)> {
  patches.map(at => (world.bridge.patches[at].coat.tin, world.bridge.patches[at].paint / 100))
}

// Paint weathers a little between the order and the worker's arrival.
fn has_old_coats(world: World, patches: [Size], was: [Patch]) -> Bool {
  patches.all(at => {
    now = world.bridge.patches[at]
    now.coat == was[at].coat and now.paint > 0 and 0 <= was[at].paint - now.paint < 100
  })
}

test "a click with Scrape is undone once, and not before it's made" {
  set_time_limit(120s)
  var world = game_at(10.0)
  was = copy world.bridge.patches
  expect not world.can_undo() and world.undo() == 0 and world.bridge.patches == was

  patches = click(edit world, :scrape, west_leg)
  expect coats(world, patches) == List.filled(68, (Tin.green, 82))
  run_until(edit world, 15.0)
  expect bare(world, patches) == 68
  expect world.undo() == 0 and not world.can_undo()
  expect coats(world, patches) == List.filled(68, (Tin.green, 82))
}

test "a drag that's half done is put back at once and goes no further, and other orders stay" {
  set_time_limit(120s)
  var world = game_at(10.0)
  was = copy world.bridge.patches
  block = click(edit world, :zinc, vec2(225, 15))[0]
  patches = scrape_down_the_leg(edit world)
  expect (world.crew.orders.size, patches.size) == (6, 178)
  expect Set.of(patches.map(at => was[at].coat.tin)) == Set.of([Tin.green, :sage])
  while bare(world, patches) == 0 { world.step(0.1) }
  expect bare(world, patches) < 178

  expect world.undo() == 0 and has_old_coats(world, patches, was)
  expect world.crew.outstanding().map(job => job.tool) == [Tool.zinc]
  run_until(edit world, 20.0)
  expect has_old_coats(world, patches, was) and world.bridge.patches[block].zinc > 0
}

test "a patch that a drag scraped twice gets its old coat too" {
  set_time_limit(120s)
  var world = game_at(10.0)
  was = copy world.bridge.patches
  patches = scrape_down_the_leg(edit world)
  expect world.crew.orders.sum(job => job.patches.size) > patches.size
  run_until(edit world, 20.0)
  expect world.crew.outstanding().is_empty() and bare(world, patches) == 178
  expect world.undo() == 0 and has_old_coats(world, patches, was)
}

test "only the latest stroke is undone, however often that's asked for" {
  set_time_limit(120s)
  var world = game_at(10.0)
  was = copy world.bridge.patches
  first = click(edit world, :scrape, west_leg)
  second = click(edit world, :scrape, east_leg)
  run_until(edit world, 15.0)
  for _ in 0..2 { expect world.undo() == 0 }
  expect second.size == 68 and has_old_coats(world, second, was)
  expect bare(world, first) == 68
}

// Clicks with each of these tools on the west leg, 0.4 real seconds apart.
fn click_quickly(edit world: World, tools: [Tool]) -> List<Size> {
  var previous: Stroke? = none
  for k, tool in tools {
    when = Click { x: 0.0, y: 0.0, ms: F64(k * 400) }
    var stroke = Stroke(world, tool, :green, west_leg, click: when, previous: previous)
    _ = stroke.drag_to(edit world, west_leg)
    previous = stroke
  }

  ordered_patches(world)
}

test "a double or a triple click is undone as one" {
  set_time_limit(120s)
  var world = game_at(10.0)
  patches = click_quickly(edit world, List.filled(each(2, 3), Tool.scrape))
  run_until(edit world, 15.0)
  expect bare(world, patches) == 68 and world.undo() == 0
  expect coats(world, patches) == List.filled(68, (Tin.green, 82))
}

test "a click with another tool comes between two strokes, however quick it is" {
  var world = World()
  _ = click_quickly(edit world, [:scrape, :wash, :scrape])
  expect world.undo() == 0 and world.crew.orders.map(job => job.tool) == [:scrape, :wash]
}

test "the offer lasts for 20 seconds from a stroke's last order" {
  set_time_limit(120s)
  var world = game_at(10.0), stroke = Stroke(world, :scrape, :green, west_leg)
  was = copy world.bridge.patches
  _ = stroke.drag_to(edit world, west_leg)
  patches = ordered_patches(world)
  run_until(edit world, 29.9)
  expect world.can_undo()
  run_until(edit world, 30.1)
  expect not world.can_undo() and world.undo() == 0 and bare(world, patches) == 68

  // The pointer has been down all this while.
  _ = stroke.drag_to(edit world, vec2(95, 40))
  run_until(edit world, 50.0)
  expect world.undo() == 0 and has_old_coats(world, patches, was)
}

test "steel that's been painted since is left as it is" {
  set_time_limit(120s)
  var world = game_at(10.0)
  patches = click(edit world, :scrape, west_leg)
  _ = click(edit world, :paint, west_leg)
  run_until(edit world, 16.0)
  expect world.crew.outstanding().is_empty() and world.undo() == 68
  expect coats(world, patches) == List.filled(68, (Tin.red, 99))
}

test "a drag is undone after Cancel" {
  set_time_limit(120s)
  var world = game_at(10.0)
  was = copy world.bridge.patches
  patches = scrape_down_the_leg(edit world)
  while bare(world, patches) == 0 { world.step(0.1) }
  world.cancel_orders()
  run_until(edit world, 15.0)
  expect 0 < bare(world, patches) < 178
  expect world.undo() == 0 and has_old_coats(world, patches, was)
}

test "no other tool, and no scrape that orders nothing, makes an offer or spoils one" {
  set_time_limit(120s)
  var world = game_at(10.0)
  has_offer = each(false, true)
  if has_offer { _ = click(edit world, :scrape, west_leg) }
  for tool in [Tool.wash, :paint, :zinc, :plate, :repair] {
    _ = click(edit world, tool, rusty_foot)
  }

  expect click(edit world, :scrape, vec2(160, 30)).is_empty()
  while world.crew.orders.size < 150 { _ = click(edit world, :wash, east_leg) }
  expect click(edit world, :scrape, east_leg) fails Refusal.too_many_orders

  expect world.can_undo() == has_offer and world.undo() == 0
  expect world.crew.orders.size == (if has_offer { 149 } else { 150 })
  expect world.crew.orders.all(job => job.tool != :scrape)
}

test "Undo ends its own drag, and no other" {
  set_time_limit(120s)
  var world = game_at(10.0), stroke = Stroke(world, :scrape, :green, west_leg)
  _ = stroke.drag_to(edit world, west_leg)
  _ = world.undo()
  _ = stroke.drag_to(edit world, vec2(95, 40))
  expect world.crew.orders.is_empty() and not world.can_undo()

  // This one begins in the sky, and has ordered nothing when the click before it is undone.
  _ = click(edit world, :scrape, west_leg)
  stroke = Stroke(world, :scrape, :green, vec2(160, 30))
  _ = stroke.drag_to(edit world, vec2(160, 40))
  _ = world.undo()
  _ = stroke.drag_to(edit world, vec2(160, 72))
  expect world.crew.orders.size > 0 and world.can_undo()
}

// ## Rust, salt and other people's work

// In milligrams.
fn buried(world: World, patches: [Size]) -> Int {
  patches.sum(at => world.bridge.patches[at].buried_salt)
}

// Sees the orders through, and returns the bridge's patches with these as the stroke found them.
// Each is noted at the last moment before its scrape, which a tick may follow in the same step.
fn watch_scrape(edit world: World, patches: [Size]) -> List<Patch> {
  var was = copy world.bridge.patches
  while not world.crew.outstanding().is_empty() {
    for at in patches {
      if world.bridge.strippings[at] is none { was[at] = world.bridge.patches[at] }
    }

    world.step(0.1)
  }

  was
}

test "a sore that has lain bare in a gale gets its rust and salt back, but not its lost steel" {
  set_time_limit(120s)
  var world = game_at(62.0)
  patches = click(edit world, :scrape, rusty_foot)
  was = watch_scrape(edit world, patches)
  run_until(edit world, 80.0)
  stripped = copy world.bridge.patches
  expect world.bridge.scrapings > 20_000_000 and patches.sum(at => was[at].buried_salt) > 200_000
  expect patches.any(at => stripped[at].steel < was[at].steel)

  expect world.undo() == 0 and books_add_up(world)
  for at in patches {
    (now, salt) = (world.bridge.patches[at], stripped[at].all_salt())
    expect now == Patch {
      ..was[at],
      steel: stripped[at].steel,
      salt: now.salt,
      buried_salt: now.buried_salt,
    }

    expect now.all_salt() == salt and now.buried_salt == min(was[at].buried_salt, salt)
  }
}

test "steel that has lain bare in the rain gets its coat back with no salt beneath it" {
  set_time_limit(120s)
  var world = game_at(155.0)
  patches = scrape_down_the_leg(edit world)
  expect buried(world, patches) == 0
  run_until(edit world, 170.0)
  stripped = copy world.bridge.patches
  expect patches.size == 178 and buried(world, patches) > 0

  expect world.undo() == 0 and bare(world, patches) == 0 and books_add_up(world)
  expect buried(world, patches) == 0
  expect patches.all(at => world.bridge.patches[at].all_salt() == stripped[at].all_salt())
}

test "a rusty joint has its old salt buried again, and no more" {
  set_time_limit(120s)
  var world = game_at(10.0)
  patches = click(edit world, :scrape, vec2(225, 15))
  was = watch_scrape(edit world, patches)
  run_until(edit world, 15.0)
  expect patches.size == 69 and world.undo() == 0
  expect patches.all(at => 0 < world.bridge.patches[at].buried_salt <= was[at].buried_salt)
  expect 280_000 < buried(world, patches) < 300_000
}

test "rust that has been cast into plates somewhere else isn't put back" {
  set_time_limit(120s)
  var world = game_at(10.0)
  was = copy world.bridge.patches
  patches = click(edit world, :scrape, vec2(225, 15))
  run_until(edit world, 14.0)
  (plates, expected) = each(([rusty_foot][..], 34), ([rusty_foot, vec2(71, 97)][..], 69))
  for at in plates { _ = click(edit world, :plate, at) }
  run_until(edit world, 22.0)
  stripped = copy world.bridge.patches
  expect world.undo() == expected and books_add_up(world)
  left = patches.filter(at => world.bridge.patches[at] == stripped[at])
  expect left.size == expected
  expect left.all(at => was[at].all_rust() > stripped[at].all_rust() + world.bridge.scrapings)
}

test "a Repair that has scraped the same patches isn't taken back, and goes on" {
  set_time_limit(120s)
  var world = game_at(10.0)
  patches = click(edit world, :scrape, west_leg)
  _ = click(edit world, :repair, west_leg)
  while not world.crew.workers.any(worker => worker.progress.stage == :plate) { world.step(0.1) }
  expect world.undo() == 68 and bare(world, patches) == 68
  run_until(edit world, 25.0)
  expect coats(world, patches) == List.filled(68, (Tin.red, 99))
}

test "the foreman keeps the plans that he has, and doesn't get back those that the stroke took" {
  set_time_limit(120s)
  var world = game_at(1.0, has_foreman: true)
  planned = copy world.crew.workers[0].plan
  _ = click(edit world, :scrape, planned[0].at)
  plans = world.crew.workers.map(worker => worker.plan)
  expect plans[0] != planned

  _ = world.undo()
  expect world.crew.orders.is_empty() and world.crew.workers.map(worker => worker.plan) == plans
}

// These are all on and around one rusty foot, so that the four workers get in each other's way.
type Move = scrape(u8, u8) | order(Tool, u8) | wait(u8) | cancel | undo

fn near_foot(offset: u8) -> Vec2 { rusty_foot - vec2(0, F32(offset % 16)) }

test "whatever else is going on, Undo keeps to its own stroke, and takes it back just once" (
  moves: [Move; 12],
  has_foreman: Bool,
) {
  set_time_limit(720s)
  var world = game_at(0.0, has_foreman: has_foreman)

  // The latest stroke's patches, until it's undone. No game here is long enough for that to lapse.
  var reached: List<Size>? = none
  for move in moves[..] + [:undo] {
    match move {
      :scrape(from, to) => reached = drag(edit world, :scrape, [near_foot(from), near_foot(to)])
      :order(tool, at) => {
        patches = click(edit world, tool, near_foot(at)) catch _ { continue }
        if tool == :scrape { reached = patches }
      }
      :wait(steps) => for _ in 0..steps % 16 { world.step(0.1) }
      :cancel => world.cancel_orders()
      :undo => {
        (was, jobs) = (copy world.bridge.patches, world.crew.outstanding())
        latest =
          jobs.filter(job => reached is not none and job.stroke_number == world.offer.stroke_number)
        expect world.can_undo() == (reached is not none)
        _ = world.undo()
        expect not world.can_undo() and books_add_up(world)
        expect world.crew.outstanding() == jobs.filter(job => not latest.has(job))
        patches = reached.take() else []
        for at, now in world.bridge.patches {
          expect now == was[at] or (patches.has(at) and was[at].paint == 0)
          expect (now.steel, now.zinc, now.all_salt())
            == (was[at].steel, was[at].zinc, was[at].all_salt())
        }
      }
    }
  }
}
