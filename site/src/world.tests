import shading { vec2 }
import ./helpers/games { click, drag, game_at, is_red, run_for, rusty_foot }
import ./job { Tool }
import ./report { Report }
import ./rules/ledger { Ledger }

// For other files' tests, which can't see inside a World.
pub fn world_with(bridge: Bridge) -> World { World { bridge } }

test "the bridge begins as a patchwork with some rust, which spreads if it's left" {
  set_time_limit(120s)
  var world = game_at(0.0)
  expect Set.of(world.bridge.patches.map(patch => patch.coat.tin)).size == 4
  at_first = world.rusty_percent()
  expect 5 <= at_first <= 15

  run_for(edit world, 120.0)
  expect at_first + 2 <= world.rusty_percent() <= 30
}

test "a block of zinc saves a very rusty joint for a minute, and is visibly eaten" {
  set_time_limit(120s)
  var guarded = game_at(0.0), unguarded = game_at(0.0)
  spot = try guarded.bridge.layout.find(97, 97)
  guarded.bridge.bolt_zinc(spot)
  steel = guarded.bridge.patches[spot].steel
  run_for(edit guarded, 60.0)
  run_for(edit unguarded, 60.0)
  expect guarded.bridge.patches[spot].steel == steel > unguarded.bridge.patches[spot].steel
  expect 0 < guarded.bridge.patches[spot].zinc < 30_000_000
}

test "a double click with Zinc loses neither block" {
  var world = game_at(0.0)
  spot = try world.bridge.layout.find(248, 25)
  for _ in 0..2 { _ = click(edit world, :zinc, vec2(248, 25)) }
  run_for(edit world, 5.0)
  expect (world.crew.zinc, world.bridge.patches[spot].zinc) == (2, 90_000_000)
}

test "a hose gets all the salt off steel that was scraped a while ago and is still bright" {
  set_time_limit(120s)
  var world = game_at(0.0)
  scraped = click(edit world, :scrape, vec2(97, 90))
  run_for(edit world, 12.0)
  bright = scraped.filter(at => world.bridge.patches[at].is_bright())
  expect bright.size > 30

  _ = click(edit world, :wash, vec2(97, 90))
  run_for(edit world, 1.0)
  expect bright.map(at => world.bridge.patches[at].all_salt()).max() == 0
}

// Any change to the steel, however small, is all but sure to change this.
fn fingerprint(world: World) -> Int {
  var sum = world.bridge.scrapings + world.bridge.salt_rinsed
  for patch in world.bridge.patches {
    metal = [patch.steel, patch.rust, patch.stain, patch.zinc, patch.paint, Int(patch.coat.tin)]
    for part in metal[..] + [patch.salt, patch.buried_salt, patch.water, patch.damp] {
      sum = (sum * 31 + part) % 1_000_000_007
    }
  }

  sum
}

// Four and a half minutes, through a gale, rain and fog, with four drags of each of these tools.
fn fingerprint_after(tools: [Tool], has_foreman: Bool) -> Int {
  var world = game_at(0.0, has_foreman: has_foreman)
  for y in [72, 98, 37, 15] {
    run_for(edit world, 61.0)
    for tool in tools {
      _ = drag(edit world, tool, [vec2(71, F32(y)), vec2(130, F32(y))])
    }
  }

  run_for(edit world, 30.0)
  fingerprint(world)
}

// These figures and the next test's were taken from the game itself, so changing a rate will move
// them.
test "a game with no Repair or Undo, and no Paint for the foreman to spare, plays as it always has" {
  set_time_limit(240s)
  expect fingerprint_after([], true) == 345_813_838
  expect fingerprint_after([:scrape, :plate, :wash, :zinc], true) == 865_941_802
  expect fingerprint_after([:scrape, :plate, :wash, :paint, :zinc], false) == 33_979_486
}

test "five minutes with the foreman, a Repair, some Paint and an Undo leave just these books" {
  set_time_limit(120s)
  var world = game_at(10.0, has_foreman: true)
  _ = click(edit world, :repair, rusty_foot)
  run_for(edit world, 20.0)
  _ = drag(edit world, :paint, [vec2(100, 72), vec2(130, 72)])
  run_for(edit world, 40.0)
  _ = drag(edit world, :scrape, [vec2(247, 24), vec2(247, 40)])
  run_for(edit world, 5.0)
  expect world.can_undo() and world.undo() == 0
  run_for(edit world, 225.0)

  report = Report(world, none)
  expect report.ledger == Ledger { steel: 53_464, rust: 334, scrapings: 940 }
  expect (world.bridge.scrapings, report.buried_salt_grams) == (939_732_416, 3336)
  expect world.bridge.patches.count(is_red) == 212
}
