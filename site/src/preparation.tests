// Paint stops where the crew had no room for the scrape or the wash.
import shading { vec2 }
import ./crew { Crew, Refusal }
import ./helpers/beams { crew_alone, crowd, order_row, rusty_beam, work }
import ./helpers/games { drag, game_at, is_sound_red, run_for }
import ./rules/bridge { Bridge }

test "however busy the crew is, a row that's scraped, washed and painted buries nothing" (
  rooms: [u8; 3],
  steps_between: [u8; 3],
  pauses: [u8; 3],
) {
  var bridge = rusty_beam(), crew = crew_alone()
  for k, tool in [Tool.scrape, :wash, :paint] {
    crowd(edit crew, bridge, Int(rooms[k]) % 32)
    order_row(edit crew, edit bridge, tool, steps_between: Int(steps_between[k]) % 8)
    work(edit crew, edit bridge, Int(pauses[k]) % 16)
  }

  while not crew.outstanding().is_empty() { work(edit crew, edit bridge, 1) }
  expect bridge.patches.all(patch => patch.coat.tin != :red or patch.all_salt() + patch.rust == 0)
}

test "paint is refused only where both steps were asked for and one was lost, until that's redone" {
  (lost, other) = each((Tool.scrape, Tool.wash), (Tool.wash, Tool.scrape))
  var bridge = rusty_beam(), crew = crew_alone()
  crew.order(Job(other, bridge.layout, 100))
  crew.order(Job(other, bridge.layout, 120))

  // The row's first order is taken, and it isn't lost by being asked for again.
  crowd(edit crew, bridge, 1)
  for _ in 0..2 { order_row(edit crew, edit bridge, lost) }
  work(edit crew, edit bridge, 60)
  expect crew.order(Job(:paint, bridge.layout, 100)) succeeds
  expect crew.order(Job(:paint, bridge.layout, 120)) fails Refusal.unprepared
  expect crew.order(Job(:paint, bridge.layout, 140)) succeeds

  crew.order(Job(lost, bridge.layout, 120))
  if lost == :scrape {
    expect crew.order(Job(:paint, bridge.layout, 120)) fails Refusal.unprepared
    crew.order(Job(:wash, bridge.layout, 120))
  }

  expect crew.order(Job(:paint, bridge.layout, 120)) succeeds
}

// Whether any of the player's paint has salt or rust beneath it, once all the orders are done.
fn buries_any(edit crew: Crew, edit bridge: Bridge) -> Bool {
  while not crew.outstanding().is_empty() { work(edit crew, edit bridge, 1) }
  bridge.patches.any(patch => patch.coat.tin == :red and patch.all_salt() + patch.rust > 0)
}

test "a wash doesn't count if it goes before the scrape that was refused and is ordered again" {
  is_wash_repeated = each(true, false)
  var bridge = rusty_beam(), crew = crew_alone()
  crowd(edit crew, bridge, 0)
  order_row(edit crew, edit bridge, :scrape)
  work(edit crew, edit bridge, 8)

  // There's room for the wash and the second scrape, but not for a second wash.
  crowd(edit crew, bridge, 50)
  order_row(edit crew, edit bridge, :wash)
  order_row(edit crew, edit bridge, :scrape)
  if is_wash_repeated { order_row(edit crew, edit bridge, :wash) }
  work(edit crew, edit bridge, 8)
  order_row(edit crew, edit bridge, :paint)
  expect not buries_any(edit crew, edit bridge)
}

// `room` is in the crew's list, and `pause` comes afterward.
data Drag { room: u8, steps_between: u8, pause: u8 }

fn make_drag(edit crew: Crew, edit bridge: Bridge, tool: Tool, drag: Drag) {
  crowd(edit crew, bridge, Int(drag.room) % 64)
  order_row(edit crew, edit bridge, tool, steps_between: Int(drag.steps_between) % 4)
  work(edit crew, edit bridge, Int(drag.pause) % 8)
}

test "whichever steps are repeated after a scrape and a wash, paint buries nothing" (
  scrape: Drag,
  wash: Drag,
  repeats: [(Bool, Drag); 3],
) {
  var bridge = rusty_beam(), crew = crew_alone()
  make_drag(edit crew, edit bridge, :scrape, scrape)
  make_drag(edit crew, edit bridge, :wash, wash)
  for (is_wash, drag) in repeats {
    make_drag(edit crew, edit bridge, if is_wash { :wash } else { :scrape }, drag)
  }

  work(edit crew, edit bridge, 16)
  order_row(edit crew, edit bridge, :paint)
  expect not buries_any(edit crew, edit bridge)
}

test "a drag that's too long for the crew to remember is painted only as far as it was washed" {
  set_time_limit(120s)
  var world = game_at(0.0)
  path = [vec2(25, 72), vec2(295, 72), vec2(249, 98), vec2(247, 15)]
  _ = drag(edit world, :scrape, path)
  _ = drag(edit world, :wash, path)
  run_for(edit world, 60.0)
  _ = drag(edit world, :paint, path)
  run_for(edit world, 40.0)
  expect is_sound_red(world, try world.bridge.layout.find(100, 72))
  expect world.bridge.patches[try world.bridge.layout.find(247, 15)].paint == 0
}
