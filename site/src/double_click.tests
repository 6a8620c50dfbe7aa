// Which clicks, taps, drags and keys with Scrape make one stroke, for Undo to take back.
import test_tabs { BrowserTab, css, wait }
import ./helpers/games { bare, coats, game_at, ordered_patches, run_until, west_leg }
import ./helpers/page {
  click_at, drag_along, open_at_ten_seconds, open_paused, paint_at, point, tap_at,
}
import ./job { Tool }
import ./rules/coat { Tin }
import ./stroke { Click, Stroke }
import ./world { World }

// ## In the world

// Clicks with each of these tools on the west leg, 0.4 real seconds apart.
fn click_quickly(edit world: World, tools: [Tool]) -> List<Size> {
  var previous: Stroke? = none
  for k, tool in tools {
    when = Click { x: 0.0, y: 0.0, ms: F64(k * 400) }
    var stroke = Stroke(world, tool, :green, west_leg, click: when, previous: previous)
    _ = stroke.drag_to(edit world, west_leg)
    previous = stroke
  }

  ordered_patches(world)
}

test "a double or a triple click is undone as one" {
  set_time_limit(120s)
  var world = game_at(10.0)
  patches = click_quickly(edit world, List.filled(each(2, 3), Tool.scrape))
  run_until(edit world, 15.0)
  expect bare(world, patches) == 68 and world.undo() == 0
  expect coats(world, patches) == List.filled(68, (Tin.green, 82))
}

test "a click with another tool comes between two strokes, however quick it is" {
  var world = World()
  _ = click_quickly(edit world, [:scrape, :wash, :scrape])
  expect world.undo() == 0 and world.crew.orders.map(job => job.tool) == [:scrape, :wash]
}

// ## On the page

test "U takes back all of a double click or a double tap with Scrape" with test_tabs {
  set_time_limit(720s)
  tab = open_at_ten_seconds()
  if each(false, true) {
    tap_at(tab, 95.0, 28.0)
    wait(300ms)
    tap_at(tab, 95.0, 31.0)
  } else {
    point(tab, 95.0, 28.0)
    tab.double_click(css("canvas"))
  }

  wait(5s)
  expect paint_at(tab, 95.0, 28.0) == "None"
  tab.press("u")
  for (x, y) in [(95.0, 24.0), (95.0, 28.0), (95.0, 32.0), (98.0, 28.0)] {
    expect paint_at(tab, x, y) == "Harbor green, 82% sound"
  }

  expect tab.count(css(".toast")) == 0
}

// A click or a tap, this many pixels from (95, 28).
fn press_beside(tab: BrowserTab, across: F64, down: F64, is_tap: Bool) {
  (x, y) = (95.0 + across / 2.0, 28.0 + down / 2.0)
  if is_tap { tap_at(tab, x, y) } else { click_at(tab, x, y) }
}

// While the world is paused, this counts every order that's been taken.
fn orders(tab: BrowserTab) -> Int {
  tab.texts(css(".crew .cancel"))[0].words().list()[1].to_int() else 0
}

// Presses U, and then cancels whatever that leaves, and waits for any double click to be over.
fn orders_left_by_undo(tab: BrowserTab) -> Int {
  tab.press("u")
  wait(100ms)
  left = orders(tab)
  if left > 0 { tab.click(css(".crew .cancel")) }
  wait(600ms)
  left
}

test "two clicks or taps are one stroke just within half a second and 10 pixels, at any speed"
    with test_tabs {
  set_time_limit(720s)
  tab = open_paused()
  for is_tap in [false, true] {
    for gap in [0ms, 490ms, 510ms] {
      for (across, down) in [(0.0, 0.0), (0.0, -10.0), (6.0, 8.0), (7.0, 8.0), (0.0, 11.0)] {
        press_beside(tab, 0.0, 0.0, is_tap)
        wait(gap)
        press_beside(tab, across, down, is_tap)
        is_one = gap <= 500ms and across * across + down * down <= 100.0
        expect (is_tap, gap, across, down, orders_left_by_undo(tab))
          == (is_tap, gap, across, down, if is_one { 0 } else { 1 })
      }
    }
  }

  // A second and a half of the world's time goes by between these.
  tab.click("Fast forward")
  for _ in 0..2 {
    click_at(tab, 247.0, 28.0)
    wait(300ms)
  }

  wait(1s)
  expect paint_at(tab, 247.0, 28.0) == "None"
  tab.press("u")
  expect paint_at(tab, 247.0, 28.0).starts_with("Harbor green")
}

// These all begin and end at one pixel.
type Gesture = click | drag | key | undo

fn make_gesture(tab: BrowserTab, gesture: Gesture) {
  point(tab, 95.0, 28.0)
  match gesture {
    :click => click_at(tab, 95.0, 28.0)
    :drag => drag_along(tab, [(95.0, 28.0), (95.0, 38.0), (95.0, 28.0)])
    :key => tab.press("o")
    :undo => tab.press("u")
  }

  wait(100ms)
}

test "of quick gestures on one spot, only a click straight after a click joins its stroke"
    with test_tabs {
  set_time_limit(720s)
  tab = open_paused()
  var runs = List<List<Gesture>>()
  for first in Gesture.all {
    for second in Gesture.all { runs.push([first, second]) }
    runs.push([:click, first, :click])
  }

  for gestures in runs {
    // The orders that aren't the latest stroke's.
    var earlier = 0
    for k, gesture in gestures {
      before = orders(tab)
      make_gesture(tab, gesture)
      if gesture == :undo {
        expect (gestures, orders(tab)) == (gestures, earlier)
      } else {
        expect orders(tab) > before
        if gesture != :click or k == 0 or gestures[k - 1] != :click { earlier = before }
      }
    }

    expect (gestures, orders_left_by_undo(tab)) == (gestures, earlier)
  }
}
