import test_tabs { BrowserTab, css, wait }
import ./helpers/page {
  click_at, drag_along, open_at_ten_seconds, open_paused, paint_at, point, start_down_the_leg,
  tap_at,
}
import ./helpers/refusals { fill_the_list, wait_for_notices_to_go }

with test_tabs

test "a plate that's ordered straight after a scrape is cast from its scrapings" {
  set_time_limit(720s)
  tab = open_paused()
  for tool in ["Scrape", "Plate"] {
    tab.click(tool)
    click_at(tab, 97.0, 97.0)
  }

  point(tab, 97.0, 94.0)
  wait(100ms)
  expect tab.is_visible("Cancel 2 orders") and tab.has_text(css(".inspector"), "88% left")
  tab.click("Play")
  point(tab, 97.0, 94.0)
  wait(5s)
  expect tab.has_text(css(".inspector"), "99% left") and tab.count(css(".toast")) == 0
}

test "a click with Plate on sound steel orders nothing, and says why" {
  set_time_limit(720s)
  tab = open_paused()
  tab.click("Plate")
  click_at(tab, 248.0, 35.0)
  wait(100ms)
  expect tab.is_visible("No orders") and tab.is_visible(nothing_worn)
}

test "a drag with Plate orders only the worn parts, and speaks up only if it ends with none" {
  set_time_limit(720s)
  tab = open_paused()
  tab.click("Plate")
  click_at(tab, 160.0, 30.0)  // This is sky.
  start_down_the_leg(tab)
  point(tab, 248.0, 78.0)
  tab.pointer_up()
  wait(200ms)
  expect tab.is_visible("Cancel 2 orders") and tab.count(css(".toast")) == 0

  start_down_the_leg(tab)
  expect tab.count(css(".toast")) == 0
  tab.pointer_up()
  wait(200ms)
  expect tab.is_visible("Cancel 2 orders") and tab.is_visible(nothing_worn)

  // Looking around doesn't bring the notice back, but a press of O does.
  wait_for_notices_to_go(tab)
  tab.click("Look")
  click_at(tab, 248.0, 35.0)
  wait(200ms)
  expect tab.count(css(".toast")) == 0
  for key in ["6", "o"] { tab.press(key) }
  wait(200ms)
  expect tab.is_visible("Cancel 2 orders") and tab.is_visible(nothing_worn)
}

test "7 chooses Repair, which keeps to a new color, and works under a sheet with no notice" {
  set_time_limit(720s)
  tab = open_paused()
  tab.click("Buoy yellow")
  expect tab.attribute("Paint", "aria-pressed") == "true"
  tab.press("7")
  tab.click("Ferry blue")
  expect tab.attribute("Repair", "aria-pressed") == "true"

  click_at(tab, 97.0, 97.0)
  wait(100ms)
  expect tab.is_visible("Cancel 1 order") and not tab.has_text(css(".inspector"), "sheet")
  tab.click("Play")
  point(tab, 97.0, 97.0)
  for _ in 0..3 {
    wait(3s)
    expect tab.has_text(css(".inspector p"), "Under a sheet.") and tab.count(css(".toast")) == 0
  }

  wait(3s)
  expect tab.is_visible("No orders")
  expect tab.texts(css(".inspector p")) == ["Dry, so nothing is happening."]
  expect tab.texts(css(".inspector dd"))[0] == "Ferry blue, 99% sound"
}

test "a drag with Repair orders each patch once, and has the usual notice when the list is full" {
  set_time_limit(720s)
  tab = open_paused()
  tab.click("Repair")
  drag_along(tab, [(100.0, 72.0), (128.0, 72.0), (100.0, 72.0)])
  wait(100ms)
  expect tab.is_visible("Cancel 8 orders") and tab.count(css(".toast")) == 0

  fill_the_list(tab)
  wait_for_notices_to_go(tab)
  expect tab.count(css(".toast")) == 0
  tab.click("Repair")
  click_at(tab, 97.0, 97.0)
  wait(100ms)
  expect tab.is_visible("Cancel 150 orders")
  expect tab.is_visible("The crew has all the orders that it can remember.")
}

const held_up = "A repair is waiting for the gale to pass."

test "the page says that a repair is waiting, until it's canceled or the gale has passed" {
  set_time_limit(720s)
  tab = open_paused()
  tab.click("Fast forward")
  wait(62s / 5)
  tab.click("Repair")
  expect not tab.is_visible(held_up)
  click_at(tab, 97.0, 97.0)
  wait(100ms)
  expect tab.is_visible(held_up)
  tab.click("Cancel 1 order")
  wait(100ms)
  expect not tab.is_visible(held_up)

  click_at(tab, 97.0, 97.0)
  wait(100ms)
  while tab.has_text(css(".forecast"), "Gale") {
    expect tab.is_visible(held_up) and not tab.has_text(css(".inspector"), "sheet")
    wait(200ms)
  }

  expect not tab.is_visible(held_up)
  wait(1s)
  expect tab.has_text(css(".inspector"), "Under a sheet.")
  tab.click("Pause")
  tab.click("Cancel 1 order")
  point(tab, 97.0, 97.0)
  wait(100ms)
  expect tab.is_visible("No orders") and not tab.has_text(css(".inspector"), "sheet")
}

// ## Undo

const not_put_back = "Some steel couldn't be put back."

test "U takes back the latest click with Scrape, with no notice, and nothing before or after it" {
  set_time_limit(720s)
  tab = open_at_ten_seconds()
  expect tab.is_disabled("Undo")
  tab.press("u")
  for x in [247.0, 95.0] { click_at(tab, x, 28.0) }
  wait(5s)
  expect paint_at(tab, 95.0, 28.0) == "None" and not tab.is_disabled("Undo")

  for _ in 0..2 {
    tab.press("u")
    expect paint_at(tab, 95.0, 28.0) == "Harbor green, 82% sound"
    expect paint_at(tab, 247.0, 28.0) == "None"
    expect tab.is_disabled("Undo") and tab.count(css(".toast")) == 0
  }
}

test "Undo is offered for 20 seconds of the world's time, which a pause doesn't use up" {
  set_time_limit(720s)
  tab = open_at_ten_seconds()
  point(tab, 95.0, 28.0)
  tab.press("o")
  wait(5s)
  tab.click("Pause")
  tab.set_frame_rate(1)
  wait(59s)
  tab.set_frame_rate(10)
  wait(1s)
  tab.click("Play")
  wait(14s)
  expect not tab.is_disabled("Undo")
  wait(2s)
  expect tab.is_disabled("Undo")
  tab.press("u")
  expect paint_at(tab, 95.0, 28.0) == "None" and tab.count(css(".toast")) == 0
}

test "one notice says that steel which has been painted since couldn't be put back" {
  set_time_limit(720s)
  tab = open_at_ten_seconds()
  click_at(tab, 95.0, 28.0)
  tab.click("Signal red")
  click_at(tab, 95.0, 28.0)
  wait(5s)
  expect tab.is_visible("No orders")
  tab.press("u")
  expect paint_at(tab, 95.0, 28.0) == "Signal red, 99% sound"
  expect tab.is_visible(not_put_back) and tab.count(css(".toast")) == 1
}

test "Undo isn't offered for Paint, Repair or a scrape at the sky" {
  set_time_limit(720s)
  tab = open_paused()
  for (tool, x) in [("Paint", 95.0), ("Repair", 247.0), ("Scrape", 160.0)] {
    tab.click(tool)
    click_at(tab, x, 28.0)
    wait(100ms)
    expect tab.is_disabled("Undo")
  }

  expect tab.is_visible("Cancel 2 orders")
}

test "U ends the drag that it undoes, and holding it down doesn't undo the next" {
  set_time_limit(720s)
  tab = open_paused()
  start_down_the_leg(tab)
  tab.key_down("u")
  point(tab, 248.0, 78.0)
  tab.pointer_up()
  wait(100ms)
  expect tab.is_visible("No orders") and tab.is_disabled("Undo")

  click_at(tab, 95.0, 28.0)
  tab.key_repeat("u")
  tab.key_up("u")
  wait(100ms)
  expect tab.is_visible("Cancel 1 order") and not tab.is_disabled("Undo")
}

// A click or a tap, this many pixels from (95, 28).
fn press_beside(tab: BrowserTab, across: F64, down: F64, is_tap: Bool) {
  (x, y) = (95.0 + across / 2.0, 28.0 + down / 2.0)
  if is_tap { tap_at(tab, x, y) } else { click_at(tab, x, y) }
}

test "U takes back all of a double click or a double tap with Scrape" {
  set_time_limit(720s)
  tab = open_at_ten_seconds()
  if each(false, true) {
    tap_at(tab, 95.0, 28.0)
    wait(300ms)
    tap_at(tab, 95.0, 31.0)
  } else {
    point(tab, 95.0, 28.0)
    tab.double_click(css("canvas"))
  }

  wait(5s)
  expect paint_at(tab, 95.0, 28.0) == "None"
  tab.press("u")
  for (x, y) in [(95.0, 24.0), (95.0, 28.0), (95.0, 32.0), (98.0, 28.0)] {
    expect paint_at(tab, x, y) == "Harbor green, 82% sound"
  }

  expect tab.count(css(".toast")) == 0
}

// While the world is paused, this counts every order that's been taken.
fn orders(tab: BrowserTab) -> Int {
  tab.texts(css(".crew .cancel"))[0].words().list()[1].to_int() else 0
}

// Presses U, and then cancels whatever that leaves, and waits for any double click to be over.
fn orders_left_by_undo(tab: BrowserTab) -> Int {
  tab.press("u")
  wait(100ms)
  left = orders(tab)
  if left > 0 { tab.click(css(".crew .cancel")) }
  wait(600ms)
  left
}

test "two clicks or taps are one stroke just within half a second and 10 pixels, at any speed" {
  set_time_limit(720s)
  tab = open_paused()
  for is_tap in [false, true] {
    for gap in [0ms, 490ms, 510ms] {
      for (across, down) in [(0.0, 0.0), (0.0, -10.0), (6.0, 8.0), (7.0, 8.0), (0.0, 11.0)] {
        press_beside(tab, 0.0, 0.0, is_tap)
        wait(gap)
        press_beside(tab, across, down, is_tap)
        is_one = gap <= 500ms and across * across + down * down <= 100.0
        expect (is_tap, gap, across, down, orders_left_by_undo(tab))
          == (is_tap, gap, across, down, if is_one { 0 } else { 1 })
      }
    }
  }

  // A second and a half of the world's time goes by between these.
  tab.click("Fast forward")
  for _ in 0..2 {
    click_at(tab, 247.0, 28.0)
    wait(300ms)
  }

  wait(1s)
  expect paint_at(tab, 247.0, 28.0) == "None"
  tab.press("u")
  expect paint_at(tab, 247.0, 28.0).starts_with("Harbor green")
}

// These all begin and end at one pixel.
type Gesture = click | drag | key | undo

fn make_gesture(tab: BrowserTab, gesture: Gesture) {
  point(tab, 95.0, 28.0)
  match gesture {
    :click => click_at(tab, 95.0, 28.0)
    :drag => drag_along(tab, [(95.0, 28.0), (95.0, 38.0), (95.0, 28.0)])
    :key => tab.press("o")
    :undo => tab.press("u")
  }

  wait(100ms)
}

test "of quick gestures on one spot, only a click straight after a click joins its stroke" {
  set_time_limit(720s)
  tab = open_paused()
  var runs = List<List<Gesture>>()
  for first in Gesture.all {
    for second in Gesture.all { runs.push([first, second]) }
    runs.push([:click, first, :click])
  }

  for gestures in runs {
    // The orders that aren't the latest stroke's.
    var earlier = 0
    for k, gesture in gestures {
      before = orders(tab)
      make_gesture(tab, gesture)
      if gesture == :undo {
        expect (gestures, orders(tab)) == (gestures, earlier)
      } else {
        expect orders(tab) > before
        if gesture != :click or k == 0 or gestures[k - 1] != :click { earlier = before }
      }
    }

    expect (gestures, orders_left_by_undo(tab)) == (gestures, earlier)
  }
}

const nothing_worn = "No steel there is worn enough to plate."
