import test_tabs { css, wait }
import ./helpers/page { click_at, drag_along, open_paused, point, start_down_the_leg }
import ./helpers/refusals { fill_the_list, wait_for_notices_to_go }

with test_tabs

test "a plate that's ordered straight after a scrape is cast from its scrapings" {
  set_time_limit(720s)
  tab = open_paused()
  for tool in ["Scrape", "Plate"] {
    tab.click(tool)
    click_at(tab, 97.0, 97.0)
  }

  point(tab, 97.0, 94.0)
  wait(100ms)
  expect tab.is_visible("Cancel 2 orders") and tab.has_text(css(".inspector"), "88% left")
  tab.click("Play")
  point(tab, 97.0, 94.0)
  wait(5s)
  expect tab.has_text(css(".inspector"), "99% left") and tab.count(css(".toast")) == 0
}

test "a click with Plate on sound steel orders nothing, and says why" {
  set_time_limit(720s)
  tab = open_paused()
  tab.click("Plate")
  click_at(tab, 248.0, 35.0)
  wait(100ms)
  expect tab.is_visible("No orders") and tab.is_visible(nothing_worn)
}

test "a drag with Plate orders only the worn parts, and speaks up only if it ends with none" {
  set_time_limit(720s)
  tab = open_paused()
  tab.click("Plate")
  click_at(tab, 160.0, 30.0)  // This is sky.
  start_down_the_leg(tab)
  point(tab, 248.0, 78.0)
  tab.pointer_up()
  wait(200ms)
  expect tab.is_visible("Cancel 2 orders") and tab.count(css(".toast")) == 0

  start_down_the_leg(tab)
  expect tab.count(css(".toast")) == 0
  tab.pointer_up()
  wait(200ms)
  expect tab.is_visible("Cancel 2 orders") and tab.is_visible(nothing_worn)

  // Looking around doesn't bring the notice back, but a press of O does.
  wait_for_notices_to_go(tab)
  tab.click("Look")
  click_at(tab, 248.0, 35.0)
  wait(200ms)
  expect tab.count(css(".toast")) == 0
  for key in ["6", "o"] { tab.press(key) }
  wait(200ms)
  expect tab.is_visible("Cancel 2 orders") and tab.is_visible(nothing_worn)
}

test "7 chooses Repair, which keeps to a new color, and works under a sheet with no notice" {
  set_time_limit(720s)
  tab = open_paused()
  tab.click("Buoy yellow")
  expect tab.attribute("Paint", "aria-pressed") == "true"
  tab.press("7")
  tab.click("Ferry blue")
  expect tab.attribute("Repair", "aria-pressed") == "true"

  click_at(tab, 97.0, 97.0)
  wait(100ms)
  expect tab.is_visible("Cancel 1 order") and not tab.has_text(css(".inspector"), "sheet")
  tab.click("Play")
  point(tab, 97.0, 97.0)
  for _ in 0..3 {
    wait(3s)
    expect tab.has_text(css(".inspector p"), "Under a sheet.") and tab.count(css(".toast")) == 0
  }

  wait(3s)
  expect tab.is_visible("No orders")
  expect tab.texts(css(".inspector p")) == ["Dry, so nothing is happening."]
  expect tab.texts(css(".inspector dd"))[0] == "Ferry blue, 99% sound"
}

test "a drag with Repair orders each patch once, and has the usual notice when the list is full" {
  set_time_limit(720s)
  tab = open_paused()
  tab.click("Repair")
  drag_along(tab, [(100.0, 72.0), (128.0, 72.0), (100.0, 72.0)])
  wait(100ms)
  expect tab.is_visible("Cancel 8 orders") and tab.count(css(".toast")) == 0

  fill_the_list(tab)
  wait_for_notices_to_go(tab)
  expect tab.count(css(".toast")) == 0
  tab.click("Repair")
  click_at(tab, 97.0, 97.0)
  wait(100ms)
  expect tab.is_visible("Cancel 150 orders")
  expect tab.is_visible("The crew has all the orders that it can remember.")
}

const held_up = "A repair is waiting for the gale to pass."

test "the page says that a repair is waiting, until it's canceled or the gale has passed" {
  set_time_limit(720s)
  tab = open_paused()
  tab.click("Fast forward")
  wait(62s / 5)
  tab.click("Repair")
  expect not tab.is_visible(held_up)
  click_at(tab, 97.0, 97.0)
  wait(100ms)
  expect tab.is_visible(held_up)
  tab.click("Cancel 1 order")
  wait(100ms)
  expect not tab.is_visible(held_up)

  click_at(tab, 97.0, 97.0)
  wait(100ms)
  while tab.has_text(css(".forecast"), "Gale") {
    expect tab.is_visible(held_up) and not tab.has_text(css(".inspector"), "sheet")
    wait(200ms)
  }

  expect not tab.is_visible(held_up)
  wait(1s)
  expect tab.has_text(css(".inspector"), "Under a sheet.")
  tab.click("Pause")
  tab.click("Cancel 1 order")
  point(tab, 97.0, 97.0)
  wait(100ms)
  expect tab.is_visible("No orders") and not tab.has_text(css(".inspector"), "sheet")
}

const nothing_worn = "No steel there is worn enough to plate."
