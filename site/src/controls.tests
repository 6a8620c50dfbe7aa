// The mouse and the finger. keys.tests has the keyboard.
import test_tabs { css, wait }
import ./helpers/page { drag_along, open_paused, open_world, pixel_of, point, tap_at }
import ./helpers/picture { look }

with test_tabs

test "zooming and looking around move the view, and order nothing" {
  set_time_limit(720s)
  tab = open_world(is_drawn: true)
  expect look(tab, 160.0, 30.0).is_blue()
  tab.click("Look")
  tab.click("Zoom in")

  // This brings the cream paint of the east tower's leg to where there was sky.
  drag_along(tab, [(286.0, 60.0), (160.0, 30.0)])
  wait(100ms)
  expect look(tab, 160.0, 30.0).r > look(tab, 160.0, 30.0).b
  expect tab.is_disabled("No orders")
}

test "a pinch zooms, even with a tool in hand" {
  set_time_limit(720s)
  tab = open_world()
  tab.finger_down(css("canvas"), 160.0, 150.0)
  tab.finger_down(css("canvas"), 206.0, 150.0, finger: 2)
  expect tab.is_disabled("Zoom out")
  tab.finger_move(css("canvas"), 300.0, 150.0, finger: 2)
  tab.finger_up(finger: 2)
  tab.finger_move(css("canvas"), 160.0, 200.0)
  tab.finger_up()
  wait(100ms)
  expect tab.is_disabled("No orders") and not tab.is_disabled("Zoom out")
}

test "the wheel zooms, even with a tool in hand, and Show all brings back the first view" {
  set_time_limit(720s)
  tab = open_paused()
  expect tab.is_disabled("Zoom out")
  tab.scroll_by(css("canvas"), 0.0, -300.0)
  wait(100ms)
  expect not tab.is_disabled("Zoom out") and tab.is_visible("No orders")

  tab.click("Show all")
  tab.point_at(css("canvas"), 466.0, 104.0)
  wait(100ms)
  expect tab.is_disabled("Zoom out") and tab.has_text(css(".inspector"), "88% left")
}

test "a touch that's interrupted orders nothing more, and Undo takes back what it had ordered" {
  set_time_limit(720s)
  tab = open_paused()
  (still, from, to) = (pixel_of(95.0, 28.0), pixel_of(247.0, 24.0), pixel_of(247.0, 40.0))
  tab.finger_down(css("canvas"), still.0, still.1)
  tab.cancel_touch()
  wait(100ms)
  expect tab.is_visible("No orders")

  tab.finger_down(css("canvas"), from.0, from.1)
  tab.finger_move(css("canvas"), to.0, to.1)
  tab.cancel_touch()
  wait(100ms)
  expect tab.is_visible("Cancel 5 orders")
  tab.click("Undo")
  wait(100ms)
  expect tab.is_visible("No orders")
}

test "the inspector stays after a finger has lifted, and goes when a mouse leaves the picture" {
  set_time_limit(720s)
  tab = open_paused()
  tab.click("Look")
  tap_at(tab, 95.0, 28.0)
  wait(3s)
  expect tab.texts(css(".inspector dd"))[0] == "Harbor green, 82% sound"

  point(tab, 95.0, 28.0)
  wait(100ms)
  expect tab.count(css(".inspector")) == 1
  tab.hover("Wash")
  wait(100ms)
  expect tab.count(css(".inspector")) == 0
}
