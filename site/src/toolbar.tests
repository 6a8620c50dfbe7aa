import test_tabs { css, wait }
import ./helpers/page { click_at, drag_along, open_world, pass }
import ./helpers/picture { look, shows_near }

with test_tabs

test "a worker comes to scrape a rusty joint bare, and then paints it" {
  set_time_limit(720s)
  tab = open_world(is_drawn: true)
  expect look(tab, 226.0, 16.0).is_rust()
  expect not shows_near(tab, 220.5, 16.0, color => color.is_yellow())

  click_at(tab, 225.0, 15.0)
  pass(tab, 3s)
  expect look(tab, 226.0, 16.0).is_gray()
  expect shows_near(tab, 220.5, 16.0, color => color.is_yellow())

  tab.click("Signal red")
  click_at(tab, 225.0, 15.0)
  pass(tab, 2s)
  expect look(tab, 226.0, 16.0).is_red()
}

test "a drag chalks up a row of orders, which can be canceled" {
  set_time_limit(720s)
  tab = open_world(is_drawn: true)
  before = look(tab, 246.3, 72.0)
  drag_along(tab, [(237.0, 72.0), (255.0, 72.0)])
  wait(100ms)
  expect shows_near(tab, 246.3, 72.0, color => color.brightness() > before.brightness() + 80)

  tab.click("Cancel 5 orders")
  wait(100ms)
  expect tab.is_disabled("No orders")
  expect not shows_near(tab, 246.3, 72.0, color => color.brightness() > before.brightness() + 80)
}

test "zinc is bolted on until the store is empty" {
  set_time_limit(720s)
  tab = open_world(is_drawn: true)
  expect tab.texts(css(".stock")) == ["4"]
  tab.click("Zinc")
  for y in [25.0, 30.0, 35.0, 40.0, 45.0] { click_at(tab, 248.0, y) }
  pass(tab, 4s)
  expect tab.texts(css(".stock")) == ["0"]
  expect tab.is_visible("The zinc has run out. Another block is on its way.")
  expect look(tab, 248.0, 25.0).brightness() > 190 and look(tab, 248.0, 45.0).brightness() < 170
}
