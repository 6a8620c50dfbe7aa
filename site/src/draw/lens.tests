import test_tabs { css, wait }
import /site/src/helpers/page { click_at, open_world, pass }
import /site/src/helpers/picture { Color, look, shows_near }

with test_tabs

fn is_pink(color: Color) -> Bool { color.r > color.b > color.g + 40 }

test "salt that's painted over still shows, and salt that's scraped and washed doesn't" {
  set_time_limit(720s)
  tab = open_world(is_drawn: true)
  for tool in ["Scrape", "Wash", "Paint"] {
    tab.click(tool)
    click_at(tab, 97.0, 97.0)
  }

  click_at(tab, 225.0, 15.0)
  tab.click("Look")
  tab.click("Salt")
  pass(tab, 5s)
  expect is_pink(look(tab, 226.0, 16.0))
  expect look(tab, 98.0, 96.0).brightness() < 100

  // The spray has left more salt low down than high up.
  expect look(tab, 236.0, 98.0).brightness() > look(tab, 236.0, 15.0).brightness() + 15
  expect tab.texts(css(".legend span")) == ["Outside", "Under paint or rust"]
}

test "charge shows wet steel, corrosion, and zinc whose reach shrinks as the steel dries" {
  set_time_limit(720s)
  tab = open_world(is_drawn: true)
  tab.click("Charge")
  wait(100ms)
  expect look(tab, 95.0, 25.0).is_blue()
  expect shows_near(tab, 226.0, 16.0, color => color.is_rust())
  expect look(tab, 206.0, 32.0).is_green()

  pass(tab, 5s)
  expect not look(tab, 95.0, 25.0).is_blue() and not look(tab, 206.0, 32.0).is_green()
  expect look(tab, 200.0, 34.6).is_green()  // Water has gathered in the joint.
}
