import test_tabs { BrowserTab, css, wait }
import ./helpers/page { click_at, open_paused, open_world, pixel_of, point }

with test_tabs

test "keys choose tools, views and speeds, and open the help" {
  set_time_limit(720s)
  tab = open_world()
  for key in ["3", "c", "p"] { tab.press(key) }
  tab.key_down("+")  // `press` would read a plus as the join in a chord.
  tab.key_up("+")
  expect ["Wash", "Charge", "Pause"].all(name => tab.attribute(name, "aria-pressed") == "true")
  expect tab.texts(css(".advice"))[0].starts_with("Hose the salt off.")
  expect not tab.is_disabled("Zoom out")
  tab.press("p")
  expect tab.attribute("Play", "aria-pressed") == "true"

  tab.press("?")
  expect tab.is_visible("Scrape, wash, let it dry, then paint.")
  tab.click("Back to work")
  expect not tab.is_visible("Scrape, wash, let it dry, then paint.")
}

test "F and P each choose their speed or go back to Play, and S and E choose their views" {
  set_time_limit(720s)
  tab = open_paused()
  for (key, chosen) in [
    ("f", "Fast forward"), ("f", "Play"), ("p", "Pause"), ("f", "Fast forward"), ("p", "Pause"),
    ("p", "Play"), ("s", "Salt"), ("e", "Eye"),
  ] {
    tab.press(key)
    expect tab.attribute(chosen, "aria-pressed") == "true"
  }
}

// From the middle of the window to (224, 16), on the east tower's west head.
fn point_by_keys(tab: BrowserTab) {
  for _ in 0..16 { tab.press("shift+right") }
  for _ in 0..13 { tab.press("shift+up") }
  wait(100ms)
}

test "a rusty joint can be inspected and scraped with only the keyboard" {
  set_time_limit(720s)
  tab = open_world()
  point_by_keys(tab)
  expect tab.count(css(".inspector")) == 1
  expect not tab.has_text(css(".inspector"), "0.0 g buried")

  tab.press("o")
  wait(3s)
  expect tab.has_text(css(".inspector"), "0.0 g buried")
}

// What the page says of the orders, the zinc and the steel, and then cancels the orders.
fn outcome(tab: BrowserTab) -> List<Text> {
  wait(100ms)
  said = tab.texts(css(".crew .cancel, .stock, .inspector"))
  if not tab.is_disabled(css(".crew .cancel")) { tab.click(css(".crew .cancel")) }
  point(tab, 160.0, 68.0)
  wait(100ms)
  said
}

fn cursor_at(tab: BrowserTab) -> (F64, F64) {
  box = tab.bounding_box(css(".cursor"))
  ((box.x + box.width / 2.0).round(), (box.y + box.height / 2.0).round())
}

test "the keys' cursor shows where they point, stays in the window, and yields to the mouse" {
  set_time_limit(720s)
  tab = open_world()
  expect tab.count(css(".cursor")) == 0
  point_by_keys(tab)
  expect cursor_at(tab) == pixel_of(224.0, 16.0)
  for _ in 0..20 { tab.press("shift+up") }
  expect cursor_at(tab).1 == 0.0

  point(tab, 160.0, 30.0)
  expect tab.count(css(".cursor")) == 0
}

test "with any tool or none, the keys do just what a click does" {
  set_time_limit(720s)
  tab = open_paused()
  for label in ["Look"] + Tool.all.map(tool => tool.label) {
    tab.click(label)
    click_at(tab, 224.0, 16.0)
    by_mouse = outcome(tab)
    point_by_keys(tab)
    tab.press("o")
    expect outcome(tab) == by_mouse
    expect by_mouse.has(if label == "Look" { "No orders" } else { "Cancel 1 order" })
  }
}

test "a key that's held down gives one order" {
  set_time_limit(720s)
  tab = open_world()
  tab.click("Zinc")
  point_by_keys(tab)
  tab.key_down("o")
  for _ in 0..2 { tab.key_repeat("o") }
  tab.key_up("o")
  wait(100ms)
  expect tab.texts(css(".stock")) == ["3"]
}
