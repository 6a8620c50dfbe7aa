import test_tabs { BrowserTab, css, wait }
import ./looking { open_world }

with test_tabs

// From the middle of the window to (224, 16), on the east tower's west head.
fn point_by_keys(tab: BrowserTab) {
  for _ in 0..16 { tab.press("shift+right") }
  for _ in 0..13 { tab.press("shift+up") }
  wait(100ms)
}

test "a rusty joint can be inspected and scraped with only the keyboard" {
  set_time_limit(720s)
  tab = open_world()
  tab.set_gpu_drawing(false)
  point_by_keys(tab)
  expect tab.count(css(".inspector")) == 1
  expect not tab.has_text(css(".inspector"), "0.0 g buried")

  tab.press("o")
  wait(3s)
  expect tab.has_text(css(".inspector"), "0.0 g buried")
}
