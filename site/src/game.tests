import test_tabs { BrowserTab, css, wait }
import ./looking { open_world, point, touch }

with test_tabs

// The world is paused, so that no order is done and no zinc is delivered.
fn open_paused() -> BrowserTab {
  tab = open_world()
  tab.set_gpu_drawing(false)
  tab.click("Pause")
  tab
}

fn run_out_of_zinc(tab: BrowserTab) {
  tab.click("Zinc")
  for y in [25.0, 30.0, 35.0, 40.0, 45.0] { touch(tab, 248.0, y) }
}

// Each of these drags is some 110 orders.
fn fill_the_list(tab: BrowserTab) {
  for tool in ["Scrape", "Wash"] {
    tab.click(tool)
    point(tab, 25.0, 72.0)
    tab.pointer_down()
    for (x, y) in [(295.0, 72.0), (249.0, 98.0), (247.0, 30.0)] { point(tab, x, y) }
    tab.pointer_up()
  }
}

test "a drag that's cut short says so, though the zinc has just run out" {
  set_time_limit(720s)
  tab = open_paused()
  run_out_of_zinc(tab)
  wait(1s)
  fill_the_list(tab)
  wait(100ms)
  expect tab.is_visible("The crew has all the orders that it can remember.")
}
