// Helpers for tests of the page that need an order refused.
import test_tabs { BrowserTab, css, wait }
import /site/src/crew { Refusal }
import ./page { click_at, drag_along }

pub fn run_out_of_zinc(tab: BrowserTab) {
  tab.click("Zinc")
  for y in [25.0, 30.0, 35.0, 40.0, 45.0] { click_at(tab, 248.0, y) }
}

// This is over half of the orders that the crew can remember.
pub fn drag_a_long_way(tab: BrowserTab) {
  drag_along(tab, [(25.0, 72.0), (295.0, 72.0), (249.0, 98.0), (247.0, 30.0)])
}

pub fn fill_the_list(tab: BrowserTab) {
  for tool in ["Scrape", "Wash"] {
    tab.click(tool)
    drag_a_long_way(tab)
  }
}

// Paint is refused only where the list has been too full before.
pub fn provoke(tab: BrowserTab, refusal: Refusal) {
  match refusal {
    :no_zinc => run_out_of_zinc(tab)
    :too_many_orders => fill_the_list(tab)
    :unprepared => {
      tab.click("Paint")
      click_at(tab, 247.0, 30.0)
    }
    :nothing_worn => {
      tab.click("Plate")
      click_at(tab, 248.0, 35.0)
    }
  }

  wait(100ms)
  if tab.count(css(".crew .cancel"), showing: "Cancel") > 0 { tab.click(css(".crew .cancel")) }
  wait(100ms)
}

pub fn wait_for_notices_to_go(tab: BrowserTab) {
  tab.set_frame_rate(1)
  wait(5s)
  tab.set_frame_rate(10)
  wait(1s)
}
