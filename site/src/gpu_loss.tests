// What the page does when the browser has no GPU, or takes it away.
import test_tabs { BrowserTab, css, open_tab, wait }
import ./helpers/page {
  asks_before_reload, click_at, open_paused, open_world, pass, point, start_drag,
}
import ./helpers/picture { look }
import ./helpers/refusals { drag_a_long_way }

with test_tabs

test "a browser with no GPU is told what it needs" {
  expect open_tab("/").is_visible("This page needs a browser that has WebGPU.")
}

test "a browser that never had a GPU is only told what it needs, however long it waits" {
  tab = open_tab("/")
  tab.set_frame_rate(1)
  wait(70s)
  expect tab.texts(css(".no-gpu")) == ["This page needs a browser that has WebGPU."]
  expect not asks_before_reload(tab)
}

test "the bridge is drawn again after the GPU is lost" {
  set_time_limit(720s)
  tab = open_world(is_drawn: true)
  tab.lose_gpu(missing_for: 1s)
  pass(tab, 3s)
  expect look(tab, 95.0, 35.0).is_green()
}

test "the bridge is drawn again if the GPU goes and comes back while the tab is hidden" {
  set_time_limit(720s)
  tab = open_world(is_drawn: true)
  tab.hide()
  tab.lose_gpu(missing_for: 1s)
  wait(5s)
  tab.show()
  wait(200ms)
  expect look(tab, 95.0, 35.0).is_green()
}

test "the player's work outlasts a long loss of the GPU" {
  set_time_limit(720s)
  tab = open_world()
  tab.click("Paint")
  click_at(tab, 225.0, 15.0)
  wait(3s)
  tab.lose_gpu(missing_for: 5s)
  wait(4s)
  expect tab.count(css(".no-gpu")) == 1
  wait(3s)
  point(tab, 225.0, 15.0)
  wait(100ms)
  expect tab.has_text(css(".inspector"), "Signal red")
}

const waiting =
  "The picture is lost for now, and the game is waiting for it. A reload would start again."

test "while the GPU is missing, the page says that the game is waiting, and guards a reload" {
  set_time_limit(720s)
  tab = open_paused()
  click_at(tab, 225.0, 15.0)
  wait(100ms)
  tab.lose_gpu(missing_for: 5s)
  wait(3s)
  expect tab.texts(css(".no-gpu")) == [waiting]
  expect asks_before_reload(tab)
}

test "the page says that it's waiting for all of any loss, and then the same game goes on" {
  set_time_limit(720s)
  tab = open_paused()
  click_at(tab, 225.0, 15.0)
  wait(100ms)
  for seconds in [1, 3, 5] {
    tab.lose_gpu(missing_for: 1s * seconds)
    for _ in 0..seconds * 4 {
      wait(250ms)
      expect tab.texts(css(".no-gpu")) == [waiting]
    }

    wait(2s)
    expect tab.count(css(".no-gpu")) == 0 and tab.is_visible("Cancel 1 order")
  }
}

// Does something while the page has no picture and no tools, and says whether it gave any orders.
fn orders_unseen(tab: BrowserTab, act: fn()) -> Bool {
  tab.lose_gpu(missing_for: 3s)
  wait(2500ms)
  expect tab.count(css(".no-gpu")) == 1
  act()
  wait(2500ms)
  not tab.is_disabled(css(".crew .cancel"))
}

test "a click while the GPU is missing doesn't scrape the unseen bridge" {
  set_time_limit(720s)
  tab = open_paused()
  expect not orders_unseen(tab, () => click_at(tab, 95.0, 25.0))
}

fn point_and_order_by_keys(tab: BrowserTab) {
  tab.press("shift+down")
  tab.press("o")
}

test "neither a drag nor a key gives an order while the GPU is missing" {
  set_time_limit(720s)
  tab = open_paused()
  expect not orders_unseen(tab, () => point_and_order_by_keys(tab))
  expect not orders_unseen(tab, () => drag_a_long_way(tab))

  point(tab, 160.0, 68.0)
  point_and_order_by_keys(tab)
  wait(100ms)
  expect tab.is_visible("Cancel 1 order")
}

test "no order is given from the moment that the GPU goes, even by a drag that's under way" {
  set_time_limit(720s)
  tab = open_paused()
  tab.lose_gpu(missing_for: 1s)
  wait(100ms)
  click_at(tab, 95.0, 25.0)
  wait(2500ms)
  expect tab.is_visible("No orders")

  start_drag(tab, [(160.0, 30.0), (160.0, 40.0)])
  expect not orders_unseen(tab, () => point(tab, 95.0, 25.0))
}
