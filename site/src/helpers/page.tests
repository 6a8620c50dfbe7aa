// Helpers for tests that play the game on the page. Places are in patches.
import test_tabs { BrowserTab, css, open_blank_tab, wait }

// ## Opening it, and letting time pass

// This window shows the whole bridge at two pixels to a patch. Drawing is slow in a test, so only
// one that looks at the picture asks for it.
pub fn open_page(is_drawn: Bool = false, has_touch_screen: Bool = false) -> BrowserTab {
  tab = open_blank_tab()
  tab.add_gpu()
  if has_touch_screen { tab.add_touch_screen() }
  tab.resize(672, 420)
  tab.set_frame_rate(10)
  tab.set_gpu_drawing(is_drawn)
  tab.visit("/")
  tab
}

// The foreman is sent off, so that the crew stays where it is, and three frames go by.
pub fn open_world(is_drawn: Bool = false, has_touch_screen: Bool = false) -> BrowserTab {
  tab = open_page(is_drawn: is_drawn, has_touch_screen: has_touch_screen)
  tab.click("Foreman")
  wait(300ms)
  tab
}

// The world is paused too, so that no order is done and no zinc is delivered.
pub fn open_paused() -> BrowserTab {
  tab = open_world()
  tab.click("Pause")
  tab
}

// The world is ten seconds old, counting the three frames that it takes to open.
pub fn open_at_ten_seconds() -> BrowserTab {
  tab = open_world()
  wait(9700ms)
  tab
}

// Waits, and draws only the last frame.
pub fn pass(tab: BrowserTab, time: Duration) {
  tab.set_gpu_drawing(false)
  wait(time - 100ms)
  tab.set_gpu_drawing(true)
  wait(100ms)
}

// `time` is the world's.
pub fn fast_forward(tab: BrowserTab, time: Duration, is_drawn: Bool = false) {
  tab.click("Fast forward")
  if is_drawn { pass(tab, time / 5) } else { wait(time / 5) }
  tab.click("Play")
}

// ## The mouse and the finger

// The pixel at which the first view shows a place in the world.
pub fn pixel_of(x: F64, y: F64) -> (F64, F64) { ((x + 8.0) * 2.0, (y + 37.0) * 2.0) }

pub fn point(tab: BrowserTab, x: F64, y: F64) {
  (across, down) = pixel_of(x, y)
  tab.point_at(css("canvas"), across, down)
}

pub fn click_at(tab: BrowserTab, x: F64, y: F64) { drag_along(tab, [(x, y)]) }

pub fn drag_along(tab: BrowserTab, path: [(F64, F64)]) {
  start_drag(tab, path)
  tab.pointer_up()
}

// This leaves the mouse's button down.
pub fn start_drag(tab: BrowserTab, path: [(F64, F64)]) {
  point(tab, path[0].0, path[0].1)
  tab.pointer_down()
  for (x, y) in path[1..] { point(tab, x, y) }
}

pub fn tap_at(tab: BrowserTab, x: F64, y: F64) {
  (across, down) = pixel_of(x, y)
  tab.finger_down(css("canvas"), across, down)
  tab.finger_up()
}

// The east tower's leg is sound from y = 25 to 57, and worn at 61 and 65.
pub fn start_down_the_leg(tab: BrowserTab) {
  start_drag(tab, [(248.0, 25.0), (248.0, 45.0)])
  wait(200ms)
}

// ## Reading it

pub fn paint_at(tab: BrowserTab, x: F64, y: F64) -> Text {
  point(tab, x, y)
  wait(100ms)
  tab.texts(css(".inspector dd"))[0]
}

// This reloads the page.
pub fn asks_before_reload(tab: BrowserTab) -> Bool {
  asked = tab.browser_messages().count(message => message == "Leave site?")
  tab.reload()
  tab.browser_messages().count(message => message == "Leave site?") > asked
}
