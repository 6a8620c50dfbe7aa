// Helpers for tests that look at the picture.
import test_tabs { BrowserTab, css, open_blank_tab, wait }

// This window shows the whole bridge at two pixels to a patch.
pub fn open_page(has_touch_screen: Bool = false) -> BrowserTab {
  tab = open_blank_tab()
  tab.add_gpu()
  if has_touch_screen { tab.add_touch_screen() }
  tab.resize(672, 420)
  tab.set_frame_rate(10)
  tab.visit("/")
  tab
}

// The foreman is sent off, so that the crew stays where it is.
pub fn open_world(has_touch_screen: Bool = false) -> BrowserTab {
  tab = open_page(has_touch_screen: has_touch_screen)
  tab.click("Foreman")
  wait(300ms)
  tab
}

// Drawing is slow in a test, so only the last frame is drawn.
pub fn pass(tab: BrowserTab, time: Duration) {
  tab.set_gpu_drawing(false)
  wait(time - 100ms)
  tab.set_gpu_drawing(true)
  wait(100ms)
}

pub fn fast_forward(tab: BrowserTab, time: Duration) {
  tab.click("Fast forward")
  pass(tab, time / 5)
  tab.click("Play")
}

// The pixel at which the first view shows a place in the world.
pub fn pixel_of(x: F64, y: F64) -> (F64, F64) { ((x + 8.0) * 2.0, (y + 37.0) * 2.0) }

pub data Color { r: Int, g: Int, b: Int }

pub fn look(tab: BrowserTab, x: F64, y: F64) -> Color {
  (across, down) = pixel_of(x, y)
  color = tab.color_at(css("canvas"), across, down)
  Color { r: color.r, g: color.g, b: color.b }
}

pub fn Color.brightness(self) -> Int { (@r + @g + @b) / 3 }
pub fn Color.is_rust(self) -> Bool { @r > @g + 40 and @g > @b }
pub fn Color.is_green(self) -> Bool { @g > @r + 30 and @g >= @b }
pub fn Color.is_blue(self) -> Bool { @b > @r + 40 and @b > @g + 15 }
pub fn Color.is_red(self) -> Bool { @r > 2 * @g and @b >= @g }
pub fn Color.is_yellow(self) -> Bool { @r > @b + 90 and @g > @b + 80 }
pub fn Color.is_gray(self) -> Bool { (@r - @g).abs() < 14 and (@g - @b).abs() < 22 and @g > 110 }

// Whether this place, or one beside it, passes the test.
pub fn shows_near(tab: BrowserTab, x: F64, y: F64, is_wanted: fn(Color) -> Bool) -> Bool {
  [0.0, -1.0, 1.0].any(
    down => [0.0, -1.0, 1.0].any(across => is_wanted(look(tab, x + across, y + down)))
  )
}

pub fn point(tab: BrowserTab, x: F64, y: F64) {
  (across, down) = pixel_of(x, y)
  tab.point_at(css("canvas"), across, down)
}

pub fn touch(tab: BrowserTab, x: F64, y: F64) {
  point(tab, x, y)
  tab.pointer_down()
  tab.pointer_up()
}

// Pinches in as far as it goes, to 14 pixels to a patch. The place stays where it was on the
// screen.
pub fn zoom_in_on(tab: BrowserTab, x: F64, y: F64) {
  (across, down) = pixel_of(x, y)
  tab.finger_down(css("canvas"), across, down)
  tab.finger_down(css("canvas"), across + 10.0, down, finger: 2)
  tab.finger_move(css("canvas"), across + 70.0, down, finger: 2)
  tab.finger_up(finger: 2)
  tab.finger_up()
}

// The pixels of a rectangle, row by row, by their offsets from a place that's been zoomed in on.
pub fn look_closely(
  tab: BrowserTab,
  x: F64,
  y: F64,
  across: (Int, Int),
  down: (Int, Int),
) -> List<Color> {
  var colors = List<Color>()
  for row in down.0..down.1 {
    for column in across.0..across.1 {
      colors.push(look(tab, x + F64(column) / 2.0, y + F64(row) / 2.0))
    }
  }

  colors
}
