// Helpers for tests that look at the picture.
import test_tabs { BrowserTab, css }
import ./page { pixel_of }

pub data Color { r: Int, g: Int, b: Int }

pub fn look(tab: BrowserTab, x: F64, y: F64) -> Color {
  (across, down) = pixel_of(x, y)
  color = tab.color_at(css("canvas"), across, down)
  Color { r: color.r, g: color.g, b: color.b }
}

pub fn Color.brightness(self) -> Int { (@r + @g + @b) / 3 }
pub fn Color.is_rust(self) -> Bool { @r > @g + 40 and @g > @b }
pub fn Color.is_green(self) -> Bool { @g > @r + 30 and @g >= @b }
pub fn Color.is_blue(self) -> Bool { @b > @r + 40 and @b > @g + 15 }
pub fn Color.is_red(self) -> Bool { @r > 2 * @g and @b >= @g }
pub fn Color.is_yellow(self) -> Bool { @r > @b + 90 and @g > @b + 80 }
pub fn Color.is_gray(self) -> Bool { (@r - @g).abs() < 14 and (@g - @b).abs() < 22 and @g > 110 }

// Whether this place, or one beside it, passes the test.
pub fn shows_near(tab: BrowserTab, x: F64, y: F64, is_wanted: fn(Color) -> Bool) -> Bool {
  [0.0, -1.0, 1.0].any(
    down => [0.0, -1.0, 1.0].any(across => is_wanted(look(tab, x + across, y + down)))
  )
}

// Pinches in as far as it goes, to 14 pixels to a patch. The place stays where it was on the
// screen.
pub fn zoom_in_on(tab: BrowserTab, x: F64, y: F64) {
  (across, down) = pixel_of(x, y)
  tab.finger_down(css("canvas"), across, down)
  tab.finger_down(css("canvas"), across + 10.0, down, finger: 2)
  tab.finger_move(css("canvas"), across + 70.0, down, finger: 2)
  tab.finger_up(finger: 2)
  tab.finger_up()
}

// The pixels of a rectangle, row by row, by their offsets from a place that's been zoomed in on.
pub fn look_closely(
  tab: BrowserTab,
  x: F64,
  y: F64,
  across: (Int, Int),
  down: (Int, Int),
) -> List<Color> {
  var colors = List<Color>()
  for row in down.0..down.1 {
    for column in across.0..across.1 {
      colors.push(look(tab, x + F64(column) / 2.0, y + F64(row) / 2.0))
    }
  }

  colors
}
