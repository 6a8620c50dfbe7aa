import shading { vec2 }
import test_tabs { BoundingBox, BrowserTab, becomes_true, css, wait }
import ./helpers/page { click_at, fast_forward, open_paused, open_world, point }
import ./camera { Camera }

with test_tabs

test "keys choose tools, views and speeds, and open the help" {
  set_time_limit(720s)
  tab = open_world()
  for key in ["3", "c", "p"] { tab.press(key) }
  tab.key_down("+")  // `press` would read a plus as the join in a chord.
  tab.key_up("+")
  expect ["Wash", "Charge", "Pause"].all(name => tab.attribute(name, "aria-pressed") == "true")
  expect tab.texts(css(".advice"))[0].starts_with("Hose the salt off.")
  expect not tab.is_disabled("Zoom out")
  tab.press("p")
  expect tab.attribute("Play", "aria-pressed") == "true"

  tab.press("?")
  expect tab.is_visible("Scrape, wash, let it dry, then paint.")
  tab.click("Back to work")
  expect not tab.is_visible("Scrape, wash, let it dry, then paint.")
}

test "the controls fit on a phone" {
  set_time_limit(720s)
  tab = open_world()
  tab.resize(360, 740)
  for panel in [".almanac", ".books", ".tools"] {
    edges = tab.bounding_box(css(panel))
    expect edges.x >= 0.0 and edges.x + edges.width <= 360.0 and edges.y + edges.height <= 740.0
  }
}

test "the advice for Wash and Paint, and the help, say to let the steel dry" {
  set_time_limit(720s)
  tab = open_world()
  tab.resize(390, 760)
  for tool in ["Wash", "Paint"] {
    tab.click(tool)
    expect tab.has_text(css(".advice"), "let the steel dry before painting")
  }

  tab.click("Help")
  expect tab.has_text(css(".help"), "let the steel dry before painting")
}

test "the advice for Plate, and the help, say how worn a patch has to be" {
  set_time_limit(720s)
  tab = open_world()
  tab.resize(390, 760)
  tab.click("Plate")
  expect tab.has_text(css(".advice"), "less than 90% of its steel")
  tab.click("Help")
  expect tab.has_text(css(".help"), "less than 90% of its steel")
}

test "the advice for Repair, and the help, explain it and warn of the rust beside it" {
  set_time_limit(720s)
  tab = open_world()
  tab.click("Repair")
  tab.click("Help")
  for place in [".advice", ".help"] {
    for words in ["a sheet", "dries and paints", "creeps back from any that's left beside it"] {
      expect tab.has_text(css(place), words)
    }
  }
}

test "the advice for Scrape, and the help, mention Undo" {
  set_time_limit(720s)
  tab = open_world()
  expect tab.has_text(css(".advice"), "Undo takes back a slip")
  tab.click("Help")
  for words in ["the key U", "with Scrape, for 20 seconds", "Undo a scrape"] {
    expect tab.has_text(css(".help"), words)
  }
}

test "a repair lasts if it's painted when the steel reads as the help says that it should" {
  set_time_limit(720s)
  tab = open_world()
  tab.click("Help")
  expect tab.count(css(".help q")) == 1
  dry = tab.texts(css(".help q"))[0]
  tab.click("Back to work")

  for tool in ["Scrape", "Wash"] {
    tab.click(tool)
    click_at(tab, 225.0, 15.0)
    wait(1500ms)
  }

  expect not tab.has_text(css(".inspector p"), dry)
  expect becomes_true(30s, () => tab.has_text(css(".inspector p"), dry))
  tab.click("Paint")
  click_at(tab, 225.0, 15.0)
  tab.click("Fast forward")
  point(tab, 225.0, 15.0)
  wait(3m / 5)
  expect tab.texts(css(".inspector dd"))[0] == "Signal red, 92% sound"
}

test "on a phone, each tool's advice is whole and covers no button" {
  set_time_limit(720s)
  tab = open_world()
  tab.resize(390, 760)
  for tool in ["Look", "Scrape", "Wash", "Paint", "Zinc", "Plate", "Repair"] {
    tab.click(tool)
    edges = tab.bounding_box(css(".advice"))
    expect edges.x >= 0.0 and edges.x + edges.width <= 390.0 and edges.height > 0.0
    expect not tab.overflows_horizontally(css(".advice"))
    for buttons in [css("header"), css(".tools"), "Zoom in", "Zoom out", "Show all"] {
      expect not edges.overlaps(tab.bounding_box(buttons))
    }
  }
}

test "on a small phone that's turned sideways, the zoom buttons cover no paint" {
  set_time_limit(720s)
  tab = open_world()
  tab.resize(568, 320)
  expect not tab.bounding_box("Zoom in").overlaps(tab.bounding_box("Buoy yellow"))
}

// The pixel at which a window of this size first shows a place in the world.
fn pixel_in(width: Int, height: Int, x: F32, y: F32) -> (F64, F64) {
  var camera = Camera()
  camera.resize(F32(width) / F32(height), F32(height))
  uv = (vec2(x, y) - camera.view().top_left) / camera.view().size
  (F64(uv.x) * F64(width), F64(uv.y) * F64(height))
}

// Whether the page finds steel at this pixel, with no panel in the way.
fn is_open_steel(tab: BrowserTab, at: (F64, F64)) -> Bool {
  box = BoundingBox { x: at.0, y: at.1, width: 1.0, height: 1.0 }
  if [".almanac", ".tools"].any(name => tab.bounding_box(css(name)).overlaps(box)) { return false }
  tab.point_at(css("canvas"), at.0, at.1)
  wait(100ms)
  tab.count(css(".inspector")) == 1
}

test "a phone on its side shows the towers' heads below the weather, and their feet above the tools" {
  set_time_limit(720s)
  tab = open_paused()
  tab.click("Charge")  // A legend makes the panel taller.
  for (width, height) in [(760, 360), (568, 320), (667, 375), (915, 412)] {
    tab.resize(width, height)
    wait(100ms)
    expect is_open_steel(tab, pixel_in(width, height, 73, 10.6))
    expect is_open_steel(tab, pixel_in(width, height, 97, 103.2))
    expect not is_open_steel(tab, pixel_in(width, height, 84, 108))
  }
}

test "a phone on its side shows the line's state, and advice that a tap goes through" {
  set_time_limit(720s)
  tab = open_paused()
  for (width, height) in [(760, 360), (568, 320)] {
    tab.resize(width, height)
    tab.click("Wash")
    wait(100ms)
    expect tab.is_visible("Open") and tab.has_text(css(".advice"), "scrape first")

    // This is the foot of the west tower, which the advice lies over.
    (x, y) = pixel_in(width, height, 97, 99)
    expect tab.bounding_box(css(".advice")).overlaps(BoundingBox { x, y, width: 1.0, height: 1.0 })
    tab.finger_down(css("canvas"), x, y)
    tab.finger_up()
    wait(100ms)
    tab.click("Cancel 1 order")
  }
}

// Whether the advice shows for the next five seconds, and has gone five seconds after that.
fn advises_for_a_while(tab: BrowserTab) -> Bool {
  for _ in 0..=5 {
    if not tab.is_visible(css(".advice")) { return false }
    wait(1s)
  }

  wait(4s)
  not tab.is_visible(css(".advice"))
}

test "a short window shows the advice at the start, and however a tool is chosen" {
  set_time_limit(720s)
  tab = open_world()
  tab.click("Fast forward")
  expect advises_for_a_while(tab)

  tab.click("Pause")
  for label in ["Scrape", "Look", "Buoy yellow"] {
    tab.click(label)
    expect advises_for_a_while(tab)
  }

  // A second choice gets its own time, and time that the tab is hidden doesn't count.
  tab.press("5")
  wait(4s)
  tab.press("3")
  tab.hide()
  wait(20s)
  tab.show()
  expect advises_for_a_while(tab)

  tab.resize(672, 561)
  expect tab.is_visible(css(".advice"))
}

test "a phone on its side shows the line slow, and then close" {
  set_time_limit(720s)
  tab = open_world()
  tab.click("Fast forward")
  for state in ["Slow", "Closed"] {
    expect becomes_true(15m / 5, () => tab.is_visible(state))
    for (width, height) in [(760, 360), (568, 320)] {
      tab.resize(width, height)
      expect tab.is_visible(state)
    }
  }
}

fn is_inside(box: BoundingBox, width: Int, height: Int) -> Bool {
  0.0 <= box.x <= F64(width) - box.width and 0.0 <= box.y <= F64(height) - box.height
}

// What's wrong with the page's layout in a window of this size.
fn faults_at(tab: BrowserTab, width: Int, height: Int, also: [Text] = []) -> List<Text> {
  tab.resize(width, height)
  tab.click("Paint")  // This has the longest advice.
  tab.point_at(css("canvas"), F64(width) / 2.0, F64(height) / 2.0)
  wait(100ms)

  var faults = List<Text>()
  if not (tab.is_visible("The line") and tab.is_visible("Open")) { faults.push("no line's state") }
  if not tab.is_visible(css(".advice")) { return ["{width} by {height}: no advice"] + faults }
  if tab.overflows_horizontally(css(".tool", text: "Scrape")) { faults.push("a label is cut off") }
  if not tab.is_visible("Undo") or tab.overflows_horizontally(css(".crew")) {
    faults.push("no room for Undo")
  }

  names = [".almanac", ".books", ".inspector", ".advice", ".tools"][..] + also + [".zoom button"]
  for k, name in names {
    if tab.overflows_horizontally(css(name)) { faults.push("{name} is cut off") }
    for box in tab.bounding_boxes(css(name)) {
      if not is_inside(box, width, height) { faults.push("{name} is outside the window") }
      for other in names[..k] {
        if box.overlaps(tab.bounding_box(css(other))) { faults.push("{name} covers {other}") }
      }
    }
  }

  faults.map(fault => "{width} by {height}: {fault}")
}

// These are common phones, and the sizes on each side of the style sheet's breaks.
const windows = [
  (320, 568), (360, 640), (375, 667), (412, 915), (600, 700), (560, 900), (561, 901), (420, 670),
  (768, 1024), (360, 760), (600, 959), (600, 960),
]

test "in any window, upright or sideways, every panel is whole and none covers another" {
  set_time_limit(720s)
  tab = open_world()
  tab.click("Charge")  // This has the longest legend.
  faults = windows.flat_map(((a, b)) => faults_at(tab, a, b) + faults_at(tab, b, a))
  expect faults.join("\n") == ""
}

test "in any window, the word that a repair is waiting is whole and covers nothing" {
  set_time_limit(2880s)
  tab = open_world()
  fast_forward(tab, 62s)
  for label in ["Pause", "Charge", "Repair"] { tab.click(label) }
  click_at(tab, 97.0, 97.0)
  faults = windows.flat_map(
    ((a, b)) => faults_at(tab, a, b, also: [".held-up"]) + faults_at(tab, b, a, also: [".held-up"])
  )
  expect faults.join("\n") == ""
}

fn any_overlap(tab: BrowserTab, first: Str, second: Str) -> Bool {
  others = tab.bounding_boxes(css(second))
  tab.bounding_boxes(css(first)).any(box => others.any(other => box.overlaps(other)))
}

test "a small upright phone shows the books, and its zoom buttons cover no tool" {
  set_time_limit(720s)
  tab = open_world(has_touch_screen: true)
  for (width, height) in [(375, 553), (360, 512), (320, 454)] {
    tab.resize(width, height)
    figures = tab.bounding_boxes(css(".books dd"))
    expect figures.size == 5 and tab.is_visible("Open")
    expect figures.all(figure => is_inside(figure, width, height))
    expect not any_overlap(tab, ".zoom button", ".tools button, .tools label")
  }
}

// From the smallest windows that the page is made for, in steps, and on each side of every break in
// the style sheet.
fn all_windows() -> List<(Int, Int)> {
  breaks: List<Int> = [360, 400, 500, 568, 640, 670, 901, 960]
  widths = List.filled_by(22, k => 320 + 33 * k) + breaks + breaks.map(at => at - 1)
  widths
    .flat_map(width => [320, 454, 560, 561, 900][..].map(height => (width, height)))
    .filter(((width, height)) => width >= 568 or height >= 454)
}

// The page has the longest legend, and says that a repair is waiting.
fn open_crowded(has_touch_screen: Bool) -> BrowserTab {
  tab = open_world(has_touch_screen: has_touch_screen)
  fast_forward(tab, 62s)
  for label in ["Pause", "Charge", "Repair"] { tab.click(label) }
  click_at(tab, 97.0, 97.0)
  wait(100ms)
  expect tab.is_visible(css(".held-up"))
  tab
}

fn other_panels(tab: BrowserTab) -> List<BoundingBox> {
  tab.bounding_boxes(css(".panel:not(.inspector), .zoom button"))
}

fn inspect_the_deck(tab: BrowserTab, width: Int, height: Int) {
  tab.point_at(css("canvas"), F64(width) * 0.4, pixel_in(width, height, 160, 70).1)
  wait(100ms)
  expect tab.count(css(".inspector")) == 1
}

// What's wrong with the books, the zoom buttons or the inspector in a window of this size.
fn crowding_at(tab: BrowserTab, width: Int, height: Int) -> List<Text> {
  tab.resize(width, height)
  tab.press("4")  // Paint has the longest advice.
  tab.point_at(css("canvas"), 2.0, 2.0)
  wait(100ms)
  expect tab.count(css(".inspector")) == 0
  without = other_panels(tab)
  inspect_the_deck(tab, width, height)

  var faults = List<Text>()
  if other_panels(tab) != without { faults.push("the inspector moves a panel") }
  shown = tab.bounding_boxes(css(".books, .books dd, .zoom button"))
  if not shown.all(box => is_inside(box, width, height)) {
    faults.push("something is outside the window")
  }

  if any_overlap(tab, ".books", ".panel:not(.books), .held-up, .advice, .zoom button") {
    faults.push("the books are covered")
  }

  if any_overlap(tab, ".zoom button", ".panel button, .panel label") {
    faults.push("a zoom button covers a control")
  }

  faults.map(fault => "{width} by {height}: {fault}")
}

fn crowding(has_touch_screen: Bool) -> Text {
  tab = open_crowded(has_touch_screen)
  all_windows().flat_map(((width, height)) => crowding_at(tab, width, height)).join("\n")
}

test "in every window, the books and zoom buttons are clear, and the inspector moves nothing" {
  set_time_limit(2880s)
  expect crowding(false) == ""
}

test "on a touch screen too, the books and zoom buttons are clear, and the inspector moves nothing" {
  set_time_limit(2880s)
  expect crowding(true) == ""
}

test "in half a screen, steel just below the weather's panel is inspected and takes a click" {
  set_time_limit(720s)
  tab = open_paused()
  tab.click("Salt")
  tab.resize(960, 600)
  wait(100ms)
  tab.point_at(css("canvas"), 231.0, 149.0)
  for _ in 0..5 {
    wait(100ms)
    expect tab.count(css(".inspector")) == 1
  }

  tab.pointer_down()
  tab.pointer_up()
  wait(100ms)
  expect tab.is_visible("Cancel 1 order")

  for width in [901, 960, 977] {
    tab.resize(width, 600)
    wait(100ms)
    expect not is_open_steel(tab, pixel_in(width, 600, 160, 30))
    without = other_panels(tab)
    expect is_open_steel(tab, pixel_in(width, 600, 160, 72)) and other_panels(tab) == without
  }
}

// Each step fails if the pointer finds anything but the picture there.
test "the pointer reaches the picture just outside whatever covers it, and through the inspector" {
  set_time_limit(720s)
  tab = open_crowded(false)
  for (tool, times) in [("Plate", 1), ("Zinc", 7)] {
    tab.click(tool)
    for _ in 0..times { click_at(tab, 248.0, 35.0) }
  }

  wait(500ms)
  expect tab.count(css(".toast")) == 2
  for (width, height) in [(960, 600), (672, 420), (375, 553), (390, 760)] {
    tab.resize(width, height)
    inspect_the_deck(tab, width, height)
    solid = other_panels(tab) + tab.bounding_boxes(css(".toast"))
    for box in solid + tab.bounding_boxes(css(".inspector, .advice, .held-up")) {
      (x, y) = (box.x + box.width / 2.0, box.y + box.height / 2.0)
      for (across, down) in [(x, y), (x, box.y + box.height + 2.0), (box.x - 2.0, y)] {
        pixel = BoundingBox { x: across - 1.0, y: down - 1.0, width: 2.0, height: 2.0 }
        if not solid.any(cover => cover.overlaps(pixel)) {
          tab.point_at(css("canvas"), across, down)
        }
      }
    }
  }
}

// To the nearest pixel.
fn top_left(tab: BrowserTab, target: Str) -> (F64, F64) {
  box = tab.bounding_box(target)
  (box.x.round(), box.y.round())
}

test "the tools and the zoom buttons are in their places in each layout" {
  set_time_limit(720s)
  has_touch_screen = each(false, true)
  tab = open_world(has_touch_screen: has_touch_screen)

  // A touch screen makes the tools taller, and only in a short window do the buttons stand on them.
  rise = if has_touch_screen { 20.0 } else { 0.0 }
  for (width, height, tools, zoom_in) in [
    (960, 600, (123.0, 524.0 - rise), (844.0, 556.0)),
    (390, 760, (8.0, 632.0 - rise), (274.0, 534.0)),
    (320, 568, (8.0, 440.0 - rise), (204.0, 342.0)),
    (568, 320, (22.0, 244.0 - rise), (452.0, 202.0 - rise)),
  ] {
    tab.resize(width, height)
    expect (top_left(tab, css(".tools")), top_left(tab, "Zoom in")) == (tools, zoom_in)
  }
}
