// How the panels fit windows of every size. style.css has the layouts.
import shading { vec2 }
import test_tabs { BoundingBox, BrowserTab, becomes_true, css, wait }
import ./camera { Camera }
import ./helpers/page { click_at, fast_forward, open_paused, open_world }

with test_tabs

// ## The windows

// The first width or height on the far side of each of the style sheet's breaks.
const width_breaks: List<Int> = [360, 400, 500, 640, 670, 901, 960]
const height_break = 561

// The smallest windows that the page is made for.
const least_upright = (320, 454)
const least_sideways = (568, 320)

// Common phones and tablets, and a few more that are near a break, both ways up.
fn common_windows() -> List<(Int, Int)> {
  upright: List<(Int, Int)> = [
    (320, 568), (360, 640), (375, 667), (412, 915), (600, 700), (560, 900), (561, 901), (420, 670),
    (768, 1024), (360, 760), (600, 959), (600, 960),
  ]

  upright.flat_map(((a, b)) => [(a, b), (b, a)])
}

// Those, and others in steps from the smallest, and on each side of every break.
fn all_windows() -> List<(Int, Int)> {
  edges = width_breaks + [least_sideways.0]
  widths = List.filled_by(22, k => least_upright.0 + 33 * k) + edges + edges.map(at => at - 1)
  heights: List<Int> = [least_sideways.1, least_upright.1, height_break - 1, height_break, 900]
  grid = widths
    .flat_map(width => heights.map(height => (width, height)))
    .filter(((width, height)) => width >= least_sideways.0 or height >= least_upright.1)
  Set.of(grid + common_windows()).keys()
}

expect (common_windows().size, all_windows().size) == (24, 196)

// A line for each fault that `check` finds in each window.
fn sweep(tab: BrowserTab, windows: [(Int, Int)], check: fn(Int, Int) -> List<Text>) -> Text {
  var lines = List<Text>()
  for (width, height) in windows {
    tab.resize(width, height)
    for fault in check(width, height) { lines.push("{width} by {height}: {fault}") }
  }

  lines.join("\n")
}

// The page has the longest legend, and says that a repair is waiting.
fn open_crowded(has_touch_screen: Bool = false) -> BrowserTab {
  tab = open_world(has_touch_screen: has_touch_screen)
  fast_forward(tab, 62s)
  for label in ["Pause", "Charge", "Repair"] { tab.click(label) }
  click_at(tab, 97.0, 97.0)
  wait(100ms)
  expect tab.is_visible(css(".held-up"))
  tab
}

// The pixel at which a window of this size first shows a place in the world.
fn pixel_in(width: Int, height: Int, x: F32, y: F32) -> (F64, F64) {
  var camera = Camera()
  camera.resize(F32(width) / F32(height), F32(height))
  uv = (vec2(x, y) - camera.view().top_left) / camera.view().size
  (F64(uv.x) * F64(width), F64(uv.y) * F64(height))
}

fn is_inside(box: BoundingBox, width: Int, height: Int) -> Bool {
  0.0 <= box.x <= F64(width) - box.width and 0.0 <= box.y <= F64(height) - box.height
}

fn any_overlap(tab: BrowserTab, first: Str, second: Str) -> Bool {
  others = tab.bounding_boxes(css(second))
  tab.bounding_boxes(css(first)).any(box => others.any(other => box.overlaps(other)))
}

fn other_panels(tab: BrowserTab) -> List<BoundingBox> {
  tab.bounding_boxes(css(".panel:not(.inspector), .zoom button"))
}

fn inspect_the_deck(tab: BrowserTab, width: Int, height: Int) {
  tab.point_at(css("canvas"), F64(width) * 0.4, pixel_in(width, height, 160, 70).1)
  wait(100ms)
  expect tab.count(css(".inspector")) == 1
}

// Whether the page finds steel at this pixel, with no panel in the way.
fn is_open_steel(tab: BrowserTab, at: (F64, F64)) -> Bool {
  box = BoundingBox { x: at.0, y: at.1, width: 1.0, height: 1.0 }
  if [".almanac", ".tools"].any(name => tab.bounding_box(css(name)).overlaps(box)) { return false }
  tab.point_at(css("canvas"), at.0, at.1)
  wait(100ms)
  tab.count(css(".inspector")) == 1
}

// ## Every window
// In the smallest, the inspector, the advice and the word that a repair is waiting may overlap.

// What's wrong with the books, the zoom buttons or the inspector.
fn crowding(tab: BrowserTab, width: Int, height: Int) -> List<Text> {
  tab.press("4")  // Paint has the longest advice.
  tab.point_at(css("canvas"), 2.0, 2.0)
  wait(100ms)
  expect tab.count(css(".inspector")) == 0
  without = other_panels(tab)
  inspect_the_deck(tab, width, height)

  var faults = List<Text>()
  if other_panels(tab) != without { faults.push("the inspector moves a panel") }
  shown = tab.bounding_boxes(css(".books, .books dd, .zoom button"))
  if not shown.all(box => is_inside(box, width, height)) {
    faults.push("something is outside the window")
  }

  if any_overlap(tab, ".books", ".panel:not(.books), .held-up, .advice, .zoom button") {
    faults.push("the books are covered")
  }

  if any_overlap(tab, ".zoom button", ".panel button, .panel label") {
    faults.push("a zoom button covers a control")
  }

  faults
}

test "in every window, the books and zoom buttons are clear, and the inspector moves nothing" {
  set_time_limit(2880s)
  tab = open_crowded()
  expect sweep(tab, all_windows(), (width, height) => crowding(tab, width, height)) == ""
}

test "on a touch screen too, the books and zoom buttons are clear, and the inspector moves nothing" {
  set_time_limit(2880s)
  tab = open_crowded(has_touch_screen: true)
  expect sweep(tab, all_windows(), (width, height) => crowding(tab, width, height)) == ""
}

test "a small upright phone shows the books, and its zoom buttons cover no tool" {
  set_time_limit(720s)
  tab = open_world(has_touch_screen: true)
  for (width, height) in [(375, 553), (360, 512), (320, 454)] {
    tab.resize(width, height)
    figures = tab.bounding_boxes(css(".books dd"))
    expect figures.size == 5 and tab.is_visible("Open")
    expect figures.all(figure => is_inside(figure, width, height))
    expect not any_overlap(tab, ".zoom button", ".tools button, .tools label")
  }
}

// ## Common windows, in which nothing may overlap

// What's missing, cut off or covered. `also` names any other things that are showing.
fn overlaps(tab: BrowserTab, width: Int, height: Int, also: [Text] = []) -> List<Text> {
  tab.click("Paint")  // This has the longest advice.
  tab.point_at(css("canvas"), F64(width) / 2.0, F64(height) / 2.0)
  wait(100ms)

  var faults = List<Text>()
  if not (tab.is_visible("The line") and tab.is_visible("Open")) { faults.push("no line's state") }
  if not tab.is_visible(css(".advice")) { return faults + ["no advice"] }
  if tab.overflows_horizontally(css(".tool", text: "Scrape")) { faults.push("a label is cut off") }
  if not tab.is_visible("Undo") or tab.overflows_horizontally(css(".crew")) {
    faults.push("no room for Undo")
  }

  names = [".almanac", ".books", ".inspector", ".advice", ".tools"][..] + also + [".zoom button"]
  for k, name in names {
    if tab.overflows_horizontally(css(name)) { faults.push("{name} is cut off") }
    for box in tab.bounding_boxes(css(name)) {
      if not is_inside(box, width, height) { faults.push("{name} is outside the window") }
      for other in names[..k] {
        if box.overlaps(tab.bounding_box(css(other))) { faults.push("{name} covers {other}") }
      }
    }
  }

  faults
}

test "in a common window, upright or sideways, every panel is whole and none covers another" {
  set_time_limit(720s)
  tab = open_world()
  tab.click("Charge")  // This has the longest legend.
  expect sweep(tab, common_windows(), (width, height) => overlaps(tab, width, height)) == ""
}

test "in a common window, the word that a repair is waiting is whole and covers nothing" {
  set_time_limit(2880s)
  tab = open_crowded()
  word: List<Text> = [".held-up"]
  expect sweep(tab, common_windows(), (width, height) => overlaps(tab, width, height, also: word))
    == ""
}

test "the controls fit on a phone" {
  set_time_limit(720s)
  tab = open_world()
  tab.resize(360, 740)
  for panel in [".almanac", ".books", ".tools"] {
    edges = tab.bounding_box(css(panel))
    expect edges.x >= 0.0 and edges.x + edges.width <= 360.0 and edges.y + edges.height <= 740.0
  }
}

test "on a phone, each tool's advice is whole and covers no button" {
  set_time_limit(720s)
  tab = open_world()
  tab.resize(390, 760)
  for tool in ["Look", "Scrape", "Wash", "Paint", "Zinc", "Plate", "Repair"] {
    tab.click(tool)
    edges = tab.bounding_box(css(".advice"))
    expect edges.x >= 0.0 and edges.x + edges.width <= 390.0 and edges.height > 0.0
    expect not tab.overflows_horizontally(css(".advice"))
    for buttons in [css("header"), css(".tools"), "Zoom in", "Zoom out", "Show all"] {
      expect not edges.overlaps(tab.bounding_box(buttons))
    }
  }
}

// ## Where things are

// To the nearest pixel.
fn top_left(tab: BrowserTab, target: Str) -> (F64, F64) {
  box = tab.bounding_box(target)
  (box.x.round(), box.y.round())
}

test "the tools and the zoom buttons are in their places in each layout" {
  set_time_limit(720s)
  has_touch_screen = each(false, true)
  tab = open_world(has_touch_screen: has_touch_screen)

  // A touch screen makes the tools taller, and only in a short window do the buttons stand on them.
  rise = if has_touch_screen { 20.0 } else { 0.0 }
  for (width, height, tools, zoom_in) in [
    (960, 600, (123.0, 524.0 - rise), (844.0, 556.0)),
    (390, 760, (8.0, 632.0 - rise), (274.0, 534.0)),
    (320, 568, (8.0, 440.0 - rise), (204.0, 342.0)),
    (568, 320, (22.0, 244.0 - rise), (452.0, 202.0 - rise)),
  ] {
    tab.resize(width, height)
    expect (top_left(tab, css(".tools")), top_left(tab, "Zoom in")) == (tools, zoom_in)
  }
}

test "in half a screen, steel just below the weather's panel is inspected and takes a click" {
  set_time_limit(720s)
  tab = open_paused()
  tab.click("Salt")
  tab.resize(960, 600)
  wait(100ms)
  tab.point_at(css("canvas"), 231.0, 149.0)
  for _ in 0..5 {
    wait(100ms)
    expect tab.count(css(".inspector")) == 1
  }

  tab.pointer_down()
  tab.pointer_up()
  wait(100ms)
  expect tab.is_visible("Cancel 1 order")

  for width in [901, 960, 977] {
    tab.resize(width, 600)
    wait(100ms)
    expect not is_open_steel(tab, pixel_in(width, 600, 160, 30))
    without = other_panels(tab)
    expect is_open_steel(tab, pixel_in(width, 600, 160, 72)) and other_panels(tab) == without
  }
}

// Each step fails if the pointer finds anything but the picture there.
test "the pointer reaches the picture just outside whatever covers it, and through the inspector" {
  set_time_limit(720s)
  tab = open_crowded()
  for (tool, times) in [("Plate", 1), ("Zinc", 7)] {
    tab.click(tool)
    for _ in 0..times { click_at(tab, 248.0, 35.0) }
  }

  wait(500ms)
  expect tab.count(css(".toast")) == 2
  for (width, height) in [(960, 600), (672, 420), (375, 553), (390, 760)] {
    tab.resize(width, height)
    inspect_the_deck(tab, width, height)
    solid = other_panels(tab) + tab.bounding_boxes(css(".toast"))
    for box in solid + tab.bounding_boxes(css(".inspector, .advice, .held-up")) {
      (x, y) = (box.x + box.width / 2.0, box.y + box.height / 2.0)
      for (across, down) in [(x, y), (x, box.y + box.height + 2.0), (box.x - 2.0, y)] {
        pixel = BoundingBox { x: across - 1.0, y: down - 1.0, width: 2.0, height: 2.0 }
        if not solid.any(cover => cover.overlaps(pixel)) {
          tab.point_at(css("canvas"), across, down)
        }
      }
    }
  }
}

// ## Short windows

test "on a small phone that's turned sideways, the zoom buttons cover no paint" {
  set_time_limit(720s)
  tab = open_world()
  tab.resize(568, 320)
  expect not tab.bounding_box("Zoom in").overlaps(tab.bounding_box("Buoy yellow"))
}

test "a phone on its side shows the towers' heads below the weather, and their feet above the tools" {
  set_time_limit(720s)
  tab = open_paused()
  tab.click("Charge")  // A legend makes the panel taller.
  for (width, height) in [(760, 360), (568, 320), (667, 375), (915, 412)] {
    tab.resize(width, height)
    wait(100ms)
    expect is_open_steel(tab, pixel_in(width, height, 73, 10.6))
    expect is_open_steel(tab, pixel_in(width, height, 97, 103.2))
    expect not is_open_steel(tab, pixel_in(width, height, 84, 108))
  }
}

test "a phone on its side shows the line's state, and advice that a tap goes through" {
  set_time_limit(720s)
  tab = open_paused()
  for (width, height) in [(760, 360), (568, 320)] {
    tab.resize(width, height)
    tab.click("Wash")
    wait(100ms)
    expect tab.is_visible("Open") and tab.has_text(css(".advice"), "scrape first")

    // This is the foot of the west tower, which the advice lies over.
    (x, y) = pixel_in(width, height, 97, 99)
    expect tab.bounding_box(css(".advice")).overlaps(BoundingBox { x, y, width: 1.0, height: 1.0 })
    tab.finger_down(css("canvas"), x, y)
    tab.finger_up()
    wait(100ms)
    tab.click("Cancel 1 order")
  }
}

// Whether the advice shows for the next five seconds, and has gone five seconds after that.
fn advises_for_a_while(tab: BrowserTab) -> Bool {
  for _ in 0..=5 {
    if not tab.is_visible(css(".advice")) { return false }
    wait(1s)
  }

  wait(4s)
  not tab.is_visible(css(".advice"))
}

test "a short window shows the advice at the start, and however a tool is chosen" {
  set_time_limit(720s)
  tab = open_world()
  tab.click("Fast forward")
  expect advises_for_a_while(tab)

  tab.click("Pause")
  for label in ["Scrape", "Look", "Buoy yellow"] {
    tab.click(label)
    expect advises_for_a_while(tab)
  }

  // A second choice gets its own time, and time that the tab is hidden doesn't count.
  tab.press("5")
  wait(4s)
  tab.press("3")
  tab.hide()
  wait(20s)
  tab.show()
  expect advises_for_a_while(tab)

  tab.resize(672, 561)
  expect tab.is_visible(css(".advice"))
}

test "a phone on its side shows the line slow, and then close" {
  set_time_limit(720s)
  tab = open_world()
  tab.click("Fast forward")
  for state in ["Slow", "Closed"] {
    expect becomes_true(15m / 5, () => tab.is_visible(state))
    for (width, height) in [(760, 360), (568, 320)] {
      tab.resize(width, height)
      expect tab.is_visible(state)
    }
  }
}
