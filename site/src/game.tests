import test_tabs { BrowserTab, becomes_true, css, open_tab, wait }
import ./helpers/page {
  click_at, drag_along, open_page, open_paused, open_world, point, start_drag, tap_at,
}
import ./crew { Refusal }

with test_tabs

fn run_out_of_zinc(tab: BrowserTab) {
  tab.click("Zinc")
  for y in [25.0, 30.0, 35.0, 40.0, 45.0] { click_at(tab, 248.0, y) }
}

// This is over half of the orders that the crew can remember.
fn drag_a_long_way(tab: BrowserTab) {
  drag_along(tab, [(25.0, 72.0), (295.0, 72.0), (249.0, 98.0), (247.0, 30.0)])
}

fn fill_the_list(tab: BrowserTab) {
  for tool in ["Scrape", "Wash"] {
    tab.click(tool)
    drag_a_long_way(tab)
  }
}

test "a drag that's cut short says so, though the zinc has just run out" {
  set_time_limit(720s)
  tab = open_paused()
  run_out_of_zinc(tab)
  wait(1s)
  fill_the_list(tab)
  wait(100ms)
  expect tab.is_visible("The crew has all the orders that it can remember.")
}

table notice_for(refusal: Refusal) -> Str {
  :no_zinc         => "The zinc has run out."
  :too_many_orders => "The crew has all the orders"
  :unprepared      => "The crew had too many orders"
  :nothing_worn    => "No steel there is worn enough"
}

// Paint is refused only where the list has been too full before.
fn provoke(tab: BrowserTab, refusal: Refusal) {
  match refusal {
    :no_zinc => run_out_of_zinc(tab)
    :too_many_orders => fill_the_list(tab)
    :unprepared => {
      tab.click("Paint")
      click_at(tab, 247.0, 30.0)
    }
    :nothing_worn => {
      tab.click("Plate")
      click_at(tab, 248.0, 35.0)
    }
  }

  wait(100ms)
  if tab.count(css(".crew .cancel"), showing: "Cancel") > 0 { tab.click(css(".crew .cancel")) }
  wait(100ms)
}

fn wait_for_notices_to_go(tab: BrowserTab) {
  tab.set_frame_rate(1)
  wait(5s)
  tab.set_frame_rate(10)
  wait(1s)
}

test "each kind of refusal is explained once, whatever was refused just before" {
  set_time_limit(2880s)
  tab = open_paused()
  provoke(tab, :too_many_orders)
  for first in Refusal.all {
    for second in Refusal.all {
      wait_for_notices_to_go(tab)
      expect tab.count(css(".toast")) == 0
      provoke(tab, first)
      provoke(tab, second)
      for refusal in Refusal.all {
        expect tab.count(css(".toast"), showing: notice_for(refusal))
          == (if refusal == first or refusal == second { 1 } else { 0 })
      }
    }
  }
}

test "the zinc's notice comes back once it's closed, and isn't doubled while it's pointed at" {
  set_time_limit(720s)
  tab = open_paused()
  run_out_of_zinc(tab)
  wait(100ms)
  expect tab.count(css(".toast")) == 1
  tab.click("Dismiss")
  expect tab.count(css(".toast")) == 0
  for rest in [0s, 6s] {
    if rest > 0s { tab.hover(css(".toast")) }
    wait(rest)
    click_at(tab, 248.0, 25.0)
    wait(100ms)
    expect tab.texts(css(".toast")) == ["The zinc has run out. Another block is on its way. ×"]
  }
}

// What has become of a notice by the time that it's called for again.
type Fate = closed | pointed_at | left_alone

test "each kind of refusal has just one notice, whatever became of the last" {
  set_time_limit(720s)
  tab = open_paused()
  provoke(tab, :too_many_orders)
  tab.click("Dismiss")
  for refusal in Refusal.all {
    provoke(tab, refusal)
    for fate in Fate.all {
      match fate {
        :closed => tab.click("Dismiss")
        :pointed_at => {
          tab.hover(css(".toast"))
          wait_for_notices_to_go(tab)
        }
        :left_alone => wait_for_notices_to_go(tab)
      }

      expect tab.count(css(".toast")) == (if fate == :pointed_at { 1 } else { 0 })
      provoke(tab, refusal)
      expect (refusal, fate, tab.count(css(".toast"))) == (refusal, fate, 1)
      expect tab.has_text(css(".toast"), notice_for(refusal))
    }

    tab.click("Dismiss")
  }
}

// Only three notices show at once. They cover the east tower, so this ends on the west.
test "a notice that later ones have pushed out comes back when it's called for" {
  set_time_limit(720s)
  tab = open_paused()
  for refusal in [Refusal.no_zinc, :too_many_orders, :unprepared] { provoke(tab, refusal) }
  for (tool, clicks, expected) in [("Plate", 1, 0), ("Zinc", 5, 1)] {
    tab.click(tool)
    for _ in 0..clicks { click_at(tab, 95.0, 28.0) }
    wait(100ms)
    expect tab.count(css(".toast")) == 3
    expect tab.count(css(".toast"), showing: notice_for(:no_zinc)) == expected
  }
}

const empty_barge = "The barge is empty, so some steel was left thin. Scraping fills it."
const nothing_worn = "No steel there is worn enough to plate."

test "a plate is ordered though the barge is empty, and the worker says so when he gets there" {
  set_time_limit(720s)
  tab = open_paused()
  tab.click("Plate")
  click_at(tab, 97.0, 97.0)
  wait(200ms)
  expect tab.is_visible("Cancel 1 order") and tab.count(css(".toast")) == 0

  tab.click("Play")
  wait(4s)
  expect tab.is_visible("No orders") and tab.is_visible(empty_barge)
  expect tab.count(css(".toast")) == 1
}

test "the empty barge's notice comes back once it's closed" {
  set_time_limit(720s)
  tab = open_world()
  tab.click("Plate")
  for time in [4s, 3s] {
    click_at(tab, 97.0, 97.0)
    expect becomes_true(time, () => tab.is_visible(empty_barge))
    expect tab.count(css(".toast")) == 1
    tab.click("Dismiss")
    expect tab.count(css(".toast")) == 0
  }
}

test "a notice that comes while the help is open isn't doubled, then or once that's closed" {
  set_time_limit(720s)
  tab = open_paused()
  tab.click("Plate")
  click_at(tab, 97.0, 97.0)
  for label in ["Play", "Help"] { tab.click(label) }
  expect becomes_true(4s, () => tab.is_visible(empty_barge))
  wait(200ms)
  expect tab.count(css(".toast")) == 1
  tab.click("Back to work")
  wait(1s)
  expect tab.count(css(".toast")) == 1
}

test "a plate that's ordered straight after a scrape is cast from its scrapings" {
  set_time_limit(720s)
  tab = open_paused()
  for tool in ["Scrape", "Plate"] {
    tab.click(tool)
    click_at(tab, 97.0, 97.0)
  }

  point(tab, 97.0, 94.0)
  wait(100ms)
  expect tab.is_visible("Cancel 2 orders") and tab.has_text(css(".inspector"), "88% left")
  tab.click("Play")
  point(tab, 97.0, 94.0)
  wait(5s)
  expect tab.has_text(css(".inspector"), "99% left") and tab.count(css(".toast")) == 0
}

test "a click with Plate on sound steel orders nothing, and says why" {
  set_time_limit(720s)
  tab = open_paused()
  tab.click("Plate")
  click_at(tab, 248.0, 35.0)
  wait(100ms)
  expect tab.is_visible("No orders") and tab.is_visible(nothing_worn)
}

// The east tower's leg is sound from y = 25 to 57, and worn at 61 and 65.
fn start_down_the_leg(tab: BrowserTab) {
  start_drag(tab, [(248.0, 25.0), (248.0, 45.0)])
  wait(200ms)
}

test "a drag with Plate orders only the worn parts, and speaks up only if it ends with none" {
  set_time_limit(720s)
  tab = open_paused()
  tab.click("Plate")
  click_at(tab, 160.0, 30.0)  // This is sky.
  start_down_the_leg(tab)
  point(tab, 248.0, 78.0)
  tab.pointer_up()
  wait(200ms)
  expect tab.is_visible("Cancel 2 orders") and tab.count(css(".toast")) == 0

  start_down_the_leg(tab)
  expect tab.count(css(".toast")) == 0
  tab.pointer_up()
  wait(200ms)
  expect tab.is_visible("Cancel 2 orders") and tab.is_visible(nothing_worn)

  // Looking around doesn't bring the notice back, but a press of O does.
  wait_for_notices_to_go(tab)
  tab.click("Look")
  click_at(tab, 248.0, 35.0)
  wait(200ms)
  expect tab.count(css(".toast")) == 0
  for key in ["6", "o"] { tab.press(key) }
  wait(200ms)
  expect tab.is_visible("Cancel 2 orders") and tab.is_visible(nothing_worn)
}

test "the player's work outlasts a long loss of the GPU" {
  set_time_limit(720s)
  tab = open_world()
  tab.click("Paint")
  click_at(tab, 225.0, 15.0)
  wait(3s)
  tab.lose_gpu(missing_for: 5s)
  wait(4s)
  expect tab.count(css(".no-gpu")) == 1
  wait(3s)
  point(tab, 225.0, 15.0)
  wait(100ms)
  expect tab.has_text(css(".inspector"), "Signal red")
}

const waiting =
  "The picture is lost for now, and the game is waiting for it. A reload would start again."

// This reloads the page.
fn asks_before_reload(tab: BrowserTab) -> Bool {
  asked = tab.browser_messages().count(message => message == "Leave site?")
  tab.reload()
  tab.browser_messages().count(message => message == "Leave site?") > asked
}

test "while the GPU is missing, the page says that the game is waiting, and guards a reload" {
  set_time_limit(720s)
  tab = open_paused()
  click_at(tab, 225.0, 15.0)
  wait(100ms)
  tab.lose_gpu(missing_for: 5s)
  wait(3s)
  expect tab.texts(css(".no-gpu")) == [waiting]
  expect asks_before_reload(tab)
}

test "the page says that it's waiting for all of any loss, and then the same game goes on" {
  set_time_limit(720s)
  tab = open_paused()
  click_at(tab, 225.0, 15.0)
  wait(100ms)
  for seconds in [1, 3, 5] {
    tab.lose_gpu(missing_for: 1s * seconds)
    for _ in 0..seconds * 4 {
      wait(250ms)
      expect tab.texts(css(".no-gpu")) == [waiting]
    }

    wait(2s)
    expect tab.count(css(".no-gpu")) == 0 and tab.is_visible("Cancel 1 order")
  }
}

test "a browser that never had a GPU is only told what it needs, however long it waits" {
  tab = open_tab("/")
  tab.set_frame_rate(1)
  wait(70s)
  expect tab.texts(css(".no-gpu")) == ["This page needs a browser that has WebGPU."]
  expect not asks_before_reload(tab)
}

table Past        | is_guarded: Bool {
  ten_seconds     | false
  nearly_a_minute | false
  over_a_minute   | true
  long_pause      | false
  refused_order   | false
  canceled_order  | true
  finished_order  | true
}

fn live_through(tab: BrowserTab, past: Past) {
  match past {
    :ten_seconds => wait(10s)
    :nearly_a_minute | :over_a_minute => {
      tab.click("Fast forward")
      wait(if past == :over_a_minute { 61s / 5 } else { 58s / 5 })
    }
    :long_pause => {
      tab.click("Pause")
      tab.set_frame_rate(1)
      wait(70s)
    }
    :refused_order => provoke(tab, :nothing_worn)
    :canceled_order | :finished_order => {
      click_at(tab, 225.0, 15.0)
      wait(100ms)
      if past == :canceled_order { tab.click("Cancel 1 order") }
      wait(4s)
      expect tab.is_visible("No orders")
    }
  }
}

test "a reload is asked about just after an order or a minute of the world, GPU or no GPU" {
  set_time_limit(720s)
  tab = open_page()
  for past in Past.all {
    for is_gpu_missing in [false, true] {
      wait(200ms)
      live_through(tab, past)
      if is_gpu_missing {
        tab.lose_gpu(missing_for: 3s)
        wait(2500ms)
      }

      expect (past, is_gpu_missing, asks_before_reload(tab))
        == (past, is_gpu_missing, past.is_guarded)
      tab.set_frame_rate(10)
      if is_gpu_missing { wait(2s) }
    }
  }
}

// Does something while the page has no picture and no tools, and says whether it gave any orders.
fn orders_unseen(tab: BrowserTab, act: fn()) -> Bool {
  tab.lose_gpu(missing_for: 3s)
  wait(2500ms)
  expect tab.count(css(".no-gpu")) == 1
  act()
  wait(2500ms)
  not tab.is_disabled(css(".crew .cancel"))
}

test "a click while the GPU is missing doesn't scrape the unseen bridge" {
  set_time_limit(720s)
  tab = open_paused()
  expect not orders_unseen(tab, () => click_at(tab, 95.0, 25.0))
}

fn point_and_order_by_keys(tab: BrowserTab) {
  tab.press("shift+down")
  tab.press("o")
}

test "neither a drag nor a key gives an order while the GPU is missing" {
  set_time_limit(720s)
  tab = open_paused()
  expect not orders_unseen(tab, () => point_and_order_by_keys(tab))
  expect not orders_unseen(tab, () => drag_a_long_way(tab))

  point(tab, 160.0, 68.0)
  point_and_order_by_keys(tab)
  wait(100ms)
  expect tab.is_visible("Cancel 1 order")
}

test "no order is given from the moment that the GPU goes, even by a drag that's under way" {
  set_time_limit(720s)
  tab = open_paused()
  tab.lose_gpu(missing_for: 1s)
  wait(100ms)
  click_at(tab, 95.0, 25.0)
  wait(2500ms)
  expect tab.is_visible("No orders")

  start_drag(tab, [(160.0, 30.0), (160.0, 40.0)])
  expect not orders_unseen(tab, () => point(tab, 95.0, 25.0))
}

test "7 chooses Repair, which keeps to a new color, and works under a sheet with no notice" {
  set_time_limit(720s)
  tab = open_paused()
  tab.click("Buoy yellow")
  expect tab.attribute("Paint", "aria-pressed") == "true"
  tab.press("7")
  tab.click("Ferry blue")
  expect tab.attribute("Repair", "aria-pressed") == "true"

  click_at(tab, 97.0, 97.0)
  wait(100ms)
  expect tab.is_visible("Cancel 1 order") and not tab.has_text(css(".inspector"), "sheet")
  tab.click("Play")
  point(tab, 97.0, 97.0)
  for _ in 0..3 {
    wait(3s)
    expect tab.has_text(css(".inspector p"), "Under a sheet.") and tab.count(css(".toast")) == 0
  }

  wait(3s)
  expect tab.is_visible("No orders")
  expect tab.texts(css(".inspector p")) == ["Dry, so nothing is happening."]
  expect tab.texts(css(".inspector dd"))[0] == "Ferry blue, 99% sound"
}

test "a drag with Repair orders each patch once, and has the usual notice when the list is full" {
  set_time_limit(720s)
  tab = open_paused()
  tab.click("Repair")
  drag_along(tab, [(100.0, 72.0), (128.0, 72.0), (100.0, 72.0)])
  wait(100ms)
  expect tab.is_visible("Cancel 8 orders") and tab.count(css(".toast")) == 0

  fill_the_list(tab)
  wait_for_notices_to_go(tab)
  expect tab.count(css(".toast")) == 0
  tab.click("Repair")
  click_at(tab, 97.0, 97.0)
  wait(100ms)
  expect tab.is_visible("Cancel 150 orders")
  expect tab.is_visible("The crew has all the orders that it can remember.")
}

const held_up = "A repair is waiting for the gale to pass."

test "the page says that a repair is waiting, until it's canceled or the gale has passed" {
  set_time_limit(720s)
  tab = open_paused()
  tab.click("Fast forward")
  wait(62s / 5)
  tab.click("Repair")
  expect not tab.is_visible(held_up)
  click_at(tab, 97.0, 97.0)
  wait(100ms)
  expect tab.is_visible(held_up)
  tab.click("Cancel 1 order")
  wait(100ms)
  expect not tab.is_visible(held_up)

  click_at(tab, 97.0, 97.0)
  wait(100ms)
  while tab.has_text(css(".forecast"), "Gale") {
    expect tab.is_visible(held_up) and not tab.has_text(css(".inspector"), "sheet")
    wait(200ms)
  }

  expect not tab.is_visible(held_up)
  wait(1s)
  expect tab.has_text(css(".inspector"), "Under a sheet.")
  tab.click("Pause")
  tab.click("Cancel 1 order")
  point(tab, 97.0, 97.0)
  wait(100ms)
  expect tab.is_visible("No orders") and not tab.has_text(css(".inspector"), "sheet")
}

// ## Undo

const not_put_back = "Some steel couldn't be put back."

// The world is ten seconds old, counting the three frames that it takes to open.
fn open_at_ten_seconds() -> BrowserTab {
  tab = open_world()
  wait(9700ms)
  tab
}

fn paint_at(tab: BrowserTab, x: F64, y: F64) -> Text {
  point(tab, x, y)
  wait(100ms)
  tab.texts(css(".inspector dd"))[0]
}

test "U takes back the latest click with Scrape, with no notice, and nothing before or after it" {
  set_time_limit(720s)
  tab = open_at_ten_seconds()
  expect tab.is_disabled("Undo")
  tab.press("u")
  for x in [247.0, 95.0] { click_at(tab, x, 28.0) }
  wait(5s)
  expect paint_at(tab, 95.0, 28.0) == "None" and not tab.is_disabled("Undo")

  for _ in 0..2 {
    tab.press("u")
    expect paint_at(tab, 95.0, 28.0) == "Harbor green, 82% sound"
    expect paint_at(tab, 247.0, 28.0) == "None"
    expect tab.is_disabled("Undo") and tab.count(css(".toast")) == 0
  }
}

test "Undo is offered for 20 seconds of the world's time, which a pause doesn't use up" {
  set_time_limit(720s)
  tab = open_at_ten_seconds()
  point(tab, 95.0, 28.0)
  tab.press("o")
  wait(5s)
  tab.click("Pause")
  tab.set_frame_rate(1)
  wait(59s)
  tab.set_frame_rate(10)
  wait(1s)
  tab.click("Play")
  wait(14s)
  expect not tab.is_disabled("Undo")
  wait(2s)
  expect tab.is_disabled("Undo")
  tab.press("u")
  expect paint_at(tab, 95.0, 28.0) == "None" and tab.count(css(".toast")) == 0
}

test "one notice says that steel which has been painted since couldn't be put back" {
  set_time_limit(720s)
  tab = open_at_ten_seconds()
  click_at(tab, 95.0, 28.0)
  tab.click("Signal red")
  click_at(tab, 95.0, 28.0)
  wait(5s)
  expect tab.is_visible("No orders")
  tab.press("u")
  expect paint_at(tab, 95.0, 28.0) == "Signal red, 99% sound"
  expect tab.is_visible(not_put_back) and tab.count(css(".toast")) == 1
}

test "Undo isn't offered for Paint, Repair or a scrape at the sky" {
  set_time_limit(720s)
  tab = open_paused()
  for (tool, x) in [("Paint", 95.0), ("Repair", 247.0), ("Scrape", 160.0)] {
    tab.click(tool)
    click_at(tab, x, 28.0)
    wait(100ms)
    expect tab.is_disabled("Undo")
  }

  expect tab.is_visible("Cancel 2 orders")
}

test "U ends the drag that it undoes, and holding it down doesn't undo the next" {
  set_time_limit(720s)
  tab = open_paused()
  start_down_the_leg(tab)
  tab.key_down("u")
  point(tab, 248.0, 78.0)
  tab.pointer_up()
  wait(100ms)
  expect tab.is_visible("No orders") and tab.is_disabled("Undo")

  click_at(tab, 95.0, 28.0)
  tab.key_repeat("u")
  tab.key_up("u")
  wait(100ms)
  expect tab.is_visible("Cancel 1 order") and not tab.is_disabled("Undo")
}

// A click or a tap, this many pixels from (95, 28).
fn press_beside(tab: BrowserTab, across: F64, down: F64, is_tap: Bool) {
  (x, y) = (95.0 + across / 2.0, 28.0 + down / 2.0)
  if is_tap { tap_at(tab, x, y) } else { click_at(tab, x, y) }
}

test "U takes back all of a double click or a double tap with Scrape" {
  set_time_limit(720s)
  tab = open_at_ten_seconds()
  if each(false, true) {
    tap_at(tab, 95.0, 28.0)
    wait(300ms)
    tap_at(tab, 95.0, 31.0)
  } else {
    point(tab, 95.0, 28.0)
    tab.double_click(css("canvas"))
  }

  wait(5s)
  expect paint_at(tab, 95.0, 28.0) == "None"
  tab.press("u")
  for (x, y) in [(95.0, 24.0), (95.0, 28.0), (95.0, 32.0), (98.0, 28.0)] {
    expect paint_at(tab, x, y) == "Harbor green, 82% sound"
  }

  expect tab.count(css(".toast")) == 0
}

// While the world is paused, this counts every order that's been taken.
fn orders(tab: BrowserTab) -> Int {
  tab.texts(css(".crew .cancel"))[0].words().list()[1].to_int() else 0
}

// Presses U, and then cancels whatever that leaves, and waits for any double click to be over.
fn orders_left_by_undo(tab: BrowserTab) -> Int {
  tab.press("u")
  wait(100ms)
  left = orders(tab)
  if left > 0 { tab.click(css(".crew .cancel")) }
  wait(600ms)
  left
}

test "two clicks or taps are one stroke just within half a second and 10 pixels, at any speed" {
  set_time_limit(720s)
  tab = open_paused()
  for is_tap in [false, true] {
    for gap in [0ms, 490ms, 510ms] {
      for (across, down) in [(0.0, 0.0), (0.0, -10.0), (6.0, 8.0), (7.0, 8.0), (0.0, 11.0)] {
        press_beside(tab, 0.0, 0.0, is_tap)
        wait(gap)
        press_beside(tab, across, down, is_tap)
        is_one = gap <= 500ms and across * across + down * down <= 100.0
        expect (is_tap, gap, across, down, orders_left_by_undo(tab))
          == (is_tap, gap, across, down, if is_one { 0 } else { 1 })
      }
    }
  }

  // A second and a half of the world's time goes by between these.
  tab.click("Fast forward")
  for _ in 0..2 {
    click_at(tab, 247.0, 28.0)
    wait(300ms)
  }

  wait(1s)
  expect paint_at(tab, 247.0, 28.0) == "None"
  tab.press("u")
  expect paint_at(tab, 247.0, 28.0).starts_with("Harbor green")
}

// These all begin and end at one pixel.
type Gesture = click | drag | key | undo

fn make_gesture(tab: BrowserTab, gesture: Gesture) {
  point(tab, 95.0, 28.0)
  match gesture {
    :click => click_at(tab, 95.0, 28.0)
    :drag => drag_along(tab, [(95.0, 28.0), (95.0, 38.0), (95.0, 28.0)])
    :key => tab.press("o")
    :undo => tab.press("u")
  }

  wait(100ms)
}

test "of quick gestures on one spot, only a click straight after a click joins its stroke" {
  set_time_limit(720s)
  tab = open_paused()
  var runs = List<List<Gesture>>()
  for first in Gesture.all {
    for second in Gesture.all { runs.push([first, second]) }
    runs.push([:click, first, :click])
  }

  for gestures in runs {
    // The orders that aren't the latest stroke's.
    var earlier = 0
    for k, gesture in gestures {
      before = orders(tab)
      make_gesture(tab, gesture)
      if gesture == :undo {
        expect (gestures, orders(tab)) == (gestures, earlier)
      } else {
        expect orders(tab) > before
        if gesture != :click or k == 0 or gestures[k - 1] != :click { earlier = before }
      }
    }

    expect (gestures, orders_left_by_undo(tab)) == (gestures, earlier)
  }
}
