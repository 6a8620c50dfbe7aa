// When each notice shows, and that it shows just once. plate.tests and undo.tests have more of
// what calls for theirs.
import test_tabs { becomes_true, css, wait }
import ./helpers/page { click_at, open_paused, open_world }
import ./helpers/refusals { fill_the_list, provoke, run_out_of_zinc, wait_for_notices_to_go }

with test_tabs

test "a drag that's cut short says so, though the zinc has just run out" {
  set_time_limit(720s)
  tab = open_paused()
  run_out_of_zinc(tab)
  wait(1s)
  fill_the_list(tab)
  wait(100ms)
  expect tab.is_visible("The crew has all the orders that it can remember.")
}

test "the player is told why paint is refused, where there was no room for the wash" {
  set_time_limit(720s)
  tab = open_world()
  fill_the_list(tab)
  wait(100ms)
  expect tab.is_visible("The crew has all the orders that it can remember.")
  wait(6s)
  tab.click("Paint")
  click_at(tab, 247.0, 30.0)
  wait(100ms)
  expect tab.is_visible(
    "The crew had too many orders to scrape and wash there. Do both again, then paint."
  )
}

table notice_for(refusal: Refusal) -> Str {
  :no_zinc         => "The zinc has run out."
  :too_many_orders => "The crew has all the orders"
  :unprepared      => "The crew had too many orders"
  :nothing_worn    => "No steel there is worn enough"
}

test "each kind of refusal is explained once, whatever was refused just before" {
  set_time_limit(2880s)
  tab = open_paused()
  provoke(tab, :too_many_orders)
  for first in Refusal.all {
    for second in Refusal.all {
      wait_for_notices_to_go(tab)
      expect tab.count(css(".toast")) == 0
      provoke(tab, first)
      provoke(tab, second)
      for refusal in Refusal.all {
        expect tab.count(css(".toast"), showing: notice_for(refusal))
          == (if refusal == first or refusal == second { 1 } else { 0 })
      }
    }
  }
}

test "the zinc's notice comes back once it's closed, and isn't doubled while it's pointed at" {
  set_time_limit(720s)
  tab = open_paused()
  run_out_of_zinc(tab)
  wait(100ms)
  expect tab.count(css(".toast")) == 1
  tab.click("Dismiss")
  expect tab.count(css(".toast")) == 0
  for rest in [0s, 6s] {
    if rest > 0s { tab.hover(css(".toast")) }
    wait(rest)
    click_at(tab, 248.0, 25.0)
    wait(100ms)
    expect tab.texts(css(".toast")) == ["The zinc has run out. Another block is on its way. ×"]
  }
}

// What has become of a notice by the time that it's called for again.
type Fate = closed | pointed_at | left_alone

test "each kind of refusal has just one notice, whatever became of the last" {
  set_time_limit(720s)
  tab = open_paused()
  provoke(tab, :too_many_orders)
  tab.click("Dismiss")
  for refusal in Refusal.all {
    provoke(tab, refusal)
    for fate in Fate.all {
      match fate {
        :closed => tab.click("Dismiss")
        :pointed_at => {
          tab.hover(css(".toast"))
          wait_for_notices_to_go(tab)
        }
        :left_alone => wait_for_notices_to_go(tab)
      }

      expect tab.count(css(".toast")) == (if fate == :pointed_at { 1 } else { 0 })
      provoke(tab, refusal)
      expect (refusal, fate, tab.count(css(".toast"))) == (refusal, fate, 1)
      expect tab.has_text(css(".toast"), notice_for(refusal))
    }

    tab.click("Dismiss")
  }
}

// Only three notices show at once. They cover the east tower, so this ends on the west.
test "a notice that later ones have pushed out comes back when it's called for" {
  set_time_limit(720s)
  tab = open_paused()
  for refusal in [Refusal.no_zinc, :too_many_orders, :unprepared] { provoke(tab, refusal) }
  for (tool, clicks, expected) in [("Plate", 1, 0), ("Zinc", 5, 1)] {
    tab.click(tool)
    for _ in 0..clicks { click_at(tab, 95.0, 28.0) }
    wait(100ms)
    expect tab.count(css(".toast")) == 3
    expect tab.count(css(".toast"), showing: notice_for(:no_zinc)) == expected
  }
}

const empty_barge = "The barge is empty, so some steel was left thin. Scraping fills it."

test "a plate is ordered though the barge is empty, and the worker says so when he gets there" {
  set_time_limit(720s)
  tab = open_paused()
  tab.click("Plate")
  click_at(tab, 97.0, 97.0)
  wait(200ms)
  expect tab.is_visible("Cancel 1 order") and tab.count(css(".toast")) == 0

  tab.click("Play")
  wait(4s)
  expect tab.is_visible("No orders") and tab.is_visible(empty_barge)
  expect tab.count(css(".toast")) == 1
}

test "the empty barge's notice comes back once it's closed" {
  set_time_limit(720s)
  tab = open_world()
  tab.click("Plate")
  for time in [4s, 3s] {
    click_at(tab, 97.0, 97.0)
    expect becomes_true(time, () => tab.is_visible(empty_barge))
    expect tab.count(css(".toast")) == 1
    tab.click("Dismiss")
    expect tab.count(css(".toast")) == 0
  }
}

test "a notice that comes while the help is open isn't doubled, then or once that's closed" {
  set_time_limit(720s)
  tab = open_paused()
  tab.click("Plate")
  click_at(tab, 97.0, 97.0)
  for label in ["Play", "Help"] { tab.click(label) }
  expect becomes_true(4s, () => tab.is_visible(empty_barge))
  wait(200ms)
  expect tab.count(css(".toast")) == 1
  tab.click("Back to work")
  wait(1s)
  expect tab.count(css(".toast")) == 1
}
