import test_tabs { BrowserTab, css }
import /site/src/helpers/page { click_at, fast_forward, open_world, pass }
import /site/src/helpers/picture { look, shows_near }

with test_tabs

test "the bridge shows coats that don't match, and rust" {
  set_time_limit(720s)
  tab = open_world(is_drawn: true)
  expect look(tab, 95.0, 35.0).is_green()
  expect look(tab, 72.0, 36.0).is_blue()
  expect look(tab, 97.0, 95.0).is_rust()
}

test "granite piers stand in a sea that reflects the bridge, under a sky that darkens at night" {
  set_time_limit(720s)
  tab = open_world(is_drawn: true)
  (pier, sky) = (look(tab, 97.0, 106.0), look(tab, 250.0, -30.0))
  expect pier.r > pier.b > 100
  expect sky.is_blue() and look(tab, 160.0, 150.0).is_blue()
  expect look(tab, 302.0, 135.0).r > look(tab, 160.0, 135.0).r + 20

  fast_forward(tab, 160s, is_drawn: true)
  expect look(tab, 250.0, -30.0).brightness() < sky.brightness() / 2
  expect look(tab, 95.0, 25.0).is_green()  // It's floodlit.
}

test "a train crosses, and is counted" {
  set_time_limit(720s)
  tab = open_world(is_drawn: true)
  expect not look(tab, 195.0, 68.0).is_red()
  pass(tab, 6s)
  expect look(tab, 195.0, 68.0).is_red()

  fast_forward(tab, 15s, is_drawn: true)
  tab.resize(1000, 600)
  expect tab.texts(css(".condition dt"))
    == ["Surface rusty", "Salt buried", "Trains across", "The line"]
  expect tab.texts(css(".condition dd"))[2..] == ["1", "Open"]
}

test "scrapings heap up on the barge" {
  set_time_limit(720s)
  tab = open_world(is_drawn: true)
  expect look(tab, 151.0, 107.2).is_gray()  // This is the wheelhouse.
  expect not look(tab, 163.0, 109.5).is_rust()
  for x in [71.0, 97.0, 110.0] {
    click_at(tab, x, if x < 100.0 { 97.0 } else { 90.0 })
  }

  pass(tab, 6s)
  expect shows_near(tab, 163.0, 109.5, color => color.is_rust())
}

test "a gale darkens the sky, and throws spray over the piers" {
  set_time_limit(720s)
  tab = open_world(is_drawn: true)
  sky = look(tab, 250.0, -30.0)
  fast_forward(tab, 62s, is_drawn: true)
  expect look(tab, 250.0, -30.0).brightness() < sky.brightness() - 25

  // The water beside a pier is at its whitest when a wave bursts.
  var seen = List<Int>()
  for _ in 0..4 {
    pass(tab, 900ms)
    seen.push(look(tab, 64.5, 100.0).brightness())
  }

  expect seen.sorted()[3] > seen.sorted()[0] + 25
}

test "streaks run down from rust, gulls fly, and a lighthouse stands out to sea" {
  set_time_limit(720s)
  tab = open_world(is_drawn: true)
  expect [94.5, 95.5, 96.5, 97.5, 98.5].any(x => look(tab, x, 44.0).is_rust())
  expect look(tab, 96.0, 58.0).is_green()
  expect shows_near(
    tab,
    143.0,
    35.3,
    color => color.brightness() > look(tab, 150.0, 35.3).brightness() + 20,
  )
  expect look(tab, 186.0, 99.2).r > look(tab, 186.0, 99.2).b + 40
}

// How many pixels of the sky beneath the west cantilever's tip are warmer than they are blue.
fn rusty_pixels(tab: BrowserTab) -> Int {
  List
    .filled_by(120, k => look(tab, 141.0 + F64(k % 12) / 2.0, 83.0 + F64(k / 12) / 2.0))
    .count(color => color.r > color.b + 20)
}

test "flakes of rust fall from a scraper" {
  set_time_limit(720s)
  tab = open_world(is_drawn: true)
  pass(tab, 8s)
  expect rusty_pixels(tab) == 0
  click_at(tab, 141.0, 77.0)
  pass(tab, 2500ms)
  expect rusty_pixels(tab) >= 3
}

// How much brighter the brightest pixel in a row of sky is than the one before it.
fn sharpest_rise(tab: BrowserTab) -> Int {
  row = List.filled_by(60, k => look(tab, 140.0 + F64(k) / 2.0, -20.0).brightness())
  List.filled_by(59, k => row[k + 1] - row[k]).sorted()[58]
}

test "rain streaks the sky" {
  set_time_limit(720s)
  tab = open_world(is_drawn: true)
  fast_forward(tab, 140s, is_drawn: true)
  expect sharpest_rise(tab) < 8
  fast_forward(tab, 170s, is_drawn: true)
  expect sharpest_rise(tab) > 15
}
