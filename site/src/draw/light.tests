import test_tabs { BrowserTab }
import /site/src/helpers/page { fast_forward, open_world, pass }
import /site/src/helpers/picture { Color, look }
import /site/src/railway { Train }
import /site/src/worker { Worker }
import ./figures
import ./harbor
import ./shape { Shape }
import ./train

// How many halos shine from the cable's posts, a worker, a train and the lighthouse.
fn lamps_lit(time: F64, weather: Weather) -> List<Int> {
  light = Light(time, 0.0, weather, 0.5)
  var posts = List<Shape>(), worker = List<Shape>(), engine = List<Shape>()
  figures.add_cable(edit posts, light)
  figures.add_worker(edit worker, Worker(vec2(100, 60)), 0, light)
  train.add(edit engine, Train { traveled: 200, heading: 1 }, light)
  [posts, worker, engine, harbor.lighthouse(light)].map(
    shapes => shapes.count(shape => shape.style == :halo and shape.color.r > 0.05)
  )
}

test "every lamp is lit at night and none at noon, but for the lighthouse in a fog" {
  expect lamps_lit(170.0, Weather {}) == [12, 1, 1, 2]
  expect lamps_lit(50.0, Weather {}) == [0, 0, 0, 0]
  expect lamps_lit(50.0, Weather { fog: 1 }) == [0, 0, 0, 2]
}

fn is_lamplight(color: Color) -> Bool { color.r > 220 and color.r > color.b + 40 }

// The lamp on a post, the lighthouse's, and the barge's window.
fn lamps_seen(tab: BrowserTab) -> List<Bool> {
  [(48.0, 27.0), (186.0, 94.7), (151.4, 108.3)].map(((x, y)) => is_lamplight(look(tab, x, y)))
}

// How much redder it is at one place than at another.
fn redder(tab: BrowserTab, at: (F64, F64), than: (F64, F64)) -> Int {
  look(tab, at.0, at.1).r - look(tab, than.0, than.1).r
}

test "the lamps come on after dark, and light the air round them" with test_tabs {
  set_time_limit(720s)
  tab = open_world(is_drawn: true)
  expect lamps_seen(tab) == [false, false, false]
  expect redder(tab, (50.0, 26.0), (58.0, 20.0)) < 20
  expect redder(tab, (74.5, 3.0), (84.0, -2.0)) < 20

  fast_forward(tab, 145s, is_drawn: true)
  expect lamps_seen(tab) == [true, true, true]
  expect redder(tab, (50.0, 26.0), (58.0, 20.0)) > 60
  expect redder(tab, (74.5, 3.0), (84.0, -2.0)) > 25  // This one warns aircraft.

  // A train comes in from the west, and a worker hangs idle by the east tower.
  pass(tab, 10s)
  expect redder(tab, (121.0, 66.0), (129.0, 66.0)) > 100
  expect redder(tab, (260.0, 49.0), (270.0, 49.0)) > 70
}

// How much brighter the sky is than the sea, on either side of the horizon.
fn horizon_contrast(tab: BrowserTab) -> Int {
  look(tab, 160.0, 100.0).brightness() - look(tab, 160.0, 106.0).brightness()
}

test "a sea fog hides the horizon and veils the barge, but not the towers' heads" with test_tabs {
  set_time_limit(720s)
  tab = open_world(is_drawn: true)
  expect horizon_contrast(tab) > 40 and look(tab, 170.0, 112.0).brightness() < 55

  fast_forward(tab, 222s, is_drawn: true)
  expect horizon_contrast(tab) < 10 and look(tab, 170.0, 112.0).brightness() > 90
  expect look(tab, 247.0, 25.0).g > look(tab, 247.0, 25.0).r
}
