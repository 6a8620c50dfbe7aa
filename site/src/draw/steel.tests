import test_tabs { BrowserTab, css }
import /site/src/helpers/page { click_at, fast_forward, open_world, pass, point }
import /site/src/helpers/picture { Color, look, look_closely, zoom_in_on }

// ## The shader's formulas, run on the CPU

const sound = Finish {
  color: rgb(0.02, 0.25, 0.2),
  paint: 1,
  rust: 0,
  stain: 0,
  steel: 1,
  plate: 0,
  water: 0,
  damp: 0,
  salt: 0,
  buried_salt: 0,
  eaten: 0,
  cover: 0,
}

// How much of a square of girder looks unlike one with sound paint.
fn percent_marked(finish: Finish) -> Int {
  places = List.filled_by(2500, k => vec2(F32(k % 50), F32(k / 50)) * 0.23)
  places.count(at => {
    grain = rough(at * 0.9)
    (weathered(finish, at, grain).g - weathered(sound, at, grain).g).abs() > 0.06
  }) / 25
}

test "paint blisters over salt once that's damp, and not over either alone" {
  expect 8 <= percent_marked(Finish { ..sound, buried_salt: 1, damp: 0.7 }) <= 30
  expect percent_marked(Finish { ..sound, buried_salt: 1 }) == 0
  expect percent_marked(Finish { ..sound, damp: 0.7 }) == 0
}

test "more salt makes more of a crust, and none while it's wet" {
  (light, heavy) = (Finish { ..sound, salt: 0.5 }, Finish { ..sound, salt: 1 })
  expect 0 < percent_marked(light) < 20 and percent_marked(heavy) > 50
  expect percent_marked(Finish { ..heavy, water: 0.4 }) == 0
}

// ## The picture

fn work_on(tab: BrowserTab, x: F64, y: F64, tools: [Str]) {
  for tool in tools {
    tab.click(tool)
    click_at(tab, x, y)
  }

  tab.click("Look")
}

fn is_orange(color: Color) -> Bool { color.r > color.g + 40 and color.g > color.b + 20 }

test "paint over rust comes up in blisters, and a sore that's properly mended is smooth"
    with test_tabs {
  set_time_limit(720s)
  tab = open_world(is_drawn: true)
  zoom_in_on(tab, 97.0, 97.0)
  work_on(tab, 97.0, 97.0, ["Paint"])
  pass(tab, 4s)
  over_rust = look_closely(tab, 97.0, 97.0, (28, 34), (-28, 28))
  expect over_rust.count(is_orange) > 40 and over_rust.count(color => color.is_red()) > 80

  work_on(tab, 97.0, 97.0, ["Scrape", "Wash", "Paint"])
  pass(tab, 4s)
  mended = look_closely(tab, 97.0, 97.0, (28, 34), (-28, 28))
  expect mended.count(is_orange) == 0 and mended.count(color => color.is_red()) > 200
}

// A stud is lit from above, so it has a shadow at its foot. On a plate, this line crosses three.
fn shadowed_pixels(tab: BrowserTab) -> Int {
  column = look_closely(tab, 97.0, 97.0, (24, 25), (-22, 32)).map(color => color.brightness())
  usual = column.sorted()[column.size / 2]
  column.count(brightness => brightness < usual - 18)
}

test "a plate is studded, where bare steel is smooth" with test_tabs {
  set_time_limit(720s)
  tab = open_world(is_drawn: true)
  zoom_in_on(tab, 97.0, 97.0)
  work_on(tab, 97.0, 97.0, ["Scrape", "Wash"])
  pass(tab, 3s)
  expect look(tab, 109.0, 97.0).is_gray() and shadowed_pixels(tab) == 0

  work_on(tab, 97.0, 97.0, ["Plate"])
  pass(tab, 2s)
  expect 5 <= shadowed_pixels(tab) <= 12
}

// Harbor green has hardly any red in it.
fn white_specks(tab: BrowserTab) -> Int {
  look_closely(tab, 236.0, 98.0, (6, 26), (-10, 20)).count(color => color.r > 90)
}

test "a gale leaves a crust of salt when it dries, and a hose takes that off" with test_tabs {
  set_time_limit(720s)
  tab = open_world(is_drawn: true)
  tab.click("Look")
  zoom_in_on(tab, 236.0, 98.0)
  pass(tab, 10s)
  expect white_specks(tab) == 0
  fast_forward(tab, 100s, is_drawn: true)
  expect white_specks(tab) >= 10

  // A crust doesn't show on wet steel either, so this waits until it's dry again.
  work_on(tab, 236.0, 98.0, ["Wash"])
  point(tab, 236.0, 98.0)
  pass(tab, 10s)
  expect tab.has_text(css(".inspector p"), "Dry")
  expect white_specks(tab) == 0
}

// How many of 240 pixels in a leg of the west tower are as pale as the sky behind it.
fn sky_pixels(tab: BrowserTab, x: F64, y: F64) -> Int {
  List
    .filled_by(240, k => look(tab, x + F64(k % 12) / 2.0, y + F64(k / 12) / 2.0))
    .count(color => color.b >= color.r and color.brightness() > 150)
}

test "left alone, the foot of a tower rusts into holes before its head does" with test_tabs {
  set_time_limit(2880s)
  tab = open_world(is_drawn: true)
  expect sky_pixels(tab, 94.0, 88.0) < 10
  fast_forward(tab, 13m, is_drawn: true)
  expect 60 < sky_pixels(tab, 94.0, 88.0) < 200
  expect sky_pixels(tab, 92.5, 20.0) < 10
}
