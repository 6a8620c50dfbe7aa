import test_tabs { wait }
import /site/src/helpers/page { click_at, open_world, pass }
import /site/src/helpers/picture { look, shows_near }
import /site/src/weather { Weather }

// ## The shader's formulas, run on the CPU

const hung = Sheet { middle: vec2(100, 90), half: vec2(5, 5), unrolled: 1 }

// How opaque the sheet is at this offset from its middle, once the clouds have drifted so far.
fn opacity(x: F32, y: F32, wind: F32, drift: F64) -> F32 {
  hung.color_at(hung.middle + vec2(x, y), Light(50.0, drift, Weather { wind }, 0.1)).a
}

// How far downwind its lower corner reaches, in tenths of a patch, at each of twenty moments.
fn reaches(wind: F32) -> List<Int> {
  List
    .filled_by(
      20,
      moment => List
        .filled_by(100, k => k)
        .count(k => opacity(F32(k) / 10, 4, wind, F64(moment) / 19.0) > 0),
    )
    .sorted()
}

test "a sheet flaps, and reaches further and swings wider in a stronger wind" {
  (calm, gale) = (reaches(0.15), reaches(1))
  expect 50 <= calm[0] < calm[19] < gale[19] <= 70
  expect gale[19] - gale[0] > calm[19] - calm[0]
}

test "the work shows through it everywhere but at the hem" {
  for k in 0..100 {
    expect 0.15 < opacity(F32(k % 10) * 0.6 - 3, F32(k / 10) * 0.6 - 3, 1, 0.0) < 0.6
  }
}

// ## The picture

test "a Repair is chalked up, and its sheet pales the steel by eye and in no other view"
    with test_tabs {
  set_time_limit(720s)
  tab = open_world(is_drawn: true)
  unmarked = look(tab, 98.3, 97.0)
  tab.click("Repair")
  click_at(tab, 97.0, 97.0)
  tab.click("Look")
  wait(100ms)
  expect shows_near(tab, 98.3, 97.0, color => color.b > unmarked.b + 100)

  // The sheet is up, and nothing is scraped yet. This corner of it is clear of the chalk.
  pass(tab, 2s)
  tab.click("Pause")
  pass(tab, 1s)
  var sheeted = List<Int>(), open = List<Int>()
  for is_up in [true, false] {
    for view in ["Eye", "Salt", "Charge"] {
      tab.click(view)
      wait(100ms)
      edit seen = if is_up { sheeted } else { open }
      seen.push(look(tab, 101.0, 94.5).brightness())
    }

    if is_up { tab.click("Cancel 1 order") }
  }

  expect sheeted[0] > open[0] + 30 and sheeted[1..] == open[1..]
}
