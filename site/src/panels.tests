import test_tabs { BrowserTab, css, wait }
import ./helpers/page { click_at, fast_forward, open_world, point }

with test_tabs

// Sound steel, rust, scrapings and their total.
fn tonnes(tab: BrowserTab) -> List<Int> {
  tab.texts(css(".metal dd"))
    .map(text => text.replace(",", "").replace(" t", "").to_int() else panic("not a weight"))
}

test "the books add up as steel rusts and rust is scraped" {
  set_time_limit(720s)
  tab = open_world()
  expect tab.texts(css(".metal dt")) == ["Sound steel", "Rust", "Scrapings", "Metal in all"]
  before = tonnes(tab)
  expect before[0] > 50 * before[1] > 0 and before[2] == 0

  click_at(tab, 225.0, 15.0)
  fast_forward(tab, 10s)
  after = tonnes(tab)
  expect after[0] < before[0] and after[2] > 5

  // There are 9,123 patches, of six tonnes each.
  expect before[..3].sum() == 54_738 and after[..3].sum() == 54_738 and after[3] == 54_738
}

// The rusty share of the surface, and the grams of salt that are buried.
fn condition(tab: BrowserTab) -> (Text, Int) {
  tab.resize(1000, 600)  // A short window has no room for these.
  figures = tab.texts(css(".condition dd"))
  tab.resize(672, 420)
  (figures[0], figures[1].replace(",", "").replace(" g", "").to_int() else panic("not a weight"))
}

test "the salt that's shown as buried stays when it's painted over, and falls when it's scraped" {
  set_time_limit(720s)
  tab = open_world()

  // The bridge begins with 1,012 rusty patches and 4,818 g, and a little more has soaked in since.
  (rusty, at_first) = condition(tab)
  expect rusty == "11%" and 4818 <= at_first <= 4840

  tab.click("Paint")
  click_at(tab, 225.0, 15.0)
  wait(3s)
  painted = condition(tab).1
  expect painted > at_first

  // Some 300 g of it are in this joint.
  tab.click("Scrape")
  click_at(tab, 225.0, 15.0)
  wait(3s)
  expect 250 <= painted - condition(tab).1 <= 310
}

test "the forecast moves on, and nothing does while the world is paused" {
  set_time_limit(720s)
  tab = open_world()
  expect tab.texts(css(".forecast")) == ["Day 1. Fair, then breezy."]
  fast_forward(tab, 32s)
  expect tab.texts(css(".forecast")) == ["Day 1. Breezy, then gale."]

  tab.click("Pause")
  before = tonnes(tab)
  wait(3s)
  expect tonnes(tab) == before
}

test "pointing at the steel inspects it, and shows that paint only hides salt" {
  set_time_limit(720s)
  tab = open_world()
  tab.click("Buoy yellow")
  point(tab, 160.0, 30.0)
  wait(100ms)
  expect tab.count(css(".inspector")) == 0

  click_at(tab, 225.0, 15.0)
  wait(100ms)
  expect tab.texts(css(".inspector dd"))[2] == "0.1 g outside, 6.0 g buried"
  wait(3s)
  expect tab.texts(css(".inspector dd"))[0].starts_with("Buoy yellow")
  expect tab.texts(css(".inspector dd"))[2] == "0.0 g outside, 6.1 g buried"
}

test "a plate makes thin steel whole, out of the scrapings" {
  set_time_limit(720s)
  tab = open_world()
  click_at(tab, 225.0, 15.0)
  wait(3s)
  expect tab.texts(css(".inspector dd"))[1].starts_with("88% left")
  scrapings = tonnes(tab)[2]

  tab.click("Plate")
  click_at(tab, 225.0, 15.0)
  wait(2s)
  expect tab.texts(css(".inspector dd"))[1].starts_with("99% left")

  // What's left came off the patches that have 90% of their steel or more.
  expect scrapings >= 30 and tonnes(tab)[2] == 8
}
