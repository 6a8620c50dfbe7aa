import test_tabs { becomes_true, css, wait }
import ./helpers/page { click_at, open_world, point }

with test_tabs

test "the advice for Wash and Paint, and the help, say to let the steel dry" {
  set_time_limit(720s)
  tab = open_world()
  tab.resize(390, 760)
  for tool in ["Wash", "Paint"] {
    tab.click(tool)
    expect tab.has_text(css(".advice"), "let the steel dry before painting")
  }

  tab.click("Help")
  expect tab.has_text(css(".help"), "let the steel dry before painting")
}

test "the advice for Plate, and the help, say how worn a patch has to be" {
  set_time_limit(720s)
  tab = open_world()
  tab.resize(390, 760)
  tab.click("Plate")
  expect tab.has_text(css(".advice"), "less than 90% of its steel")
  tab.click("Help")
  expect tab.has_text(css(".help"), "less than 90% of its steel")
}

test "the advice for Repair, and the help, explain it and warn of the rust beside it" {
  set_time_limit(720s)
  tab = open_world()
  tab.click("Repair")
  tab.click("Help")
  for place in [".advice", ".help"] {
    for words in ["a sheet", "dries and paints", "creeps back from any that's left beside it"] {
      expect tab.has_text(css(place), words)
    }
  }
}

test "the advice for Scrape, and the help, mention Undo" {
  set_time_limit(720s)
  tab = open_world()
  expect tab.has_text(css(".advice"), "Undo takes back a slip")
  tab.click("Help")
  for words in ["the key U", "with Scrape, for 20 seconds", "Undo a scrape"] {
    expect tab.has_text(css(".help"), words)
  }
}

test "a sore stays mended if it's painted when the steel reads as the help says that it should" {
  set_time_limit(720s)
  tab = open_world()
  tab.click("Help")
  expect tab.count(css(".help q")) == 1
  dry = tab.texts(css(".help q"))[0]
  tab.click("Back to work")

  for tool in ["Scrape", "Wash"] {
    tab.click(tool)
    click_at(tab, 225.0, 15.0)
    wait(1500ms)
  }

  expect not tab.has_text(css(".inspector p"), dry)
  expect becomes_true(30s, () => tab.has_text(css(".inspector p"), dry))
  tab.click("Paint")
  click_at(tab, 225.0, 15.0)
  tab.click("Fast forward")
  point(tab, 225.0, 15.0)
  wait(3m / 5)
  expect tab.texts(css(".inspector dd"))[0] == "Signal red, 92% sound"
}
