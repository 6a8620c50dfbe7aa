// README.md's example, step by step.
import test_tabs { css, wait }
import ./helpers/page { click_at, open_page, pass, point }
import ./helpers/picture { look }

test "a newcomer mends a first sore, whether or not they're quick to pause" with test_tabs {
  set_time_limit(720s)
  (delay, steel) = each((300ms, "88% left"), (5s, "87% left"))
  tab = open_page()
  pass(tab, delay)
  tab.press("p")
  tab.click("Foreman")
  expect look(tab, 226.0, 16.0).is_rust()

  point(tab, 225.0, 15.0)
  wait(100ms)
  expect tab.texts(css(".inspector dd"))[0] == "None"
  expect tab.has_text(css(".inspector"), steel) and tab.has_text(css(".inspector"), "6.0 g buried")

  tab.click("Repair")
  click_at(tab, 225.0, 15.0)
  wait(100ms)
  expect tab.is_visible("Cancel 1 order")

  tab.press("p")
  pass(tab, 5s)
  expect tab.has_text(css(".inspector p"), "Under a sheet.")
  pass(tab, 7s)
  expect tab.is_visible("No orders")
  expect tab.texts(css(".inspector dd"))[0] == "Signal red, 99% sound"
  expect tab.has_text(css(".inspector"), "99% left")
    and tab.has_text(css(".inspector"), "0.0 g buried")
  expect tab.texts(css(".metal dd"))[2] != "0 t" and tab.texts(css(".metal dd"))[3] == "54,738 t"

  // The pointer's ring tints what's inside it.
  point(tab, 160.0, 30.0)
  wait(100ms)
  expect look(tab, 226.0, 16.0).is_red()
}
