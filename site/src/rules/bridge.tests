import ./sketch { sketch }

fn rusty_bridge() -> Bridge {
  var bridge = Bridge(sketch(["00"]))
  bridge.age(0, 8000, 50, 4000)
  bridge
}

test "scraping, washing and then painting leaves no salt under the new coat" {
  var bridge = rusty_bridge()
  bridge.scrape(0)
  bridge.wash(0)
  bridge.paint(0, Coat {})
  expect bridge.patches[0].all_salt() == 0
  expect (bridge.scrapings, bridge.salt_rinsed) == (4000, 50)
}

test "washing before scraping leaves it all" {
  var bridge = rusty_bridge()
  bridge.wash(0)
  bridge.scrape(0)
  bridge.paint(0, Coat {})
  expect bridge.patches[0].buried_salt == 50
}

test "scrapings from one patch can plate another" {
  var bridge = rusty_bridge()
  bridge.age(1, 0, 0, 1000)
  bridge.scrape(0)
  bridge.plate(1)
  expect (bridge.patches[1].steel, bridge.scrapings) == (full_steel, 3000)
}
