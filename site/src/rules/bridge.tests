import ./sketch { sketch }

fn rusty_bridge() -> Bridge {
  var bridge = Bridge(sketch(["00"]))
  bridge.age(0, 8000, 50, 4000)
  bridge
}

test "scraping, washing and then painting leaves no salt under the new coat" {
  var bridge = rusty_bridge()
  bridge.scrape(0)
  bridge.wash(0)
  bridge.paint(0, Coat {})
  expect bridge.patches[0].all_salt() == 0
  expect (bridge.scrapings, bridge.salt_rinsed) == (4000, 50)
}

test "washing before scraping leaves it all" {
  var bridge = rusty_bridge()
  bridge.wash(0)
  bridge.scrape(0)
  bridge.paint(0, Coat {})
  expect bridge.patches[0].buried_salt == 50
}

test "scrapings from one patch can plate another" {
  var bridge = rusty_bridge()
  bridge.age(0, 0, 0, 700_000)
  bridge.age(1, 0, 0, 701_000)
  bridge.scrape(0)
  bridge.plate(1)
  expect (bridge.patches[1].steel, bridge.scrapings) == (full_steel, 3000)
}

// A painted patch that has this much steel, and a barge that has 1,000 kg.
fn with_steel(grams: Size) -> Bridge {
  var bridge = Bridge(sketch(["00"]))
  bridge.age(0, 0, 0, full_steel - grams)
  bridge.age(1, 0, 0, 1_000_000)
  bridge.scrape(1)
  bridge
}

test "a plate changes neither a patch that has just 90% of its steel, nor the barge" {
  var bridge = with_steel(5_400_000)
  bridge.plate(0)
  expect bridge.patches == with_steel(5_400_000).patches and bridge.scrapings == 1_000_000
}

test "a plate makes a patch that has any less whole and bare" {
  var bridge = with_steel(5_399_000)
  bridge.plate(0)
  expect (bridge.patches[0].steel, bridge.patches[0].paint) == (6_000_000, 0)
  expect bridge.scrapings == 399_000
}

test "drying takes the water, and leaves the salt" {
  var bridge = rusty_bridge()
  for _ in 0..50 { bridge.expose(Air { spray: patch.full }, sheeted: [1]) }
  salt = bridge.patches[0].all_salt()
  expect bridge.patches.map(patch => patch.is_wet()) == [true, false] and salt > 50
  bridge.dry(0)
  expect not bridge.patches[0].is_wet() and bridge.patches[0].all_salt() == salt
}
