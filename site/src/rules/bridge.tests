import ./sketch { sketch }

fn rusty_bridge() -> Bridge {
  var bridge = Bridge(sketch(["00"]))
  bridge.age(0, 8000, 50, 4000)
  bridge
}

test "scraping, washing and then painting leaves no salt under the new coat" {
  var bridge = rusty_bridge()
  bridge.scrape(0)
  bridge.wash(0)
  bridge.paint(0, Coat {})
  expect bridge.patches[0].all_salt() == 0
  expect (bridge.scrapings, bridge.salt_rinsed) == (4000, 50)
}

test "washing before scraping leaves it all" {
  var bridge = rusty_bridge()
  bridge.wash(0)
  bridge.scrape(0)
  bridge.paint(0, Coat {})
  expect bridge.patches[0].buried_salt == 50
}

test "scrapings from one patch can plate another" {
  var bridge = rusty_bridge()
  bridge.age(0, 0, 0, 700_000)
  bridge.age(1, 0, 0, 701_000)
  bridge.scrape(0)
  bridge.plate(1)
  expect (bridge.patches[1].steel, bridge.scrapings) == (full_steel, 3000)
}

// A painted patch that has this much steel, and a barge that has 1,000 kg.
fn with_steel(grams: Size) -> Bridge {
  var bridge = Bridge(sketch(["00"]))
  bridge.age(0, 0, 0, full_steel - grams)
  bridge.age(1, 0, 0, 1_000_000)
  bridge.scrape(1)
  bridge
}

test "a plate changes neither a patch that has just 90% of its steel, nor the barge" {
  var bridge = with_steel(5_400_000)
  bridge.plate(0)
  expect bridge.patches == with_steel(5_400_000).patches and bridge.scrapings == 1_000_000
}

test "a plate makes a patch that has any less whole and bare" {
  var bridge = with_steel(5_399_000)
  bridge.plate(0)
  expect (bridge.patches[0].steel, bridge.patches[0].paint) == (6_000_000, 0)
  expect bridge.scrapings == 399_000
}

test "drying takes the water, and leaves the salt" {
  var bridge = rusty_bridge()
  for _ in 0..50 { bridge.expose(Air { spray: patch.full }, sheeted: [1]) }
  salt = bridge.patches[0].all_salt()
  expect bridge.patches.map(patch => patch.is_wet()) == [true, false] and salt > 50
  bridge.dry(0)
  expect not bridge.patches[0].is_wet() and bridge.patches[0].all_salt() == salt
}

test "a patch is put back once, as it was before its stroke first scraped it" {
  var bridge = rusty_bridge()
  for _ in 0..2 { bridge.scrape(0, stroke_number: 1) }
  expect bridge.stripped_by(1) == [0] and bridge.stripped_by(2).is_empty()
  expect bridge.put_back(0) and not bridge.put_back(0) and not bridge.put_back(1)
  expect bridge.patches == rusty_bridge().patches and bridge.scrapings == 0
}

test "a later stroke gives back only what it found" {
  var bridge = rusty_bridge()
  for number in [1, 2] { bridge.scrape(0, stroke_number: number) }
  expect bridge.stripped_by(2) == [0] and bridge.put_back(0)
  expect (bridge.patches[0].paint, bridge.scrapings) == (0, 4000)
}

type Work = wash | dry | paint | zinc | plate | other_scrape | earlier_stroke

test "a patch that has had other work isn't put back, even if its stroke scrapes it again" {
  var bridge = with_steel(5_000_000)
  bridge.scrape(0, stroke_number: 2)
  match each(Work.all) {
    :wash => bridge.wash(0)
    :dry => bridge.dry(0)
    :paint => bridge.paint(0, Coat { tin: :red })
    :zinc => bridge.bolt_zinc(0)
    :plate => bridge.plate(0)
    :other_scrape => bridge.scrape(0)
    :earlier_stroke => bridge.scrape(0, stroke_number: 1)
  }

  if each(true, false) { bridge.scrape(0, stroke_number: 2) }
  before = copy bridge
  expect bridge.stripped_by(2) == [0] and not bridge.put_back(0)
  expect bridge.patches == before.patches and bridge.scrapings == before.scrapings
}

test "a plate that passes over a patch doesn't keep it from being put back" {
  var bridge = with_steel(5_400_000)
  bridge.scrape(0, stroke_number: 1)
  bridge.plate(0)
  expect bridge.put_back(0) and bridge.patches == with_steel(5_400_000).patches
}

test "rust that's been cast into a plate can't go back, and what's left goes as far as it can" {
  var bridge = Bridge(sketch(["0000"]))
  for at, rust in [500_000, 300_000, 100_000, 600_001] { bridge.age(at, 0, 0, rust) }
  for at in 0..3 { bridge.scrape(at, stroke_number: 1) }
  bridge.plate(3)

  // The barge is a gram short for patch 1, until the new rust comes off patch 2.
  bridge.age(2, 0, 0, 100_001)
  for at in bridge.stripped_by(1) { expect bridge.put_back(at) == (at != 0) }
  expect bridge.patches[..3].map(patch => patch.rust) == [0, 300_000, 100_000]
  expect bridge.patches[0].paint == 0 and bridge.scrapings == 0
}
