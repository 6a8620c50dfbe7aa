import ./sketch { sketch }

test "parts of a tonne don't go missing" {
  var bridge = Bridge(sketch(["00"]))
  bridge.age(0, 0, 0, 1_600_000)
  bridge.age(1, 0, 0, 2_700_000)
  bridge.scrape(0)
  expect Ledger(bridge) == Ledger { steel: 7, rust: 3, scrapings: 2 }
}
