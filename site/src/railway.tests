import ./design

fn thinned(count: Int) -> Bridge {
  var bridge = Bridge(design.survey())
  for spot in 0..count { bridge.age(spot, 0, 0, full_steel / 2 + 1) }
  bridge
}

fn after_five_minutes(bridge: Bridge) -> (Line, Int) {
  var railway = Railway()
  railway.inspect(bridge)
  for _ in 0..3000 { railway.step(0.1) }
  (railway.line, railway.crossings)
}

expect after_five_minutes(thinned(59)) == (:open, 8)
expect after_five_minutes(thinned(60)) == (:slow, 4)
expect after_five_minutes(thinned(600)) == (:closed, 1)

test "a closed line opens again once it's scraped and plated" {
  var bridge = thinned(600), railway = Railway()
  railway.inspect(bridge)
  for spot in 0..600 {
    bridge.scrape(spot)
    bridge.plate(spot)
  }

  railway.inspect(bridge)
  expect railway.line == :open
}
