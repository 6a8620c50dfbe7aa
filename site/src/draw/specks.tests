import /site/src/helpers/games { click, game_at }
import /site/src/job { Job }
import /site/src/rules/coat { Coat }
import /site/src/rules/sketch { sketch }

fn watch(edit world: World, edit specks: Specks, seconds: Int) {
  for _ in 0..seconds * 10 {
    world.step(0.1)
    specks.step(world, 0.1)
  }
}

test "spray reaches the steel in a gale, and not in fair weather, and never piles up" {
  set_time_limit(120s)
  var world = World(), specks = Specks()
  watch(edit world, edit specks, 20)
  expect not specks.all.any(speck => speck.kind == :mist and speck.at.y < 100)
  watch(edit world, edit specks, 50)
  expect specks.all.any(speck => speck.kind == :mist and speck.at.y < 100)
  expect specks.all.size < 1500
}

test "flakes fall from where a worker scrapes" {
  var world = game_at(0.0), specks = Specks()
  _ = click(edit world, :scrape, vec2(225, 15))
  watch(edit world, edit specks, 2)
  flakes = specks.all.filter(speck => speck.kind == :flake)
  expect flakes.size > 10 and flakes.all(flake => (flake.at - vec2(225, 20)).length() < 18)
}

test "no flakes fall from a coat that the foreman's scraper spares" {
  is_ordered = each(false, true)
  var bridge = Bridge(sketch(["0"])), worker = Worker(vec2(0, 0)), specks = Specks()
  bridge.paint(0, Coat { is_ordered })
  worker.take_on([Job(:scrape, bridge.layout, 0)])
  worker.step(edit bridge, 0.1)
  specks.add_work(worker, bridge, 0.1)
  expect specks.all.is_empty() == is_ordered
}

test "rain drips from the steel above a sheet, where it would otherwise run on down" {
  var bridge = Bridge(sketch(["0", "0"])), open = Specks(), sheeted = Specks()
  bridge.wash(0)
  open.add_drips(bridge, [], 0.1)
  sheeted.add_drips(bridge, [1], 0.1)
  expect open.all.is_empty() and sheeted.all.size > 10
}
