import shading { vec2 }
import ./design
import ./helpers/games { drag, game_at, is_red, run_for }
import ./rules/sketch { sketch }

// It places jobs as a stroke with this tool does, and needs no world since it orders none.
fn trial(tool: Tool, at: Vec2) -> Stroke {
  Stroke { tool, coat: Coat { tin: :red }, at, memory: :nothing }
}

fn places(tool: Tool, from: Vec2, to: Vec2) -> List<F32> {
  var stroke = trial(tool, from)
  stroke.jobs_to(sketch(["0".repeat(30)]), to).map(job => job.at.x)
}

expect places(:scrape, vec2(2, 0), vec2(15, 0)) == [2, 6, 10, 14]
expect places(:paint, vec2(7, 2), vec2(7, 2)) == [7]
expect places(:wash, vec2(7, 2), vec2(7, 2)) == [7]
expect places(:wash, vec2(2, 9), vec2(15, 9)).is_empty()

// Zinc is scarce, so a press only ever places one block.
expect places(:zinc, vec2(2, 0), vec2(25, 0)) == [2]

// The patches that a drag through these points covers.
pub fn covered(layout: Layout, tool: Tool, path: [Vec2]) -> Set<Size> {
  var stroke = trial(tool, path[0]), patches = Set<Size>()
  for point in path {
    for job in stroke.jobs_to(layout, point) { patches.extend(job.patches) }
  }

  patches
}

test "a drag of any length along the deck scrapes and washes all that it paints" {
  layout = design.survey()
  for length in -29..=29 {
    path = [vec2(100, 72), vec2(100 + F32(length), 72)]
    painted = covered(layout, :paint, path)
    expect painted.has(try layout.find(100 + length, 72))
    expect covered(layout, :scrape, path).has_all(painted)
    expect covered(layout, :wash, path).has_all(painted)
  }
}

// Each point is in quarters of a patch, over the west tower's girders and the gaps between them.
test "a drag of any shape washes all that it works, and scrapes all that it paints" (
  start: (u8, u8),
  turns: List<(u8, u8)>,
) {
  layout = design.survey()
  path = ([start] + turns).map(((x, y)) => vec2(70, 45) + vec2(F32(x), F32(y)) / 4)
  washed = covered(layout, :wash, path)
  for tool in [Tool.scrape, :paint, :plate] { expect washed.has_all(covered(layout, tool, path)) }
  expect covered(layout, :scrape, path).has_all(covered(layout, :paint, path))
}

test "a drag with Repair gives each patch that Paint would cover to the first order to reach it" (
  start: (u8, u8),
  turns: [(u8, u8); 4],
) {
  set_time_limit(120s)
  path = ([start] + turns[..]).map(((x, y)) => vec2(70, 45) + vec2(F32(x), F32(y)) / 4)
  var world = World()
  _ = drag(edit world, :repair, path)

  var painting = trial(:paint, path[0]), reached = List<Size>(), expected = List<Job>()
  for point in path {
    for job in painting.jobs_to(world.bridge.layout, point) {
      patches = job.patches.filter(spot => not reached.has(spot))
      reached.extend(patches)
      if patches.size > 0 {
        expected.push(Job { ..job, tool: :repair, patches, is_ordered: true })
      }
    }
  }

  expect world.crew.orders == expected
}

test "a Repair that's refused leaves its patches to a later one in the same drag" {
  var world = World(), stroke = Stroke(world, :repair, :green, vec2(100, 72))
  for _ in 0..149 { world.order(Job(:wash, world.bridge.layout, 0)) }
  expect stroke.drag_to(edit world, vec2(130, 72)).has(:too_many_orders)
  expect world.crew.orders.size == 150

  run_for(edit world, 5.0)
  _ = stroke.drag_to(edit world, vec2(100, 72))
  patches = world.crew.outstanding().filter(job => job.tool == :repair).flat_map(job => job.patches)
  expect patches.size == Set.of(patches).size
  expect Set.of(patches)
    .has_all(covered(world.bridge.layout, :paint, [vec2(100, 72), vec2(120, 72)]))
}

test "a stroke with Plate is refused when it ends, just once, and only if it found nothing worn" {
  var world = World(), stroke = Stroke(world, :plate, :red, vec2(248, 25))
  (end, refusal) =
    each<(Vec2, Refusal?)>((vec2(248, 45), Refusal.nothing_worn), (vec2(248, 78), none))
  expect stroke.drag_to(edit world, end).is_empty()
  expect stroke.finish() == refusal and stroke.finish() is none
}

test "the end of a drag is washed before it's painted" {
  set_time_limit(120s)
  (from, to) = each((vec2(97, 89), vec2(97, 93)), (vec2(97, 70), vec2(97, 94)))
  var world = game_at(0.0)
  for tool in [Tool.scrape, :wash, :paint] {
    _ = drag(edit world, tool, [from, to])
    run_for(edit world, 1.5)
  }

  while not world.crew.outstanding().is_empty() { world.step(0.1) }
  patch = world.bridge.patches[try world.bridge.layout.find(97, 96)]
  expect is_red(patch)
  expect patch.buried_salt < 1000
}
