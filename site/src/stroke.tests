import shading { vec2 }
import ./design
import ./rules/sketch { sketch }

fn places(tool: Tool, from: Vec2, to: Vec2) -> List<F32> {
  var stroke = Stroke(tool, Coat {}, from)
  stroke.move_to(sketch(["0".repeat(30)]), to).map(job => job.at.x)
}

expect places(:scrape, vec2(2, 0), vec2(15, 0)) == [2, 6, 10, 14]
expect places(:paint, vec2(7, 2), vec2(7, 2)) == [7]
expect places(:wash, vec2(7, 2), vec2(7, 2)) == [7]
expect places(:wash, vec2(2, 9), vec2(15, 9)).is_empty()

// Zinc is scarce, so a press only ever places one block.
expect places(:zinc, vec2(2, 0), vec2(25, 0)) == [2]

// The patches that a drag through these points covers.
fn covered(layout: Layout, tool: Tool, path: [Vec2]) -> Set<Size> {
  var stroke = Stroke(tool, Coat {}, path[0]), patches = Set<Size>()
  for point in path {
    for job in stroke.move_to(layout, point) { patches.extend(job.patches) }
  }

  patches
}

test "a drag of any length along the deck scrapes and washes all that it paints" {
  layout = design.survey()
  for length in -29..=29 {
    path = [vec2(100, 72), vec2(100 + F32(length), 72)]
    painted = covered(layout, :paint, path)
    expect painted.has(try layout.find(100 + length, 72))
    expect covered(layout, :scrape, path).has_all(painted)
    expect covered(layout, :wash, path).has_all(painted)
  }
}

// Each point is in quarters of a patch, over the west tower's girders and the gaps between them.
test "a drag of any shape washes all that it works, and scrapes all that it paints" (
  start: (u8, u8),
  turns: List<(u8, u8)>,
) {
  layout = design.survey()
  path = ([start] + turns).map(((x, y)) => vec2(70, 45) + vec2(F32(x), F32(y)) / 4)
  washed = covered(layout, :wash, path)
  for tool in [Tool.scrape, :paint, :plate] { expect washed.has_all(covered(layout, tool, path)) }
  expect covered(layout, :scrape, path).has_all(covered(layout, :paint, path))
}
