import shading { vec2 }
import ./rules/sketch { sketch }

fn places(tool: Tool, from: Vec2, to: Vec2) -> List<F32> {
  var stroke = Stroke(tool, Coat {}, from)
  stroke.move_to(sketch(["0".repeat(30)]), to).map(job => job.at.x)
}

expect places(:scrape, vec2(2, 0), vec2(15, 0)) == [2, 6, 10, 14]
expect places(:paint, vec2(7, 2), vec2(7, 2)) == [7]
expect places(:wash, vec2(2, 9), vec2(15, 9)).is_empty()

// Zinc is scarce, so a press only ever places one block.
expect places(:zinc, vec2(2, 0), vec2(25, 0)) == [2]
