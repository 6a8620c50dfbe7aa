import /site/src/rules/sketch { sketch }

// How many blocks are drawn for a pile of this many. Each is six shapes.
fn blocks_drawn(blocks: Int) -> Int {
  var bridge = Bridge(sketch(["0"])), shapes = List<Shape>()
  for _ in 0..blocks { bridge.bolt_zinc(0) }
  add_zinc(edit shapes, bridge)
  shapes.size / 6
}

expect [0, 1, 2, 3, 9].map(blocks_drawn) == [0, 1, 2, 3, 3]
