test "each span is one piece of metal" {
  layout = survey()
  var seen = Set<Int>(), pieces = 0
  for start in 0..layout.sites.size {
    if seen.has(start) { continue }
    pieces += 1
    var waiting: List<Int> = [start]
    while waiting.pop() is some(at) {
      if seen.has(at) { continue }
      seen.add(at)
      for next in layout.neighbors[at] { waiting.push(next) }
    }
  }

  expect pieces == 3
}

test "spray reaches the feet of a tower far more than its head, and both are joints" {
  layout = survey()
  (head, foot) = (layout.sites[try layout.find(73, 15)], layout.sites[try layout.find(71, 98)])
  expect foot.exposure > 2 * head.exposure > 0
  expect head.is_joint and foot.is_joint
}
