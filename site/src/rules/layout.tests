import ./sketch { sketch }

test "sites are neighbors only if they're side by side in one span" {
  layout = sketch(["001", "0.1", ".0."])
  expect layout.neighbors == [[1, 3], [0], [4], [0], [2], []]
}

test "every pair of joined sites is listed" (rows: [[Bool; 4]; 4]) {
  lines = rows.map(row => row.map(is_steel => if is_steel { "0" } else { "." }).join(""))
  layout = sketch(lines.map(line => line[..]))
  for at, site in layout.sites {
    for other, next in layout.sites {
      expect layout.neighbors[at].has(other) == are_joined(site, next)
    }
  }
}

test "water runs down, follows a slope, and drips from the bottom" {
  expect sketch(["0.", "0.", ".0"]).drains == [some(1), some(2), none]
}

test "a circle has only the sites that are in it" {
  layout = sketch(["00000", "00.00", "00000"])
  expect layout.around(0, 0, 2) == [0, 1, 2, 5, 6, 9, 10]
  expect layout.around(20, 0, 2).is_empty()
}
