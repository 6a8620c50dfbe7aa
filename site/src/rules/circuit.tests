import ./sketch { sketch }

// "z" is wet steel with zinc on it and "Z" is the same but dry. "~" is wet, "d" is damp beneath its
// paint, "-" is dry and "o" is a wet hole.
fn patches_of(marks: Str) -> List<Patch> {
  marks.bytes.map(mark => match mark {
    'z' => Patch { water: 5000, zinc: 1000 }
    'Z' => Patch { zinc: 1000 }
    '~' => Patch { water: 5000 }
    'd' => Patch { damp: 5000 }
    'o' => Patch { water: 5000, steel: 0 }
    else => Patch {}
  })
}

fn covered(spans: Str, marks: Str) -> Text {
  covers = find_covers(sketch([spans]), patches_of(marks))
  covers.map(cover => if cover is none { "." } else { "+" }).join("")
}

expect covered("00000", "~z~d~") == "+++++"
expect covered("00000", "z~-~~") == "++..."  // The moisture is broken.
expect covered("00011", "z~~~~") == "+++.."  // The metal is broken.
expect covered("00000", "z~o~~") == "++..."  // So it is here.
expect covered("00000", "~~Z~~") == "....."
expect covered("0".repeat(20), "z" + "~".repeat(19)) == "+".repeat(17) + "..."

// The fewest steps from each patch to any zinc, found by trying every pair until nothing changes.
fn slow_distances(layout: Layout, patches: [Patch]) -> List<Int> {
  is_live = patches.map(patch => patch.steel > 0 and (patch.water >= 1500 or patch.damp >= 1500))
  var distances =
    List.filled_by(patches.size, at => if is_live[at] and patches[at].zinc > 0 { 0 } else { 99 })
  for _ in 0..patches.size {
    for at, site in layout.sites {
      for via, other in layout.sites {
        if is_live[at] and are_joined(site, other) {
          distances[at] = min(distances[at], distances[via] + 1)
        }
      }
    }
  }

  distances
}

test "all the steel that's wired to zinc is covered, by the nearest block" (dice: [u8; 19]) {
  layout = sketch(["000011", "0.0011", "000.11", "0.00.."])
  patches = patches_of(dice.map(die => "{Char("~~~~~dd-ozZ"[Int(die) % 11])}").join(""))
  found = find_covers(layout, patches).map(cover => cover?.steps else 99)
  expect found
    == slow_distances(layout, patches).map(steps => if steps > reach { 99 } else { steps })
}
