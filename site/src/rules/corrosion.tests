import ./sketch { sketch }

const bare = Patch { damp: 5000, paint: 0 }
const salty = Patch { damp: 5000, paint: 0, buried_salt: 9000 }

fn corrode(spans: Str, take patches: List<Patch>) -> List<Patch> {
  layout = sketch([spans])
  covers = circuit.find_covers(layout, patches)
  anodes = find_anodes(layout, patches, covers)
  eat_zinc(edit patches, covers)
  eat_steel(edit patches, anodes)
  patches
}

expect (charge_drawn(bare), charge_drawn(salty)) == (201, 651)
expect charge_drawn(Patch { ..bare, salt: 9000 }) == 651
expect charge_drawn(Patch { ..salty, paint: full }) == 163

test "a salty spot corrodes on behalf of both its neighbors" {
  expect corrode("000", [bare, salty, bare]).map(patch => patch.rust) == [0, 201 + 651 + 201, 0]
}

test "across a gap, each corrodes for itself" {
  expect corrode("01", [bare, salty]).map(patch => patch.rust) == [201, 651]
}

test "zinc corrodes first, by as much as the steel would have" {
  patches = corrode("0001", [Patch { ..bare, zinc: 9000 }, salty, bare, salty])
  expect patches.map(patch => patch.rust) == [0, 0, 0, 651]
  expect patches[0].zinc == 9000 - (201 + 651 + 201)
}

test "once the zinc has gone, the steel rusts again" {
  once = corrode("0", [Patch { ..salty, zinc: 5 }])
  expect (once[0].zinc, once[0].rust) == (0, 0)
  expect corrode("0", once)[0].rust == 651
}

test "dry zinc neither protects nor wears" {
  patches = corrode("00", [Patch { zinc: 9000 }, salty])
  expect (patches[0].zinc, patches[1].rust) == (9000, 651)
}
