import ./sketch { sketch }

const sore = Patch { steel: 5_000_000, rust: 1_000_000, buried_salt: 9000, damp: 9000, paint: 0 }

fn after_creeping(row: Str, first: Patch) -> List<Patch> {
  var patches = List.filled(row.size, Patch {})
  patches[0] = first
  for _ in 0..20 { creep(edit patches, sketch([row])) }
  patches
}

test "damp rust lifts the paint next door, and salty damp creeps in under it" {
  patches = after_creeping("000", sore)
  expect patches[1].paint == full - 20 * (20 + 1)
  expect patches[1].buried_salt > 150 and patches[1].damp > 500
  expect patches[2] == Patch { paint: full - 20 }
}

test "dry rust doesn't spread" {
  expect after_creeping("00", Patch { ..sore, damp: 0 })[1] == Patch { paint: full - 20 }
}

test "nothing creeps across a gap between spans" {
  expect after_creeping("01", sore)[1] == Patch { paint: full - 20 }
}
