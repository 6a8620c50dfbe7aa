import ./sketch { sketch }

fn expose_for(ticks: Int, edit patches: [Patch], layout: Layout, air: Air, sheeted: [Size] = []) {
  is_sheeted = List.filled_by(patches.size, at => sheeted.has(at))
  for _ in 0..ticks {
    _ = expose_all(edit patches, layout.sites, air, is_sheeted)
    _ = run_off(edit patches, layout, is_sheeted)
  }
}

test "spray leaves its salt behind when it dries, and none where it can't reach" {
  layout = Layout([Site { x: 0, y: 0 }, Site { x: 5, y: 0, exposure: 0 }])
  var patches = [Patch {}, Patch {}]
  expose_for(10, edit patches, layout, Air { spray: full })
  expose_for(100, edit patches, layout, Air { drying: full })
  expect patches == [Patch { salt: 100 }, Patch {}]
}

test "a joint stays wet long after a flat plate has dried" {
  layout = Layout([Site { x: 0, y: 0 }, Site { x: 5, y: 0, is_joint: true }])
  var patches = [Patch {}, Patch {}]
  expose_for(100, edit patches, layout, Air { rain: full })
  expose_for(150, edit patches, layout, Air { drying: full })
  expect patches.map(patch => patch.is_wet()) == [false, true]
}

test "rain gets through worn paint, but not through sound paint" {
  var patches = [Patch { salt: 5000 }, Patch { salt: 5000, paint: 2000 }]
  expose_for(100, edit patches, sketch(["0.0"]), Air { rain: full })
  expect (patches[0].damp, patches[0].buried_salt) == (0, 0)
  expect patches[1].damp > wet_level and patches[1].buried_salt > 1000
}

test "buried salt draws damp through new paint, even in the sun" {
  var patches = [Patch { buried_salt: 4000 }]
  expose_for(400, edit patches, sketch(["0"]), Air { drying: full })
  expect patches[0].is_wet()
}

test "rain draws a fading streak below open rust, and none above or beside it" {
  var patches = List.filled(10, Patch {})
  patches[2] = Patch { steel: 5_000_000, rust: 1_000_000, paint: 0 }
  expose_for(200, edit patches, sketch(["00", "00", "00", "00", "00"]), Air { rain: full })
  expect patches[4].stain > patches[6].stain > patches[8].stain > 0
  expect [0, 1, 3, 5, 7, 9].all(at => patches[at].stain == 0)
}

test "salt stays within a hose's reach on bright steel, until that has rusted" {
  var patches = [Patch { salt: 5000, paint: 0 }, Patch { salt: 5000, paint: 0, rust: 20_000 }]
  expose_for(50, edit patches, sketch(["0.0"]), Air { rain: full })
  expect patches[0].buried_salt == 0 and patches[1].buried_salt > 1000
}

test "no rain, spray or fog reaches a patch under a sheet, nor does its salt draw any damp" {
  air = each(Air { rain: full }, Air { spray: full }, Air { fog: full })
  salty = Patch { buried_salt: 4000, paint: 2000 }
  var patches = [salty, salty]
  expose_for(100, edit patches, sketch(["0.0"]), air, sheeted: [0])
  expect patches[0] == salty and patches[1].is_wet()
}

test "steel still dries under a sheet, and keeps its salt" {
  var patches = [Patch { water: 3000, salt: 70 }]
  expose_for(50, edit patches, sketch(["0"]), Air { drying: full }, sheeted: [0])
  expect patches == [Patch { salt: 70 }]
}

test "water that runs down to a sheet drips off, just as it would from a lower edge" {
  above = Patch { steel: 5_000_000, rust: 1_000_000, paint: 0, salt: 8000, water: 9000 }
  var over_sheet = [above, Patch {}, Patch {}], at_edge = [above]
  rinsed = run_off(edit over_sheet, sketch(["0", "0", "0"]), [false, true, false])
  expect rinsed == 150 and rinsed == run_off(edit at_edge, sketch(["0"]), [false])
  expect over_sheet == [at_edge[0], Patch {}, Patch {}]
}
