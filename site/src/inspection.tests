import ./rules/sketch { sketch }
import ./rules/wetting { Air }

// A bare patch, a bare and salty one, and a painted one, on each of two spans.
fn rained_on() -> Bridge {
  var bridge = Bridge(sketch(["000111"]))
  for start in [0, 3] {
    bridge.age(start, full, 0, 0)
    bridge.age(start + 1, full, 4200, 600_000)
  }

  bridge.age(1, 0, 9000, 0)
  bridge.bolt_zinc(5)
  for _ in 0..40 { bridge.expose(Air { rain: full }) }
  bridge.corrode()
  bridge
}

test "an inspection says who corrodes for whom" {
  bridge = rained_on()
  expect List.filled_by(4, spot => Inspection(bridge, spot).state) == [
    "Damp, and a neighbor is corroding for it.",
    "Corroding on behalf of 1 neighbor.",
    "Wet, but only on the outside.",
    "Protected by zinc, of which 100% is left.",
  ]
}

test "it gives the paint, the metal and the salt" {
  found = Inspection(rained_on(), 4)
  expect (found.paint, found.steel) == ("None", "90% left, 600 kg of rust")
  expect found.salt == "0.0 g outside, 4.2 g buried"
  expect Inspection(rained_on(), 2).paint == "Harbor green, 100% sound"
}

test "it counts the blocks in a pile of zinc" {
  var bridge = rained_on()
  bridge.bolt_zinc(5)
  expect Inspection(bridge, 3).state == "Protected by zinc, of which 2.0 blocks are left."
}

test "it says when a patch is under a sheet" {
  expect [2, 3].map(sheeted => Inspection(rained_on(), 2, sheeted: [sheeted]).state)
    == ["Under a sheet. Wet, but only on the outside.", "Wet, but only on the outside."]
}
