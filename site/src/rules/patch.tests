const neglected = Patch {
  steel: 5_000_000,
  rust: 900,
  stain: 40,
  salt: 7,
  buried_salt: 20,
  paint: 3000,
}

test "scraping takes off the paint and all the rust, and uncovers the salt" {
  var patch = neglected
  expect patch.scrape() == 940
  expect patch == Patch { steel: 5_000_000, salt: 27, paint: 0 }
}

test "washing misses the salt that's buried" {
  var patch = neglected
  expect patch.wash() == Washings { salt: 7, rust: 40 }
  expect (patch.salt, patch.buried_salt, patch.rust) == (0, 20, 900)
  expect patch.is_wet()
}

test "painting seals in the salt, the stain and the water" {
  var patch = Patch { ..neglected, water: 4000 }
  coat = Coat { tin: :red, batch: 3 }
  patch.repaint(coat)
  expect patch == Patch { steel: 5_000_000, rust: 940, buried_salt: 27, damp: 4000, coat }
}

test "a plate takes only what's missing, and only what there is" {
  var patch = neglected
  expect patch.plate(300) == 300
  expect patch.plate(9_000_000) == 999_700
  expect (patch.steel, patch.paint, patch.is_plated) == (full_steel, 0, true)
}

test "sound steel isn't plated" {
  var patch = Patch {}
  expect patch.plate(300) == 0
  expect patch == Patch {}
}

test "no more steel can rust than there is" {
  var patch = Patch { steel: 10 }
  patch.corrode(25)
  expect (patch.steel, patch.rust) == (0, 10)
}
