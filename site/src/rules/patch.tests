const neglected = Patch {
  steel: 5_000_000,
  rust: 900,
  stain: 40,
  salt: 7,
  buried_salt: 20,
  paint: 3000,
}

test "scraping takes off the paint and all the rust, and uncovers the salt" {
  var patch = neglected
  expect patch.scrape() == 940
  expect patch == Patch { steel: 5_000_000, salt: 27, paint: 0 }
}

test "washing misses the salt that's buried" {
  var patch = neglected
  expect patch.wash() == Washings { salt: 7, rust: 40 }
  expect (patch.salt, patch.buried_salt, patch.rust) == (0, 20, 900)
  expect patch.is_wet()
}

test "painting seals in the salt, the stain and the water" {
  var patch = Patch { ..neglected, water: 4000 }
  coat = Coat { tin: :red, batch: 3 }
  patch.repaint(coat)
  expect patch == Patch { steel: 5_000_000, rust: 940, buried_salt: 27, damp: 4000, coat }
}

test "a plate takes only what's missing, and only what there is" {
  var patch = neglected
  expect patch.plate(300) == 300
  expect patch.plate(9_000_000) == 999_700
  expect (patch.steel, patch.paint, patch.is_plated) == (full_steel, 0, true)
}

test "sound steel isn't plated" {
  var patch = Patch {}
  expect patch.plate(300) == 0
  expect patch == Patch {}
}

test "no more steel can rust than there is" {
  var patch = Patch { steel: 10 }
  patch.corrode(25)
  expect (patch.steel, patch.rust) == (0, 10)
}

// What `neglected` comes back as, if it's like this by the time that its scrape is taken back.
fn restored(now: Patch) -> Patch {
  var patch = copy now
  patch.put_back(neglected)
  patch
}

test "a patch that's put back gets no steel or zinc, and is rid of the rust and water since" {
  now = Patch {
    steel: 4_999_000,
    rust: 1000,
    stain: 5,
    salt: 27,
    paint: 0,
    water: 4000,
    damp: 3000,
  }

  expect restored(now) == Patch { ..neglected, steel: 4_999_000 }
  expect restored(Patch { ..now, zinc: 8 }).zinc == 8
}

// The salt outside and the salt that's buried.
fn salt_restored(salt: Size, buried_salt: Size) -> (Int, Int) {
  patch = restored(Patch { paint: 0, salt, buried_salt })
  (patch.salt, patch.buried_salt)
}

test salt_restored {
  27, 0  => (7, 20)
  50, 0  => (30, 20)
  12, 0  => (0, 12)
  27, 5  => (12, 20)
  27, 30 => (37, 20)
}

test "salt goes back beneath a crust, but isn't buried on steel that was bright" {
  (rust, buried_salt) = each((20_000, 20), (19_999, 0))
  before = Patch { paint: 0, rust, buried_salt: 20 }
  var patch = copy before
  _ = patch.scrape()
  patch.put_back(before)
  expect patch == Patch { ..before, buried_salt, salt: 20 - buried_salt }
}
