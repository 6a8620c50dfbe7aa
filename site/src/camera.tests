test "zooming keeps the same steel under the pointer" {
  var camera = Camera()
  uv = vec2(0.3, 0.6)
  held = camera.place_of(uv)
  camera.drag(uv, uv, scale: 3)
  expect (camera.place_of(uv) - held).length() < 0.01
  expect (camera.view().size.x - 112).abs() < 0.01
}

test "no dragging loses the bridge, and zooming out shows all of it" (moves: List<(i8, i8, u8)>) {
  var camera = Camera()
  for (x, y, scale) in moves {
    camera.drag(vec2(0.5, 0.5), vec2(F32(x), F32(y)) / 20, scale: F32(scale) / 60)
    expect camera.view().top_left.x > -8.01 and camera.place_of(vec2(1, 1)).x < 328.01
  }

  camera.drag(vec2(0.5, 0.5), vec2(0.5, 0.5), scale: 0)
  expect camera.view() == Camera().view()
}

test "an upright window begins at the west tower" {
  var camera = Camera()
  camera.resize(0.5, 800)
  expect (camera.place_of(vec2(0.5, 0.5)).x - 84).abs() < 0.01
}

test "a window that has room keeps the bridge where it was" {
  (width, height) = each((F32(672), F32(420)), (F32(1280), F32(720)), (F32(2560), F32(1080)))
  var camera = Camera()
  camera.resize(width / height, height)
  expect camera.middle == vec2(160, 68) and camera.view().size.y == max(336 / (width / height), 170)
}

test "a window of any height shows the whole bridge" (height: u16) {
  var camera = Camera()
  camera.resize(2, F32(height))
  expect camera.view().top_left.y < 10 and camera.place_of(vec2(1, 1)).y > 104
}
