test "zooming keeps the same steel under the pointer" {
  var camera = Camera()
  uv = vec2(0.3, 0.6)
  held = camera.place_of(uv)
  camera.drag(uv, uv, scale: 3)
  expect (camera.place_of(uv) - held).length() < 0.01
  expect (camera.view().size.x - 112).abs() < 0.01
}

test "no dragging loses the bridge, and zooming out shows all of it" (moves: List<(i8, i8, u8)>) {
  var camera = Camera()
  for (x, y, scale) in moves {
    camera.drag(vec2(0.5, 0.5), vec2(F32(x), F32(y)) / 20, scale: F32(scale) / 60)
    expect camera.view().top_left.x > -8.01 and camera.place_of(vec2(1, 1)).x < 328.01
  }

  camera.drag(vec2(0.5, 0.5), vec2(0.5, 0.5), scale: 0)
  expect camera.view() == Camera().view()
}

test "an upright window begins at the west tower" {
  var camera = Camera()
  camera.resize(0.5)
  expect (camera.place_of(vec2(0.5, 0.5)).x - 84).abs() < 0.01
}
