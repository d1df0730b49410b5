test "zooming keeps the place that's under the pointer" {
  var camera = Camera()
  before = camera.place_under(vec2(100, 500))
  camera.zoom(2, vec2(100, 500))
  expect (camera.place_under(vec2(100, 500)) - before).length() < 0.01
  expect camera.span == Camera().span / 2
}

type Move = resize(u16, u16) | pan(i16, i16) | zoom(u8)

test "the lawn always fills the window" (moves: List<Move>) {
  var camera = Camera()
  for move in moves {
    match move {
      :resize(width, height) => camera.resize(vec2(F32(width), F32(height)))
      :pan(x, y) => camera.pan(vec2(F32(x), F32(y)))
      :zoom(tenths) => camera.zoom(F32(tenths) / 10, vec2(10, 20))
    }

    (first, last) = (camera.place_under(Vec2.zero()), camera.place_under(camera.window))
    expect first.x > -0.01 and first.y > -0.01
    expect last.x < plot.size.x + 0.01 and last.y < plot.size.y + 0.01
  }
}
