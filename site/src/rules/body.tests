test "a worm reaches exactly its own length, and no farther" {
  var body = Body(Spot { x: 1000, y: 2000 }, 500)
  expect body.stretch_to(Spot { x: 700, y: 2400 })
  expect not body.stretch_to(Spot { x: 700, y: 2401 })
  expect body.head == Spot { x: 700, y: 2400 }
}

test "many small moves don't add up to an escape" {
  var body = Body(Spot { x: 0, y: 0 }, 500)
  for _ in 0..100 { _ = body.stretch_to(Spot { x: body.head.x + 30, y: 0 }) }
  expect body.head == Spot { x: 480, y: 0 }
}

test "a worm that has grown reaches its new length, and can't be shrunk" {
  var body = Body(Spot { x: 0, y: 0 }, 500)
  body.grow_to(600)
  expect body.stretch_to(Spot { x: 600, y: 0 }) and not body.stretch_to(Spot { x: 601, y: 0 })
  body.grow_to(500)
  expect body.length == 600
}
