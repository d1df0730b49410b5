fn after_feeling(widths: [Width]) -> Memory {
  var memory = Memory(Touch { point: 0, width: widths[0] })
  for point in 1..widths.size {
    memory.feel(Touch { point: u8(point), width: widths[point] })
  }

  memory
}

test "a worm goes back to the narrowest point, though a later one would fit too" {
  expect after_feeling([200, 40, 180, 70]).handhold(90) == Touch { point: 1, width: 40 }
}

test "a point fits a hole of just its own width" {
  expect after_feeling([200, 90]).handhold(90) == Touch { point: 1, width: 90 }
  expect after_feeling([200, 90]).handhold(89) is none
}

test "a tie goes to the point that was felt last" {
  expect after_feeling([40, 200, 40]).handhold(90) == Touch { point: 2, width: 40 }
}
