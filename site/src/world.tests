test "a walk leaves evenly spaced prints, left and right in turn" {
  var world = World()
  world.obey(:grab(vec2(100, 300)))
  for x in 101..=900 { world.obey(:drag(:walk, vec2(F32(x), 300))) }

  steps = world.lawn.footsteps
  expect steps.size == 4
  for index in 1..steps.size {
    expect steps[index].is_left != steps[index - 1].is_left
    expect (steps[index].at.x - steps[index - 1].at.x).is_near(270, 0.1)
    expect (steps[index].at.y < world.camera.center.y) == steps[index].is_left
  }
}
