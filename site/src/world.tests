test "a walk leaves evenly spaced prints, left and right in turn" {
  var world = World()
  world.obey(:grab(vec2(100, 300)))
  for x in 101..=900 { world.obey(:drag(:walk, vec2(F32(x), 300))) }

  steps = world.lawn.footsteps
  expect steps.size == 4
  for index in 1..steps.size {
    expect steps[index].is_left != steps[index - 1].is_left
    expect (steps[index].at.x - steps[index - 1].at.x).is_near(270, 0.1)
    expect (steps[index].at.y < world.camera.center.y) == steps[index].is_left
  }
}

fn leaves_near_middle(world: World, radius: F32) -> Int {
  litter = world.lawn.litter
  litter.loose.count(id => (litter.leaves[id].at - world.camera.center).length() < radius)
}

test "a rake clears its path, and makes no leaf vanish" {
  var world = World()
  expect leaves_near_middle(world, 60) > 1
  world.obey(:grab(vec2(400, 300)))
  world.obey(:drag(:rake, vec2(800, 300)))
  expect leaves_near_middle(world, 60) == 0
  expect leaves_near_middle(world, 700) == leaves_near_middle(World(), 700)
}

test "shaking the tree brings a shower of leaves down in view" {
  var world = World()
  world.obey(:shake_tree)
  for _ in 0..50 { world.step(0.1) }
  expect 150 < leaves_near_middle(world, 800) - leaves_near_middle(World(), 800) < 190
}
