import shading { vec2 }

fn cherry_leaf(x: F32, y: F32) -> Leaf {
  Leaf { species: :cherry, radius: 50, mass: 600, quirk: 0.5, at: vec2(x, y), angle: 0 }
}

test "a leaf that's thrown off the lawn still lands on it" {
  var litter = Litter()
  litter.add(Leaf { ..cherry_leaf(100, 100), height: 400, velocity: vec2(-900, 0) })
  for _ in 0..30 { litter.step(0.1) }
  expect litter.leaves[0].height == 0 and litter.leaves[0].at.x >= 45
}

test "a full lawn takes no more leaves, and counts none that it refused" {
  var litter = Litter()
  for _ in 0..9005 { litter.add(cherry_leaf(100, 100)) }
  expect litter.loose.size == 9000 and litter.ledger.fallen == 9000 * 600
}

test "a leaf that has been eaten makes room for another" {
  var litter = Litter()
  for _ in 0..9000 { litter.add(cherry_leaf(100, 100)) }
  litter.plant(Edge { leaf: 4, point: 0 }, 7, vec2(50, 100))
  litter.step(400)
  litter.add(cherry_leaf(300, 300))
  expect litter.loose.last() == 4 and litter.is_lying(4) and litter.leaves[4].at == vec2(300, 300)
}
