import shading { vec2 }

fn worm_that_began_at(millimeters: Int) -> Worm {
  var dice = Dice(1)
  worm_of(0, Spot { x: 50_000, y: 50_000 }, millimeters * 100, edit dice)
}

test "1,000 mg of castings take a worm from 150 mm to 170, and its hole from 9.5 mm to 10.7" {
  var worm = worm_that_began_at(150)
  expect worm.hole == 95 and not worm.can_reach(vec2(670, 500))
  for castings in 1..=1000 { worm.grow(castings) }
  expect worm.length() == 170 and worm.hole == 107 and worm.girth.is_near(8.6, 0.001)
  expect worm.can_reach(vec2(670, 500)) and not worm.can_reach(vec2(670.01, 500))
}

test "a worm stops growing at 200 mm" {
  var worm = worm_that_began_at(190)
  worm.grow(each(500, 1000, 1_000_000_000))
  expect worm.length() == 200 and worm.hole == 125 and worm.girth == 10
}
