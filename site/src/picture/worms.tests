import shading { direction }
import ../garden/dice { Dice }
import ../garden/lawn { Lawn }
import ../garden/worm { hatchling }

fn check_drawing(worm: Worm) {
  pose = pose_of(worm)
  expect (pose.spine(0) - worm.burrow()).length() < 0.01
  expect (pose.spine(1) - worm.head()).length() < 0.01

  var drawn: F32 = 0
  for segment in 0..segments {
    drawn += (
      pose.spine(F32(segment + 1) / segments) - pose.spine(F32(segment) / segments)
    ).length()
  }

  expect drawn <= worm.length() + 0.01
}

test "a worm is drawn from its burrow to its head, and no longer than it is" (
  seed: u32,
  reach: u8,
) {
  var dice = Dice(seed)
  var worm = Worm(700, edit dice)
  _ = worm.creep_toward(worm.burrow() + direction(worm.phase) * F32(reach), 1000)
  check_drawing(worm)
}

test "so is every worm on the lawn, as it flexes, hauls and snaps back" {
  var lawn = Lawn(1), hauling = 0, snapping = 0
  for _ in 0..30 {
    for _ in 0..10 { lawn.step(0.1) }
    for _, worm in lawn.worms { check_drawing(worm) }
    hauling += lawn.worms.count((_, worm) => worm.activity is :tugging(_))
    snapping += lawn.worms.count((_, worm) => worm.activity is :snapping_back)
  }

  expect hauling > 1000 and snapping > 10
}

test "a hatchling darkens as it grows, and none of the first worms is pale" {
  var dice = Dice(1)
  first = Worm(700, edit dice)
  var young = hatchling(2160, first.body.tail, edit dice), shades = List<F32>()
  for castings in [0, 1500, 3000] {
    young.grow(castings)
    shades.push(pose_of(young).paleness)
  }

  expect shades == [1, 0.5, 0] and Lawn(1).worms.all((_, worm) => pose_of(worm).paleness == 0)
}
