import shading { direction }
import ../garden/dice { Dice }

test "a worm is drawn from its burrow to its head, and no longer than it is" (
  seed: u32,
  reach: u8,
) {
  var dice = Dice(seed)
  var worm = Worm(700, edit dice)
  _ = worm.creep_toward(worm.burrow() + direction(worm.phase) * F32(reach), 1000)
  pose = pose_of(worm)
  expect (pose.spine(0) - worm.burrow()).length() < 0.01
  expect (pose.spine(1) - worm.head()).length() < 0.01

  var drawn: F32 = 0
  for segment in 0..segments {
    drawn += (
      pose.spine(F32(segment + 1) / segments) - pose.spine(F32(segment) / segments)
    ).length()
  }

  expect drawn <= worm.length() + 0.01
}
