// What a worm does with its night. Speeds are in millimeters a second.
import math { tau }
import shading { Vec2, direction }
import ./dice { Dice }
import ./worm { Worm }

const searching_speed: F32 = 38
const retreating_speed: F32 = 70

pub fn step(edit worm: Worm, seconds: F32, edit dice: Dice) {
  worm.patience -= seconds
  worm.phase += seconds * 3
  match worm.activity {
    :resting => rest(edit worm, edit dice)
    :searching(goal) => search(edit worm, goal, seconds, edit dice)
    :retreating => retreat(edit worm, seconds, edit dice)
  }
}

fn rest(edit worm: Worm, edit dice: Dice) {
  if worm.patience > 0 { return }

  // The phase starts afresh while it can't be seen, so that it never grows too large to add to.
  worm.phase = dice.between(0, 300)
  goal = worm.burrow() + direction(dice.between(0, tau)) * (worm.length() * dice.between(0.4, 0.8))
  worm.begin(:searching(goal), dice.between(8, 16))
}

// The worm sweeps around its burrow, a short arc at a time.
fn search(edit worm: Worm, goal: Vec2, seconds: F32, edit dice: Dice) {
  if worm.patience <= 0 { return worm.begin(:retreating) }
  if not worm.creep_toward(goal, searching_speed * seconds) { return }

  heading = (goal - worm.burrow()).normalize_or_zero().rotate(direction(dice.between(-0.8, 0.8)))
  worm.activity = :searching(worm.burrow() + heading * (worm.length() * dice.between(0.45, 0.95)))
}

fn retreat(edit worm: Worm, seconds: F32, edit dice: Dice) {
  if worm.creep_toward(worm.burrow(), retreating_speed * seconds) {
    worm.begin(:resting, dice.between(3, 14))
  }
}
