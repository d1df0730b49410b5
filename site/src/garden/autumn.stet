// The unseen trees over the lawn, and the leaves that they drop.
import shading { Vec2, noise, smoothstep, vec2 }
import ./dice { Dice }
import ./leaf { Leaf }
import ./litter { Litter, only_gains_leaves }
import ./plot
import ./species { Species }

// Most leaves come from the nearest tree, so each part of the lawn has its own color.
pub fn species_at(at: Vec2, edit dice: Dice) -> Species {
  tree = if dice.chance(0.5) {
    dice.between(0, 6)
  } else {
    noise(at / 1300) * 11 + dice.between(3.5, 5)
  }

  Species.all[tree.to_int_clamped(0, 99) % Species.all.size]
}

fn anywhere(edit dice: Dice) -> Vec2 { vec2(dice.between(0, 1), dice.between(0, 1)) * plot.size }

// The leaves that fell by day lie in drifts, with open grass between them.
pub fn lay_carpet(edit litter: Litter, edit dice: Dice) {
  for _ in 0..9000 {
    at = anywhere(edit dice)
    thickness = 0.22 + 0.78 * smoothstep(0.4, 0.72, noise(at / 380 + vec2(5, 2)))
    if dice.chance(thickness) { litter.add(Leaf(species_at(at, edit dice), at, edit dice)) }
  }
}

// Lets a leaf go above a place. It lands within about `spread` of there.
pub fn drop_leaf(edit litter: Litter, at: Vec2, spread: F32, edit dice: Dice, age: F32 = 0) {
  leaf = Leaf(species_at(at, edit dice), at, edit dice)
  litter.add(Leaf {
    ..leaf,
    age,
    height: dice.between(220, 480),
    velocity: dice.within(spread * 1.5),
  })
}

const leaves_per_second: F32 = 2.5

// A few leaves are always coming down, so the worms are never quite out of work.
pub fn step(edit litter: Litter, seconds: F32, edit dice: Dice) {
  if dice.chance(leaves_per_second * seconds) {
    drop_leaf(edit litter, anywhere(edit dice), 100, edit dice)
  }
}

const shower_seconds: F32 = 2.5

// Leaves that have been shaken loose, and are coming down within `radius` of a place.
pub type Shower { at: Vec2, radius: F32, seconds_left: F32 = shower_seconds, leaves_due: F32 = 0 }

pub fn Shower.new(at: Vec2, radius: F32) -> Shower { Shower { at, radius } }

pub fn Shower.is_over(self) -> Bool { @seconds_left <= 0 }

// A wider shower has more leaves, but not in proportion to its area, which would fill the lawn.
pub fn Shower.step(edit self, edit litter: Litter, seconds: F32, edit dice: Dice) {
  claim only_gains_leaves(old litter, litter)

  @seconds_left -= seconds
  @leaves_due += @radius / 4 * seconds / shower_seconds
  while @leaves_due >= 1 {
    @leaves_due -= 1
    at = @at + dice.within(@radius)
    if plot.keep_inside(at) == at { drop_leaf(edit litter, at, 90, edit dice) }
  }
}
