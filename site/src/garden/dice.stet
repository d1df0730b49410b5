// Random numbers that a seed repeats. Stet's own generator needs 64 bits, which is slow in a page.
import math { tau }
import shading { Vec2, direction, mix, random, sqrt }

pub type Dice { rolls: u32 }

pub fn Dice.new(seed: u32) -> Dice { Dice { rolls: seed *% 0x9e3779b9 } }

pub fn Dice.between(edit self, low: F32, high: F32) -> F32 {
  @rolls = @rolls +% 1
  mix(low, high, random(@rolls))
}

pub fn Dice.chance(edit self, probability: F32) -> Bool { @between(0, 1) < probability }

// Any point of a disk around (0, 0).
pub fn Dice.within(edit self, radius: F32) -> Vec2 {
  angle = @between(0, tau)
  direction(angle) * (radius * sqrt(@between(0, 1)))
}
