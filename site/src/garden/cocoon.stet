// A cocoon, and where a worm would like to lay one.
import math { tau }
import shading { direction, sqrt }
import ../rules/body { Spot, units_per_millimeter }
import ./dice { Dice }
import ./litter { Litter }
import ./worm { Worm, spot_at }

pub const seconds_to_hatch = 30.0

pub data Cocoon { at: Spot, age: F64 = 0.0 }

const elbow_room = 30 * units_per_millimeter

pub spec fn are_30_mm_apart(a: Spot, b: Spot) -> Bool {
  (a.x - b.x) * (a.x - b.x) + (a.y - b.y) * (a.y - b.y) >= 3000 * 3000
}

pub fn are_apart(a: Spot, b: Spot) -> Bool {
  claim result == are_30_mm_apart(a, b) and result == are_30_mm_apart(b, a)

  (across, down) = (a.x - b.x, a.y - b.y)
  across * across + down * down >= elbow_room * elbow_room
}

const site_count = 120
const golden_angle: F32 = 2.39996

// Places that are spread over a worm's reach as a sunflower's seeds are, starting with those that
// have the most leaves around them. Chance breaks a tie. They may be taken, or off the lawn.
pub fn sites_around(worm: Worm, litter: Litter, edit dice: Dice) -> List<Spot> {
  turn = dice.between(0, tau)
  var sites = List<(Int, Spot)>()
  for seed in 0..site_count {
    distance = worm.length() * sqrt((F32(seed) + 0.5) / site_count)
    at = worm.burrow() + direction(turn + F32(seed) * golden_angle) * distance
    appeal = litter.count_near(at) * 1000 + dice.between(0, 1000).to_int_clamped(0, 999)
    sites.push((appeal, spot_at(at)))
  }

  sites.sort_by(((appeal, _)) => -appeal)
  sites.map(((_, spot)) => spot)
}
