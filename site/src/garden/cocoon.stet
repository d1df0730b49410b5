// A cocoon, and where a worm would like to lay one.
import math { tau }
import shading { Vec2, direction, sqrt }
import ../rules/body { Spot, units_per_millimeter }
import ./dice { Dice }
import ./litter { Litter }
import ./units { spot_at }
import ./worm { Worm }

pub const seconds_to_hatch = 30.0

pub data Cocoon { at: Spot, age: F64 = 0.0 }

const elbow_room = 30 * units_per_millimeter

pub spec fn are_30_mm_apart(a: Spot, b: Spot) -> Bool {
  (a.x - b.x) * (a.x - b.x) + (a.y - b.y) * (a.y - b.y) >= 3000 * 3000
}

pub fn are_apart(a: Spot, b: Spot) -> Bool {
  claim result == are_30_mm_apart(a, b) and result == are_30_mm_apart(b, a)

  (across, down) = (a.x - b.x, a.y - b.y)
  across * across + down * down >= elbow_room * elbow_room
}

const scent_range: F32 = 350

// A leaf counts for less the farther away it is, and for half at about a hatchling's reach.
fn scent_at(place: Vec2, leaves: [Vec2]) -> F32 {
  var scent: F32 = 0
  for at in leaves {
    scent += 1 / (1 + (at - place).length_squared() / (100 * 100))
  }

  scent
}

const site_count = 120
const golden_angle: F32 = 2.39996

// Places that are spread over a worm's reach as a sunflower's seeds are, starting with those that
// have the most leaves around them. Chance breaks a tie. They may be taken, or off the lawn.
pub fn sites_around(worm: Worm, litter: Litter, edit dice: Dice) -> List<Spot> {
  leaves = litter.loose
    .map(id => litter.leaves[id].at)
    .filter(at => (at - worm.burrow()).length() < scent_range)
  turn = dice.between(0, tau)
  var sites = List<(F32, Spot)>()
  for seed in 0..site_count {
    distance = worm.length() * sqrt((F32(seed) + 0.5) / site_count)
    at = worm.burrow() + direction(turn + F32(seed) * golden_angle) * distance
    appeal = scent_at(at, leaves) + dice.between(0, 0.01)
    sites.push((appeal, spot_at(at)))
  }

  sites.sort_with((a, b) => a.0 > b.0)
  sites.map(((_, spot)) => spot)
}
