// The whole garden, which moves on in short steps.
import shading { Vec2 }
import ../rules/body { Spot }
import ../rules/ledger { BurrowId, burrow_count, carries_on }
import ./autumn { Shower }
import ./behavior
import ./cocoon { Cocoon, are_30_mm_apart, are_apart }
import ./dice { Dice }
import ./footstep { Footstep, seconds_to_fade }
import ./leaf { seconds_to_appear }
import ./litter { Litter, keeps_leaves, keeps_shapes }
import ./plot
import ./worm { Worm, is_same_worm }

const leaves_per_cocoon = 3
const most_worms_and_cocoons = 4000

pub type Lawn {
  pub readonly litter: Litter = Litter(),
  pub readonly worms: Map<BurrowId, Worm> = Map(),
  pub readonly cocoons: List<Cocoon> = [],  // The oldest is first.
  pub readonly footsteps: List<Footstep> = [],
  showers: List<Shower> = [],
  dice: Dice,
}
  // No two worms share a burrow in the ledger.
  claim every id, worm in @worms { worm.id == id }
  // A worm's size comes from its own castings, and from nothing else.
  claim every _, worm in @worms { worm.is_sized_for(@litter.ledger.castings[worm.id]) }
  // A worm that has chosen a point has chosen the narrowest that it felt on that same leaf.
  claim every _, worm in @worms { worm.knows_its_leaf(@litter) and worm.has_its_leaf(@litter) }
  // Whatever has moved the leaves, no worm is left holding one that its mouth isn't on.
  claim every _, worm in @worms { worm.is_at_its_handhold(@litter) }
  claim @worms.size + @cocoons.size <= 4000
  // A cocoon is on the lawn, and clear of every burrow and every other cocoon.
  claim every laid in @cocoons { plot.has(laid.at) }
  claim every laid in @cocoons {
    every _, worm in @worms { are_30_mm_apart(laid.at, worm.body.tail) }
  }
  claim every i, laid in @cocoons {
    every j, other in @cocoons { i == j or are_30_mm_apart(laid.at, other.at) }
  }
  claim every method { is_same_lawn(old self, self) }
  // Only time brings or takes a cocoon, so rakes and boots leave them alone.
  claim every pub method except [step] { identical(@cocoons, old @cocoons) }

// No worm has been added, lost, moved or shrunk, and the ledger hasn't been started afresh.
pub spec fn is_same_lawn(before: Lawn, after: Lawn) -> Bool {
  after.worms.size == before.worms.size
    and (every id, worm in before.worms { is_same_worm(worm, after.worms[id]) })
    and carries_on(before.litter.ledger, after.litter.ledger)
}

pub fn Lawn.new(seed: u32) -> Lawn {
  var lawn = Lawn { dice: Dice(seed) }
  for id in 0..burrow_count { lawn.worms[id] = Worm(id, edit lawn.dice) }
  autumn.lay_carpet(edit lawn.litter, edit lawn.dice)
  lawn
}

pub fn Lawn.step(edit self, seconds: F32) {
  @shake_soil(seconds)
  autumn.step(edit @litter, seconds, edit @dice)
  for edit shower in @showers {
    invariant carries_on(old @litter.ledger, @litter.ledger)
    invariant keeps_leaves(old @litter, @litter)

    shower.step(edit @litter, seconds, edit @dice)
  }

  @showers.retain(shower => not shower.is_over())

  // The leaves move first, so that each step ends with the worms' mouths on their handholds.
  @litter.step(seconds)
  var laying = List<BurrowId>()
  for _, edit worm in @worms {
    invariant is_same_lawn(old self, self)
    invariant every _, other in @worms { other.knows_its_leaf(@litter) }
    invariant every id, other in @worms { _rest.has(id) or other.has_its_leaf(@litter) }
    invariant every id, other in @worms { _rest.has(id) or other.is_at_its_handhold(@litter) }

    worm.grow(@litter.ledger.castings[worm.id])
    next_cocoon = (worm.leaves_taken / leaves_per_cocoon + 1) * leaves_per_cocoon
    behavior.step(edit worm, edit @litter, seconds, edit @dice)
    if worm.leaves_taken == next_cocoon { laying.push(worm.id) }
  }

  for id in laying { @lay_cocoon(id) }
}

// The cocoon is forgone if there's no room for it.
fn Lawn.lay_cocoon(edit self, id: BurrowId) {
  claim identical(@litter, old @litter) and identical(@worms, old @worms)
  claim identical(@cocoons, old @cocoons)
    or (@cocoons.last() is some(laid)
      and identical(@cocoons, old @cocoons + [laid])
      and @worms[id].body.can_reach(laid.at))

  if @worms.size + @cocoons.size >= most_worms_and_cocoons { return }
  worm = @worms[id]
  sites = cocoon.sites_around(worm, @litter, edit @dice)
  at = sites.first_where(site => worm.body.can_reach(site) and @has_room_at(site)) else return
  @cocoons.push(Cocoon { at })
}

fn Lawn.has_room_at(self, site: Spot) -> Bool {
  plot.has(site)
    and @cocoons.all(other => are_apart(site, other.at))
    and @worms.all((_, worm) => are_apart(site, worm.body.tail))
}

// A leaf from the gardener's hand is in the light from the start.
pub fn Lawn.scatter(edit self, at: Vec2) {
  autumn.drop_leaf(edit @litter, at, 110, edit @dice, age: seconds_to_appear)
}

pub fn Lawn.shake_tree(edit self, at: Vec2, radius: F32) { @showers.push(Shower(at, radius)) }

pub fn Lawn.rake(edit self, at: Vec2, stroke: Vec2) {
  @litter.rake(at, stroke)
  for _, edit worm in @worms { behavior.follow_leaf(edit worm, @litter) }
}

pub fn Lawn.tread(edit self, footstep: Footstep) { @footsteps.push(footstep) }

fn Lawn.shake_soil(edit self, seconds: F32) {
  for edit step in @footsteps {
    step.age += seconds
    if not step.is_shaking() { continue }
    for _, edit worm in @worms {
      if (worm.burrow() - step.at).length() <= step.tremor_radius() {
        behavior.startle(edit worm, edit @dice)
      }
    }
  }

  @footsteps.retain(step => step.age < seconds_to_fade)
}
