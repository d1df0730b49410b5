// The whole garden, which moves on in short steps.
import shading { Vec2 }
import ../rules/body { Spot }
import ../rules/ledger { BurrowId, first_burrows, carries_on }
import ./autumn { Shower }
import ./behavior
import ./cocoon { Cocoon, are_30_mm_apart, are_apart, seconds_to_hatch }
import ./dice { Dice }
import ./footstep { Footstep, seconds_to_fade }
import ./leaf { seconds_to_appear }
import ./litter {
  Litter, changes_only_grasp, keeps_held_leaf, moves_only_held_leaf, only_gains_leaves,
}
import ./plot
import ./soil { Soil }
import ./worm { Worm, hatchling, is_same_size, is_same_worm }

const leaves_per_cocoon = 3
const most_worms_and_cocoons = 4000

pub type Lawn {
  pub readonly litter: Litter = Litter(),
  pub readonly worms: Map<BurrowId, Worm> = Map(),
  pub readonly cocoons: List<Cocoon> = [],  // The oldest is first.
  pub readonly hatched: Size = 0,
  pub readonly left: Size = 0,
  pub readonly soil: Soil,
  pub readonly footsteps: List<Footstep> = [],
  showers: List<Shower> = [],
  dice: Dice,
}
  // No two worms share a burrow in the ledger.
  claim every id, worm in @worms { worm.id == id and id < @litter.ledger.castings.size }
  // The first worms stay, and each of the others began 100 mm long, in a burrow of its own.
  claim @worms.size == 2160 + @hatched - @left and @litter.ledger.castings.size == 2160 + @hatched
  claim every id in 0..2160 { @worms.has(id) }
  claim every id, worm in @worms { id < 2160 or worm.first_length == 10_000 }
  // A burrow never closes while any of a leaf is in it.
  claim every account in @litter.ledger.leaves {
    if account.burrow is some(id) { account.is_empty() or @worms.has(id) }
  }
  // A worm's size comes from its own castings, and from nothing else.
  claim every _, worm in @worms { worm.is_sized_for(@litter.ledger.castings[worm.id]) }
  // A worm that has chosen a point has chosen the narrowest that it felt on that same leaf.
  claim every _, worm in @worms { worm.knows_its_leaf(@litter) and worm.has_its_leaf(@litter) }
  // Whatever has moved the leaves, no worm is left holding one that its mouth isn't on.
  claim every _, worm in @worms { worm.is_at_its_handhold(@litter) }
  // There's room for every cocoon: it's on the lawn, and clear of every burrow and other cocoon.
  claim @worms.size + @cocoons.size <= 4000
  claim every laid in @cocoons { 0 <= laid.at.x <= 540_000 and 0 <= laid.at.y <= 324_000 }
  claim every laid in @cocoons {
    every _, worm in @worms { are_30_mm_apart(laid.at, worm.body.tail) }
  }
  claim every i, laid in @cocoons {
    every j, other in @cocoons { i == j or are_30_mm_apart(laid.at, other.at) }
  }
  claim every method { is_same_lawn(old self, self) }
  // No worm or footstep moves the leaf that the gardener holds, or takes it away.
  claim every method except [take_leaf, let_go, drag_leaf, rake] {
    keeps_held_leaf(old @litter, @litter)
  }
  // A worm only goes by leaving for the deep.
  claim every method except [step, close_burrows] { @left == old @left }
  // Only time brings or takes a worm or a cocoon, so rakes and boots leave them alone.
  claim every pub method except [step] {
    identical(@cocoons, old @cocoons)
      and @hatched == old @hatched
      and @worms.size == old @worms.size
  }

// Each worm either has a burrow that's been dug since, or was there before and hasn't been moved or
// shrunk. The ledger hasn't been started afresh.
pub spec fn is_same_lawn(before: Lawn, after: Lawn) -> Bool {
  carries_on(before.litter.ledger, after.litter.ledger)
    and (every id, worm in after.worms {
      id >= before.litter.ledger.castings.size
        or (before.worms.get(id) is some(was) and is_same_worm(was, worm))
    })
}

pub fn Lawn.new(seed: u32) -> Lawn {
  var dice = Dice(seed), worms = Map<BurrowId, Worm>(), litter = Litter()
  for id in 0..first_burrows { worms[id] = Worm(id, edit dice) }
  var soil = Soil()
  for _, worm in worms { soil.start_heap(worm) }
  autumn.lay_carpet(edit litter, edit dice)
  Lawn { litter, worms, soil, dice }
}

pub data Census { worms: Int = 0, cocoons: Int = 0, hatched: Int = 0, left: Int = 0 }

pub fn Lawn.census(self) -> Census {
  claim result.worms == @worms.size and result.cocoons == @cocoons.size
  claim result.hatched == @litter.ledger.castings.size - 2160
  claim result.worms == 2160 + result.hatched - result.left
  claim result.worms >= 2160 and result.worms + result.cocoons <= 4000

  proof pigeonhole(range_list(0, 2160), id => id, @worms.keys())
  Census { worms: @worms.size, cocoons: @cocoons.size, hatched: @hatched, left: @left }
}

pub fn Lawn.step(edit self, seconds: F32) {
  claim every _, worm in @worms { not worm.is_leaving(@litter.ledger) }

  @shake_soil(seconds)
  @drop_leaves(seconds)
  laying = @move_worms(seconds)
  @hatch_cocoons(seconds)
  for id in laying {
    invariant is_same_lawn(old self, self)

    @lay_cocoon(id)
  }

  @close_burrows()
  @soil.step(seconds, @litter.ledger, @worms)
}

fn Lawn.drop_leaves(edit self, seconds: F32) {
  autumn.step(edit @litter, seconds, edit @dice)
  for edit shower in @showers {
    invariant only_gains_leaves(old @litter, @litter)

    shower.step(edit @litter, seconds, edit @dice)
  }

  @showers.retain(shower => not shower.is_over())
}

spec fn has_earned_cocoon(before: Worm, after: Worm) -> Bool {
  after.leaves_taken > before.leaves_taken and after.leaves_taken % 3 == 0
}

// Returns the worms that have just taken home a leaf that earns a cocoon.
fn Lawn.move_worms(edit self, seconds: F32) -> List<BurrowId> {
  claim every id, worm in @worms { result.has(id) == has_earned_cocoon((old @worms)[id], worm) }

  // The leaves move first, so that each step ends with the worms' mouths on their handholds.
  @litter.step(seconds)
  spec moved = @litter
  var laying = List<BurrowId>()
  for _, edit worm in @worms {
    invariant carries_on(old @litter.ledger, @litter.ledger)
      and @litter.ledger.castings == moved.ledger.castings
    invariant every id, other in @worms {
      (old @worms).get(id) is some(was)
        and is_same_worm(was, other)
        and (not _rest.has(id) or is_same_size(was, other))
    }

    invariant every account in @litter.ledger.leaves {
      if account.burrow is some(id) { account.is_empty() or @worms.has(id) }
    }

    invariant every _, other in @worms { other.knows_its_leaf(@litter) }
    invariant every id, other in @worms { _rest.has(id) or other.has_its_leaf(@litter) }
    invariant every id, other in @worms { _rest.has(id) or other.is_at_its_handhold(@litter) }
    invariant every id, other in @worms {
      _rest.has(id) or other.is_sized_for(moved.ledger.castings[id])
    }

    invariant every id, other in @worms {
      not _rest.has(id) or other.leaves_taken == (old @worms)[id].leaves_taken
    }

    invariant every id, other in @worms {
      laying.has(id) == has_earned_cocoon((old @worms)[id], other)
    }

    prove worm.knows_its_leaf(@litter)
    worm.grow(@litter.ledger.castings[worm.id])
    had_taken = worm.leaves_taken
    behavior.step(edit worm, edit @litter, seconds, edit @dice)
    if worm.leaves_taken > had_taken and worm.leaves_taken % leaves_per_cocoon == 0 {
      laying.push(worm.id)
    }
  }

  laying
}

fn Lawn.hatch_cocoons(edit self, seconds: F32) {
  for edit laid in @cocoons { laid.age += F64(seconds) }
  while @cocoons.first() is some(oldest) and oldest.age >= seconds_to_hatch {
    invariant is_same_lawn(old self, self)

    @hatch_oldest()
  }
}

fn Lawn.close_burrows(edit self) {
  claim every id, worm in old @worms { @worms.has(id) == not worm.is_leaving(@litter.ledger) }
  claim identical(@litter, old @litter) and identical(@cocoons, old @cocoons)

  leaving = @worms.count((_, worm) => worm.is_leaving(@litter.ledger))
  if leaving == 0 { return }
  @worms.retain((_, worm) => not worm.is_leaving(@litter.ledger))
  @left += leaving
}

fn Lawn.hatch_oldest(edit self) {
  require @cocoons.size > 0
  claim @hatched == old @hatched + 1 and identical(@cocoons[..], (old @cocoons)[1..])
  claim @worms.get(2160 + old @hatched) is some(young)
    and young.body.tail == (old @cocoons)[0].at
    and young.body.length == 10_000
    and young.leaves_taken == 0

  id = @litter.dig()
  @worms[id] = hatchling(id, @cocoons.remove(0).at, edit @dice)
  @soil.start_heap(@worms[id])
  @hatched += 1
}

// The cocoon is forgone if there's no room for it.
fn Lawn.lay_cocoon(edit self, id: BurrowId) {
  claim identical(@litter, old @litter) and identical(@worms, old @worms)
  claim identical(@cocoons, old @cocoons)
    or (@cocoons.last() is some(laid)
      and identical(@cocoons, old @cocoons + [laid])
      and @worms[id].body.can_reach(laid.at))

  if @worms.size + @cocoons.size >= most_worms_and_cocoons { return }
  worm = @worms[id]
  sites = cocoon.sites_around(worm, @litter, edit @dice)
  at = sites.first_where(site => worm.body.can_reach(site) and @has_room_at(site)) else return
  @cocoons.push(Cocoon { at })
}

fn Lawn.has_room_at(self, site: Spot) -> Bool {
  plot.has(site)
    and @cocoons.all(other => are_apart(site, other.at))
    and @worms.all((_, worm) => are_apart(site, worm.body.tail))
}

// A leaf from the gardener's hand is in the light from the start.
pub fn Lawn.scatter(edit self, at: Vec2) {
  autumn.drop_leaf(edit @litter, at, 110, edit @dice, age: seconds_to_appear)
}

pub fn Lawn.shake_tree(edit self, at: Vec2, radius: F32) { @showers.push(Shower(at, radius)) }

// This isn't a method, since the Lawn's claims don't hold until the worms have caught up.
fn follow_leaves(edit worms: Map<BurrowId, Worm>, litter: Litter) {
  proved require every _, worm in worms {
    worm.knows_its_leaf(litter) and worm.has_its_leaf(litter)
  }

  claim every _, worm in worms { worm.knows_its_leaf(litter) and worm.has_its_leaf(litter) }
  claim every _, worm in worms { worm.is_at_its_handhold(litter) }

  for _, edit worm in worms {
    invariant every id, other in worms { _rest.has(id) or other.is_at_its_handhold(litter) }

    behavior.follow_leaf(edit worm, litter)
  }
}

pub fn Lawn.rake(edit self, at: Vec2, stroke: Vec2) {
  @litter.rake(at, stroke)
  follow_leaves(edit @worms, @litter)
}

pub fn Lawn.take_leaf(edit self, at: Vec2) {
  claim changes_only_grasp(old @litter, @litter) and identical(@worms, old @worms)

  @litter.take_leaf(at)
}

pub fn Lawn.drag_leaf(edit self, to: Vec2) {
  claim moves_only_held_leaf(old @litter, @litter)

  @litter.drag_leaf(to)
  follow_leaves(edit @worms, @litter)
}

pub fn Lawn.let_go(edit self) {
  claim @litter.grasp is none
  claim changes_only_grasp(old @litter, @litter) and identical(@worms, old @worms)

  @litter.let_go()
}

pub fn Lawn.tread(edit self, footstep: Footstep) { @footsteps.push(footstep) }

fn Lawn.shake_soil(edit self, seconds: F32) {
  for edit step in @footsteps {
    step.age += seconds
    if not step.is_shaking() { continue }
    for _, edit worm in @worms {
      if (worm.burrow() - step.at).length() <= step.tremor_radius() {
        behavior.startle(edit worm, edit @dice)
      }
    }
  }

  @footsteps.retain(step => step.age < seconds_to_fade)
}
