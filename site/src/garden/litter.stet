// All the leaves on the lawn, and the ledger that accounts for them.
import shading { Vec2, smoothstep }
import ../rules/ledger {
  Account, BurrowId, LeafId, Ledger, are_others_alike, carries_on, keeps_burrows, most_leaves,
}
import ../rules/memory { Touch }
import ./cells { Cells }
import ./leaf { Leaf }
import ./outline
import ./plot
import ./tuft { Tuft }

// A worm notices a leaf whose edge is this near to its head.
const sensing_range: F32 = 22

// One of the points around one leaf.
pub data Edge { leaf: LeafId, point: u8 }

// A leaf that the gardener holds, and the way from its middle to the part that's held.
pub data Grasp { leaf: LeafId, part: Vec2 }

pub type Litter {
  pub readonly ledger: Ledger = Ledger(),
  pub readonly leaves: List<Leaf> = [],   // By id.
  pub readonly loose: List<LeafId> = [],  // Later ones lie on top of earlier ones.
  pub readonly tufts: List<Tuft> = [],    // From the top of the lawn down.
  pub readonly grasp: Grasp? = none,
  free_ids: List<LeafId> = [],
  cells: Cells = Cells(),
  seconds_to_sorting: F32 = 0,
} where leaves.size <= most_leaves
  // Each leaf that the ledger knows can be seen just once: loose until it enters a burrow, and then
  // as one tuft. Nothing else can be seen.
  claim every id, account in @ledger.leaves {
    @loose.count(other => other == id) == one_if(not account.is_empty() and account.burrow is none)
  }
  claim every id, account in @ledger.leaves {
    tufts_of(@tufts, id) == one_if(not account.is_empty() and account.burrow is not none)
  }
  // A tuft stands in the burrow that its leaf entered, and a loose leaf is all on the surface.
  claim every tuft in @tufts { @ledger.leaves[tuft.leaf].burrow == tuft.burrow }
  claim every id in @loose {
    id < @leaves.size and @ledger.leaves[id].above == @leaves[id].mass
  }
  // An id is free exactly when it has been used, and nothing is left of its leaf.
  claim every id, account in @ledger.leaves {
    @free_ids.count(other => other == id) == one_if(account.is_empty() and id < @leaves.size)
  }
  // Ids come into use in order.
  claim every id, account in @ledger.leaves { (account == Account {}) == (id >= @leaves.size) }
  // No method swaps the ledger for another, and only `add` brings new matter or a new leaf.
  claim every method {
    carries_on(old @ledger, @ledger) and keeps_burrows(old @ledger, @ledger)
  }
  claim every method except [add] { @ledger.fallen == old @ledger.fallen }
  claim every method except [add] { keeps_shapes(old self, self) }
  claim every method except [dig] { @ledger.castings.size == old @ledger.castings.size }
  // A leaf only goes by being eaten.
  claim every method except [step, eat_tufts] { keeps_leaves(old self, self) }
  // Only time, the rake and the gardener's hand move a leaf.
  claim every method except [step, eat_tufts, rake, drag_leaf] { keeps_places(old self, self) }
  // The leaf that the gardener holds is loose, so no worm has taken it in.
  claim if @grasp is some(grasp) {
    @has(grasp.leaf) and @ledger.leaves[grasp.leaf].burrow is none
  }
  // Only the gardener takes hold of a leaf, moves it while it's held, or lets it go.
  claim every method except [take_leaf, let_go, drag_leaf, rake] { keeps_held_leaf(old self, self) }

// The gardener holds the same leaf, if any, and it lies just as it did.
pub spec fn keeps_held_leaf(before: Litter, after: Litter) -> Bool {
  identical(after.grasp, before.grasp)
    and (if before.grasp is some(grasp) {
      after.leaves[grasp.leaf].lies_like(before.leaves[grasp.leaf])
    })
}

// Nothing has changed but what the gardener holds, so no leaf bears any mark of having been held.
pub spec fn changes_only_grasp(before: Litter, after: Litter) -> Bool {
  identical(after, Litter { ..before, grasp: after.grasp })
}

// Every leaf but the held one is as it was, and so is the ledger.
pub spec fn moves_only_held_leaf(before: Litter, after: Litter) -> Bool {
  identical(after.grasp, before.grasp)
    and identical(after.ledger, before.ledger)
    and (every id, leaf in before.leaves {
      before.is_held(id) or identical(after.leaves[id], leaf)
    })
}

// Every id stands for the leaf that it stood for before, even if that has been eaten.
pub spec fn keeps_shapes(before: Litter, after: Litter) -> Bool {
  after.leaves.size == before.leaves.size
    and (every id, leaf in before.leaves { after.leaves[id].is_shaped_like(leaf) })
}

// Every leaf that was there is still there, though it may have moved.
pub spec fn keeps_leaves(before: Litter, after: Litter) -> Bool {
  every id in 0..most_leaves {
    if before.has(id) {
      after.has(id) and after.leaves[id].is_shaped_like(before.leaves[id])
    }
  }
}

// Every leaf that was there lies just as it did.
pub spec fn keeps_places(before: Litter, after: Litter) -> Bool {
  every id in 0..most_leaves {
    if before.has(id) {
      after.has(id) and after.leaves[id].lies_like(before.leaves[id])
    }
  }
}

// Leaves may have fallen, but nothing has moved, entered a burrow or been eaten.
pub spec fn only_gains_leaves(before: Litter, after: Litter) -> Bool {
  carries_on(before.ledger, after.ledger)
    and after.ledger.castings == before.ledger.castings
    and keeps_leaves(before, after)
    and keeps_places(before, after)
    and (every id, account in after.ledger.leaves {
      account.burrow is none or account == before.ledger.leaves[id]
    })
}

pub spec fn Litter.has(self, id: LeafId) -> Bool {
  id < @leaves.size and not @ledger.leaves[id].is_empty()
}

// Whether a leaf is a tuft at this place, and went in by this point.
pub spec fn Litter.stands_by(self, edge: Edge, at: Vec2) -> Bool {
  any tuft in @tufts {
    tuft.leaf == edge.leaf and tuft.grip == edge.point and identical(tuft.at, at)
  }
}

spec fn tufts_of(tufts: [Tuft], id: Int) -> Int { tufts.count(tuft => tuft.leaf == id) }

proof fn tufts_split(tufts: [Tuft], at: Int, id: Int) {
  require 0 <= at <= tufts.size
  claim tufts_of(tufts, id) == tufts_of(tufts[..at], id) + tufts_of(tufts[at..], id)
}

spec fn one_if(condition: Bool) -> Int {
  if condition { 1 } else { 0 }
}

pub fn Litter.new() -> Litter { Litter {} }

pub fn Litter.is_full(self) -> Bool {
  claim result == (every account in @ledger.leaves { not account.is_empty() })

  prove if @free_ids.size > 0 { @ledger.leaves[@free_ids[0]].is_empty() }
  @leaves.size == most_leaves and @free_ids.is_empty()
}

pub fn Litter.dig(edit self) -> BurrowId { @ledger.dig() }

// Does nothing if the lawn is full.
pub fn Litter.add(edit self, leaf: Leaf) {
  claim @ledger.fallen == old @ledger.fallen + (if old @is_full() { 0 } else { leaf.mass })
  claim if old @is_full() { identical(self, old self) }
  claim if not old @is_full() {
    @loose.last() is some(added) and identical(@leaves[added], leaf)
  }

  id = @free_ids.pop() else (LeafId.of(@leaves.size) else return)
  if not @ledger.add(id, leaf.mass) { panic("a new leaf was given an id that's in use") }
  if id == @leaves.size { @leaves.push(leaf) } else { @leaves[id] = leaf }
  @loose.push(id)
}

pub fn Litter.step(edit self, seconds: F32) {
  for id in @loose {
    is_held = @is_held(id)
    edit leaf = @leaves[id]
    if is_held {
      leaf.stay()
    } else if leaf.is_airborne() {
      leaf.flutter(seconds)
    } else {
      leaf.slide(seconds)
    }
  }

  @eat_tufts(seconds)
  @seconds_to_sorting -= seconds
  if @seconds_to_sorting <= 0 { @sort_into_cells() }
}

fn Litter.eat_tufts(edit self, seconds: F32) {
  spec before = self
  for done, edit tuft in @tufts {
    // Only the accounts of the tufts that are done have changed, and none has changed its burrow.
    invariant carries_on(before.ledger, @ledger) and @ledger.fallen == before.ledger.fallen
    invariant @tufts.size == before.tufts.size
    invariant every i, was in before.tufts {
      @tufts[i].leaf == was.leaf and @tufts[i].burrow == was.burrow
    }

    invariant every id in 0..most_leaves { tufts_of(@tufts, id) == tufts_of(before.tufts, id) }
    invariant every id, account in @ledger.leaves {
      account.burrow == before.ledger.leaves[id].burrow
    }

    invariant every id, account in @ledger.leaves {
      tufts_of(before.tufts[..done], id) > 0 or account == before.ledger.leaves[id]
    }

    invariant every id, account in @ledger.leaves {
      @free_ids.count(other => other == id) == one_if(account.is_empty() and id < @leaves.size)
    }

    // This is the leaf's only tuft, so its id hasn't been freed already.
    prove tufts_of(before.tufts, tuft.leaf) > 0
    prove not before.ledger.leaves[tuft.leaf].is_empty()
    prove tufts_of(before.tufts[..done], tuft.leaf) == 0 by {
      tufts_split(before.tufts, done, tuft.leaf)
    }

    tuft.step(edit @ledger, @leaves[tuft.leaf].mass, seconds)
    if @ledger.leaves[tuft.leaf].is_empty() { @free_ids.push(tuft.leaf) }
  }

  @tufts.retain(tuft => not @ledger.leaves[tuft.leaf].is_empty())
}

// Leaves move slowly, so this needn't be done at every step.
fn Litter.sort_into_cells(edit self) {
  @seconds_to_sorting = 0.5
  @cells.clear()
  for id in @loose { @cells.add(id, @leaves[id].at) }
}

// The nearest point of any leaf that a worm could sense from here.
pub fn Litter.edge_near(self, at: Vec2) -> Edge? {
  claim if result is some(edge) { @has(edge.leaf) }

  var nearest: Edge? = none, least_gap = sensing_range
  for id in @cells.near(at) {
    leaf = @leaves[id]
    if (leaf.at - at).length() > leaf.radius + sensing_range or not @is_lying(id) { continue }
    for point in 0..u8(outline.of(leaf.species).size) {
      gap = (leaf.place_of(point) - at).length()
      if gap < least_gap { (nearest, least_gap) = (Edge { leaf: id, point }, gap) }
    }
  }

  nearest
}

pub fn Litter.place_of(self, edge: Edge) -> Vec2 { @leaves[edge.leaf].place_of(edge.point) }

pub fn Litter.touch(self, edge: Edge) -> Touch { @leaves[edge.leaf].touch(edge.point) }

// The next point around the same leaf.
pub fn Litter.beside(self, edge: Edge, is_clockwise: Bool) -> Edge {
  count = outline.of(@leaves[edge.leaf].species).size
  Edge {
    ..edge,
    point: u8((Int(edge.point) + (if is_clockwise { 1 } else { -1 })).floor_mod(count)),
  }
}

// Whether a leaf is there for the taking: it has landed, and hasn't entered a burrow.
pub fn Litter.is_lying(self, id: LeafId) -> Bool {
  claim if result { @has(id) and @ledger.leaves[id].burrow is none }

  not @leaves[id].is_airborne() and @ledger.leaves[id].burrow is none
}

// Adds a worm's force to those that will move its leaf at the next step.
pub fn Litter.tug(edit self, edge: Edge, force: Vec2) {
  @leaves[edge.leaf].tug_by(edge.point, force)
}

// Starts a lying leaf down the burrow that's at `at`.
pub fn Litter.plant(edit self, edge: Edge, burrow: BurrowId, at: Vec2) {
  proved require not @is_held(edge.leaf)
  claim if not old @is_lying(edge.leaf) { identical(self, old self) }
  claim if old @is_lying(edge.leaf) { @ledger.leaves[edge.leaf].burrow == burrow }
  claim if old @is_lying(edge.leaf) { @stands_by(edge, at) }
  claim are_others_alike(old @ledger, @ledger, edge.leaf)

  if not @is_lying(edge.leaf) or not @ledger.draw_in(edge.leaf, burrow, 1) { return }
  @loose.retain(id => id != edge.leaf)
  position = @tufts.partition_point(tuft => tuft.at.y <= at.y)
  @tufts.insert(position, Tuft { leaf: edge.leaf, grip: edge.point, burrow, at })
}

// Sweeps the loose leaves near a place along. They slip by different amounts, which leaves a trail.
pub fn Litter.rake(edit self, at: Vec2, stroke: Vec2) {
  for id in @loose {
    edit leaf = @leaves[id]
    hold = smoothstep(130, 70, (leaf.at - at).length())
    if hold == 0 { continue }
    leaf.at = plot.keep_inside(leaf.at + stroke * (hold * (0.85 + leaf.quirk * 0.6)))
    leaf.angle += (leaf.quirk - 0.5) * hold * 0.1
  }
}

// Whether the gardener has hold of a leaf.
pub fn Litter.is_held(self, id: LeafId) -> Bool { @grasp is some(grasp) and grasp.leaf == id }

// Takes hold of the topmost loose leaf at a place, or of nothing, in place of any that was held.
pub fn Litter.take_leaf(edit self, at: Vec2) {
  claim changes_only_grasp(old self, self)
  claim (@grasp is none) == (every id in @loose { @leaves[id].part_seen_at(at) is none })
  claim if @grasp is some(grasp) {
    identical(@leaves[grasp.leaf].part_seen_at(at), some(grasp.part))
  }

  var topmost: Grasp? = none, is_in_air = false
  for id in @loose {
    leaf = @leaves[id]

    // A leaf in the air is over all that have landed, even later ones.
    if is_in_air and not leaf.is_airborne() { continue }
    part = leaf.part_seen_at(at) else continue
    (topmost, is_in_air) = (Grasp { leaf: id, part }, leaf.is_airborne())
  }

  @grasp = topmost
}

// Slides the held leaf over the ground and the other leaves, to bring the held part to a place.
pub fn Litter.drag_leaf(edit self, to: Vec2) {
  claim moves_only_held_leaf(old self, self)
  claim if @grasp is some(grasp) { @loose.last() == grasp.leaf } else { identical(self, old self) }

  grasp = @grasp else return
  edit leaf = @leaves[grasp.leaf]
  (leaf.at, leaf.height) = (plot.keep_inside(to - grasp.part), 0)
  @loose.retain(id => id != grasp.leaf)
  @loose.push(grasp.leaf)
}

pub fn Litter.let_go(edit self) {
  claim @grasp is none and changes_only_grasp(old self, self)

  @grasp = none
}
