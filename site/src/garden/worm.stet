// A worm's body, and how it moves. behavior.stet decides what it does.
import shading { Vec2, mix, sin }
import ../rules/body { Body, Length, Spot, units_per_millimeter }
import ../rules/ledger { BurrowId, LeafId, Ledger, first_burrows }
import ../rules/memory { Memory, Touch, Width }
import ./dice { Dice }
import ./litter { Edge, Litter }
import ./outline
import ./plot
import ./units { place_of, spot_at }

const longest = 200 * units_per_millimeter
pub const hatchling_length = 100 * units_per_millimeter
const castings_per_millimeter = 50
const seconds_unfed_to_leave = 300.0

pub type WormLength = Length where it <= longest

// A worm's progress along a leaf's edge.
pub data Survey { memory: Memory, next: Edge, is_clockwise: Bool, has_turned: Bool = false }

// The point that a worm has chosen, and what it felt before it chose.
pub data Hold { memory: Memory, edge: Edge }

pub type Activity =
  | resting
  | searching(goal: Vec2)
  | approaching(Edge)
  | feeling(Survey)
  | gripping(Hold)
  | tugging(Hold)
  | feeding
  | retreating
  | snapping_back

// The point of a leaf that a worm is making for, or has hold of.
pub spec fn Activity.edge(self) -> Edge? {
  match self {
    :approaching(edge) => edge
    :feeling(survey) => survey.next
    :gripping(hold) | :tugging(hold) => hold.edge
    :resting | :searching(_) | :feeding | :retreating | :snapping_back => none
  }
}

// What it remembers of that leaf.
pub spec fn Activity.felt(self) -> [Touch] {
  match self {
    :feeling(survey) => survey.memory.felt
    :gripping(hold) | :tugging(hold) => hold.memory.felt
    :resting | :searching(_) | :approaching(_) | :feeding | :retreating | :snapping_back => []
  }
}

pub data Worm {
  id: BurrowId,
  body: Body,
  first_length: WormLength,
  girth: F32,  // Its width in millimeters, when it isn't stretched.
  hole: Width,
  phase: F32,          // How far its muscles are through their cycle, as an angle.
  slackness: F32 = 1,  // From 0 when it's taut to 1 when it lies in loose curves.
  activity: Activity = :resting,
  // How long it will go on resting, searching, choosing a handhold, tugging or feeding, in seconds.
  // It's set as those begin, and a footstep can add to it at home. It runs down three times as fast
  // against a neighbor, and on the gardener's leaf it stands still and is then refilled. See
  // `update_patience` in behavior.stet.
  patience: F32,
  seconds_hanging_on: F64 = 0.0,  // To the gardener's leaf, without a break.
  leaves_taken: Size = 0,
  last_leaf: LeafId? = none,
  seconds_unfed: F64 = 0.0,  // Since it hatched, or last took a leaf home.
}

// A Body keeps its tail and never shrinks, but a worm could be handed another Body. This says that
// it hasn't been.
pub spec fn is_same_worm(before: Worm, after: Worm) -> Bool {
  after.id == before.id
    and after.body.tail == before.body.tail
    and after.first_length == before.first_length
    and after.body.length >= before.body.length
    and after.hole >= before.hole
}

pub spec fn is_same_size(before: Worm, after: Worm) -> Bool {
  after.body.length == before.body.length and after.hole == before.hole
}

// It has grown 1 mm for every 50 mg, up to 200 mm. Its hole is 8 mm when it's 125 mm long, and
// widens by 4.5 mm for every 75.
pub spec fn Worm.is_sized_for(self, castings: Int) -> Bool {
  @body.length == min(@first_length + castings * 100 / 50, 20_000)
    and @hole == 80 + ((@body.length - 12_500) * 45).floor_div(7500)
}

// All that a worm remembers is true of the leaf that it's at. If it has chosen a point, then it has
// felt that one and none that's narrower, and the point is an end that fits its hole.
pub spec fn Worm.knows_its_leaf(self, litter: Litter) -> Bool {
  edge = @activity.edge() else return true
  if edge.leaf >= litter.leaves.size { return false }
  (leaf, felt) = (litter.leaves[edge.leaf], @activity.felt())
  is_true = every touch in felt {
    touch.point < outline.of(leaf.species).size and touch == leaf.touch(touch.point)
  }

  if @activity is not :gripping(_) | :tugging(_) { return is_true }
  is_true and any grip in felt {
    grip.point == edge.point
      and leaf.is_end(grip.point)
      and grip.width <= @hole
      and (every touch in felt { grip.width <= touch.width })
  }
}

// Its leaf hasn't been eaten, so the id can't pass to another leaf without the worm noticing.
pub spec fn Worm.has_its_leaf(self, litter: Litter) -> Bool {
  if @activity.edge() is some(edge) { litter.has(edge.leaf) }
}

// If it's tugging, then its mouth is on its handhold, which is therefore within its reach.
pub spec fn Worm.is_at_its_handhold(self, litter: Litter) -> Bool {
  if @activity is :tugging(hold) { @is_touching(litter.place_of(hold.edge)) }
}

pub fn Worm.new(id: BurrowId, edit dice: Dice) -> Worm {
  maturity = dice.between(0, 1)
  burrow = plot.center_of(id) + dice.within(plot.cell_size * 0.4)
  length = (mix(125, 200, maturity) * units_per_millimeter).to_int_clamped(0, longest)
  worm_of(id, spot_at(burrow), length, edit dice)
}

// It comes out at once.
pub fn hatchling(id: BurrowId, burrow: Spot, edit dice: Dice) -> Worm {
  Worm { ..worm_of(id, burrow, hatchling_length, edit dice), patience: 0 }
}

fn worm_of(id: BurrowId, burrow: Spot, length: WormLength, edit dice: Dice) -> Worm {
  Worm {
    id,
    body: Body(burrow, length),
    first_length: length,
    girth: girth_at(length),
    hole: hole_at(length),
    phase: dice.between(0, 300),
    patience: dice.between(-3, 9),
  }
}

fn girth_at(length: WormLength) -> F32 {
  mix(6.5, 10, (F32(length) / units_per_millimeter - 125) / 75)
}

fn hole_at(length: WormLength) -> Width { u16(5 + length * 6 / 1000) }

// `castings` is all that it has ever made, in milligrams.
pub fn Worm.grow(edit self, castings: Size) {
  length = min(@first_length + castings * (units_per_millimeter / castings_per_millimeter), longest)
  if length <= @body.length { return }
  @body.grow_to(length)
  (@girth, @hole) = (girth_at(length), hole_at(length))
}

pub fn Worm.burrow(self) -> Vec2 { place_of(@body.tail) }

pub fn Worm.head(self) -> Vec2 { place_of(@body.head) }

pub fn Worm.length(self) -> F32 { F32(@body.length) / units_per_millimeter }

pub fn Worm.was_hatched(self) -> Bool { @id >= first_burrows }

pub fn Worm.is_out(self) -> Bool { @body.head != @body.tail }

pub fn Worm.is_tugging_with_gardener(self, litter: Litter) -> Bool {
  @activity is :tugging(hold) and litter.is_held(hold.edge.leaf)
}

// Whether it's time for it to leave for the deep.
pub fn Worm.is_leaving(self, ledger: Ledger) -> Bool {
  claim result
    == (@id >= 2160
      and @seconds_unfed >= 5.0 * 60.0
      and @body.head == @body.tail
      and (every leaf in ledger.leaves { leaf.burrow != @id or leaf.above + leaf.below == 0 }))

  @was_hatched()
    and @seconds_unfed >= seconds_unfed_to_leave
    and not @is_out()
    and not ledger.has_leaf_in(@id, @last_leaf)
}

pub fn Worm.can_reach(self, place: Vec2) -> Bool { @body.can_reach(spot_at(place)) }

pub spec fn Worm.is_touching(self, place: Vec2) -> Bool { @body.head == spot_at(place) }

// Returns false, and stays as it is, if the place is out of reach.
pub fn Worm.stretch_to(edit self, place: Vec2) -> Bool { @body.stretch_to(spot_at(place)) }

// Moves the head in pulses, by about `distance` a call. Returns whether it has arrived.
pub fn Worm.creep_toward(edit self, goal: Vec2, distance: F32) -> Bool {
  claim result == @is_touching(goal)

  gap = (goal - @head()).length()
  stride = distance * (1 + 0.6 * sin(@phase * 2))
  _ = @stretch_to(if gap <= stride { goal } else { @head().mix(goal, stride / gap) })

  // A stride that falls just short may still be rounded onto the goal.
  @body.head == spot_at(goal)
}

// Small worms wriggle faster than large ones, and any worm straightens as it takes the strain.
pub fn Worm.flex(edit self, seconds: F32) {
  is_startled = @activity is :snapping_back
  @phase += seconds * (if is_startled { 200 } else { 25 }) / @girth
  @slackness = mix(@slackness, if @activity is :tugging(_) { 0.15 } else { 1 }, min(seconds * 5, 1))
}
