// What a worm does with its night. Each activity has a function, which takes one step of it and
// returns what the worm does next. Speeds are in millimeters a second.
import math { tau }
import shading { Vec2, direction, random, sin, smoothstep }
import ../rules/ledger { carries_on }
import ../rules/memory { Memory }
import ./dice { Dice }
import ./litter { Edge, Litter, keeps_held_leaf, keeps_leaves, keeps_places, keeps_shapes }
import ./worm { Activity, Hold, Survey, Worm, is_same_size, is_same_worm }

const searching_speed: F32 = 38
const feeling_speed: F32 = 21
const retreating_speed: F32 = 70
const snapping_speed: F32 = 650

// A worm makes this many touches before it chooses, unless it runs out of reach or has a rival.
const thoroughness = 8

// A worm that has just gripped a leaf has a patience in this range, in seconds.
const shortest_haul: F32 = 24
const longest_haul: F32 = 48

// Each second of a tug of war with a neighbor costs this many seconds of patience extra.
const rivalry_cost: F32 = 2

// A worm that has hung on to the gardener's leaf for this long has patience for the longest haul.
const seconds_to_recover = 1.0

// Each worm gets up to this many seconds more, or two rivals would tire together and neither win.
const recovery_spread: F32 = 24

// The rules that are about this step alone are spelled out at the end of the file.
pub fn step(edit worm: Worm, edit litter: Litter, seconds: F32, edit dice: Dice) {
  proved require worm.knows_its_leaf(litter)
  claim worm.knows_its_leaf(litter) and worm.has_its_leaf(litter)
  claim is_same_worm(old worm, worm) and is_same_size(old worm, worm)
  claim carries_on(old litter.ledger, litter.ledger)
  claim litter.ledger.castings == old litter.ledger.castings
  claim keeps_shapes(old litter, litter) and keeps_leaves(old litter, litter)
  claim remembers_all(old worm, worm, old litter)
  claim worm.is_at_its_handhold(litter) and keeps_places(old litter, litter)
  claim keeps_held_leaf(old litter, litter)
  claim hangs_on_to_held_leaf(old worm, worm, old litter, seconds)
  claim counts_only_unbroken_holds(old worm, worm, old litter)
  claim keeps_hold_while_patient(old worm, worm, old litter, seconds)
  claim takes_in_only_its_leaf(old worm, old litter, litter)
  claim takes_leaf_in_by_handhold(old worm, old litter, litter)
  claim counts_leaves_taken(old worm, worm, old litter, litter)

  has_tired = update_patience(edit worm, litter, seconds)
  worm.seconds_unfed += F64(seconds)
  worm.flex(seconds)
  worm.activity = match replace(edit worm.activity, :resting) {
    :resting => rest(edit worm, edit dice)
    :searching(goal) => search(edit worm, goal, litter, seconds, edit dice)
    :approaching(edge) => approach(edit worm, edge, litter, seconds, edit dice)
    :feeling(survey) => feel(edit worm, survey, litter, seconds)
    :gripping(hold) => grip(edit worm, hold, litter, seconds, edit dice)
    :tugging(_) if has_tired => :snapping_back
    :tugging(hold) => tug(edit worm, hold, edit litter, edit dice)
    :feeding => feed(edit worm)
    :retreating => retreat(edit worm, retreating_speed * seconds, edit dice) else :retreating
    :snapping_back => retreat(edit worm, snapping_speed * seconds, edit dice) else :snapping_back
  }
}

// This is all that time does to a worm's patience. Returns whether the worm has tired.
fn update_patience(edit worm: Worm, litter: Litter, seconds: F32) -> Bool {
  claim if worm.seconds_hanging_on >= 1.0 { worm.patience >= 48 }

  // On the gardener's leaf it stands still, and is soon refilled.
  if worm.is_tugging_with_gardener(litter) {
    worm.seconds_hanging_on += F64(seconds)
    if worm.seconds_hanging_on >= seconds_to_recover {
      refill = longest_haul + recovery_spread * random(worm.id)
      worm.patience = worm.patience.max_ignoring_nan(refill)
    }

    return false
  }

  // Otherwise it runs down, and faster if the worm goes on to heave against a neighbor.
  worm.seconds_hanging_on = 0.0
  worm.patience -= seconds
  if worm.patience <= 0 { return true }
  if worm.activity is :tugging(hold) and litter.leaves[hold.edge.leaf].holders > 1 {
    worm.patience -= rivalry_cost * seconds
  }

  false
}

// A worm that's out drops whatever it's doing, and one that's in stays in for a while.
pub fn startle(edit worm: Worm, edit dice: Dice) {
  claim is_same_worm(old worm, worm) and is_same_size(old worm, worm)
  claim if old worm.activity is :resting | :feeding {
    identical(worm.activity, old worm.activity)
  } else {
    worm.activity is :snapping_back
  }

  if worm.activity is not :resting | :feeding {
    worm.activity = :snapping_back
  } else if worm.patience < 2 {
    worm.patience = dice.between(3, 8)
  }
}

// A worm whose leaf has been moved is dragged along, or lets go if that's beyond its reach.
pub fn follow_leaf(edit worm: Worm, litter: Litter) {
  claim if old worm.activity is :tugging(hold)
      and not old worm.can_reach(litter.place_of(hold.edge)) {
    worm.activity is :snapping_back
  } else {
    identical(worm.activity, old worm.activity)
  }

  if worm.activity is :tugging(hold) and not worm.stretch_to(litter.place_of(hold.edge)) {
    worm.activity = :snapping_back
  }
}

fn rest(edit worm: Worm, edit dice: Dice) -> Activity {
  if worm.patience > 0 { return :resting }

  // The phase starts afresh while it can't be seen, so that it never grows too large to add to.
  worm.phase = dice.between(0, 300)
  worm.patience = dice.between(8, 16)
  :searching(
    worm.burrow() + direction(dice.between(0, tau)) * (worm.length() * dice.between(0.5, 0.85))
  )
}

// The worm sweeps around its burrow, a short arc at a time, and pauses to sense for a leaf.
fn search(edit worm: Worm, goal: Vec2, litter: Litter, seconds: F32, edit dice: Dice) -> Activity {
  if worm.patience <= 0 { return :retreating }
  if not worm.creep_toward(goal, searching_speed * seconds) { return :searching(goal) }
  if litter.edge_near(goal) is some(edge) and worm.can_reach(litter.place_of(edge)) {
    worm.patience = 30
    return :approaching(edge)
  }

  heading = (goal - worm.burrow()).normalize_or_zero().rotate(direction(dice.between(-0.8, 0.8)))
  :searching(worm.burrow() + heading * (worm.length() * dice.between(0.45, 0.95)))
}

fn has_lost(worm: Worm, goal: Vec2) -> Bool { worm.patience <= 0 or not worm.can_reach(goal) }

fn approach(
  edit worm: Worm,
  edge: Edge,
  litter: Litter,
  seconds: F32,
  edit dice: Dice,
) -> Activity {
  if not litter.is_lying(edge.leaf) { return :retreating }
  goal = litter.place_of(edge)
  if has_lost(worm, goal) { return :retreating }
  if not worm.creep_toward(goal, searching_speed * seconds) { return :approaching(edge) }

  is_clockwise = dice.chance(0.5)
  memory = Memory(litter.touch(edge))
  :feeling(Survey { memory, next: litter.beside(edge, is_clockwise), is_clockwise })
}

fn feel(edit worm: Worm, take survey: Survey, litter: Litter, seconds: F32) -> Activity {
  if not litter.is_lying(survey.next.leaf) { return :retreating }
  goal = litter.place_of(survey.next)
  if has_lost(worm, goal) {
    return settle(worm, survey, litter) else turn_back(survey, litter)
  }

  if not worm.creep_toward(goal, feeling_speed * seconds) { return :feeling(survey) }

  survey.memory.feel(litter.touch(survey.next))
  survey.next = litter.beside(survey.next, survey.is_clockwise)

  // There's no time to be thorough once a neighbor is making off with the leaf.
  is_leaving = litter.leaves[survey.next.leaf].holders > 0
  if survey.memory.felt.size < thoroughness and not is_leaving { return :feeling(survey) }
  settle(worm, survey, litter) else :feeling(survey)
}

// Goes for the narrowest point so far, if that's an end and fits the worm's hole.
fn settle(worm: Worm, survey: Survey, litter: Litter) -> Activity? {
  handhold = try survey.memory.handhold(worm.hole)
  if not litter.leaves[survey.next.leaf].is_end(handhold.point) { return none }
  :gripping(Hold {
    memory: survey.memory,
    edge: Edge { leaf: survey.next.leaf, point: handhold.point },
  })
}

// A worm that runs out of reach tries the other way around the leaf, once.
fn turn_back(take survey: Survey, litter: Litter) -> Activity {
  if survey.has_turned { return :retreating }
  survey.has_turned = true
  survey.is_clockwise = not survey.is_clockwise
  survey.next = litter.beside(survey.next, survey.is_clockwise)
  :feeling(survey)
}

fn grip(
  edit worm: Worm,
  take hold: Hold,
  litter: Litter,
  seconds: F32,
  edit dice: Dice,
) -> Activity {
  if not litter.is_lying(hold.edge.leaf) { return :retreating }
  goal = litter.place_of(hold.edge)
  if has_lost(worm, goal) { return :retreating }
  if not worm.creep_toward(goal, searching_speed * seconds) { return :gripping(hold) }

  worm.patience = dice.between(shortest_haul, longest_haul)
  :tugging(hold)
}

// The worm heaves in time with its muscles. It loses its grip if the leaf is dragged beyond its
// reach, and can't take the leaf in while the gardener holds it.
fn tug(edit worm: Worm, take hold: Hold, edit litter: Litter, edit dice: Dice) -> Activity {
  if not litter.is_lying(hold.edge.leaf) { return :snapping_back }
  if not worm.stretch_to(litter.place_of(hold.edge)) { return :snapping_back }

  homeward = worm.burrow() - worm.head()
  if homeward.length() < worm.girth / 2 and not litter.is_held(hold.edge.leaf) {
    litter.plant(hold.edge, worm.id, worm.burrow())
    worm.leaves_taken += 1
    (worm.last_leaf, worm.seconds_unfed) = (hold.edge.leaf, 0.0)
    worm.patience = dice.between(12, 40)
    return :feeding
  }

  force = worm.girth * (0.3 + 2.4 * smoothstep(-0.3, 1, sin(worm.phase)))
  litter.tug(hold.edge, homeward.normalize_or_zero() * force)
  :tugging(hold)
}

fn feed(edit worm: Worm) -> Activity {
  _ = worm.body.stretch_to(worm.body.tail)
  if worm.patience > 0 { :feeding } else { :resting }
}

// Returns none until the worm is home.
fn retreat(edit worm: Worm, distance: F32, edit dice: Dice) -> Activity? {
  if not worm.creep_toward(worm.burrow(), distance) { return none }
  worm.patience = dice.between(3, 14)
  :resting
}

// A worm's memory of a leaf gains a point when its head comes to one, gains nothing else, and loses
// nothing until the worm turns for home.
spec fn remembers_all(before: Worm, after: Worm, litter: Litter) -> Bool {
  (knew, knows) = (before.activity.felt(), after.activity.felt())
  edge = before.activity.edge() else return knows.is_empty()
  now = after.activity.edge() else return after.activity is :retreating | :snapping_back | :feeding
  if now.leaf != edge.leaf { return false }
  if before.activity is :gripping(_) | :tugging(_) { return knows == knew and now == edge }

  place = litter.place_of(edge)
  has_learned = knows == knew + [litter.touch(edge)]
  if not after.is_touching(place) { return knows == knew }
  has_learned or (before.is_touching(place) and knows == knew)
}

// A worm hangs on to a leaf that the gardener holds, and doesn't tire. After a second of that, it
// has patience for 48 or more.
spec fn hangs_on_to_held_leaf(before: Worm, after: Worm, litter: Litter, seconds: F32) -> Bool {
  if before.activity is :tugging(hold)
      and litter.is_held(hold.edge.leaf)
      and litter.is_lying(hold.edge.leaf)
      and before.is_at_its_handhold(litter) {
    identical(after.activity, before.activity)
      and identical(after.seconds_hanging_on, before.seconds_hanging_on + F64(seconds))
      and (if after.seconds_hanging_on >= 1.0 {
        after.patience >= 48 and not (after.patience < before.patience)
      } else {
        identical(after.patience, before.patience)
      })
  }
}

// A worm whose leaf the gardener doesn't hold has to start that second again.
spec fn counts_only_unbroken_holds(before: Worm, after: Worm, litter: Litter) -> Bool {
  before.is_tugging_with_gardener(litter) or after.seconds_hanging_on == 0.0
}

// A worm that has patience left never drops a leaf that's there to be hauled.
spec fn keeps_hold_while_patient(before: Worm, after: Worm, litter: Litter, seconds: F32) -> Bool {
  if before.activity is :tugging(hold)
      and litter.is_lying(hold.edge.leaf)
      and before.is_at_its_handhold(litter)
      and before.patience - seconds > 0 {
    identical(after.activity, before.activity) or after.activity is :feeding
  }
}

// A leaf only goes down the burrow of a worm that has hold of it, and never moves on to another.
spec fn takes_in_only_its_leaf(worm: Worm, before: Litter, after: Litter) -> Bool {
  every id, was in before.ledger.leaves {
    now = after.ledger.leaves[id]
    is_its_leaf = worm.activity is :tugging(hold) and hold.edge.leaf == id
    now == was or (is_its_leaf and was.burrow is none and now.burrow == worm.id)
  }
}

// It goes in at the worm's own hole, and by the point that the worm chose.
spec fn takes_leaf_in_by_handhold(worm: Worm, before: Litter, after: Litter) -> Bool {
  if worm.activity is :tugging(hold) {
    after.ledger.leaves[hold.edge.leaf] == before.ledger.leaves[hold.edge.leaf]
      or after.stands_by(hold.edge, worm.burrow())
  }
}

// The worm counts each leaf that it takes home, and nothing else.
spec fn counts_leaves_taken(before: Worm, after: Worm, was: Litter, now: Litter) -> Bool {
  if before.activity is :tugging(hold)
      and now.ledger.leaves[hold.edge.leaf] != was.ledger.leaves[hold.edge.leaf] {
    after.leaves_taken == before.leaves_taken + 1
  } else {
    after.leaves_taken == before.leaves_taken
  }
}
