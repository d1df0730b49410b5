// The gardener's hand against the worms.
import shading { vec2 }
import ./checks { births_on, check_leaves, check_worms }
import ./dice { Dice }
import ./fixtures { run_for, stamp_at }
import ./lawn { Lawn, lawn_with_hauler, middle_worm }
import ./litter { Edge }
import ./outline

// The gardener takes the hauler's leaf by its middle, and draws it farther to the right.
fn lawn_with_tug(drawn: F32, patience: F32 = 20) -> Lawn {
  var lawn = lawn_with_hauler(patience)
  middle = lawn.litter.leaves[0].at
  lawn.take_leaf(middle)
  lawn.drag_leaf(middle + vec2(drawn, 0))
  lawn
}

fn has_stalk_at(lawn: Lawn, distance: F32) -> Bool {
  worm = lawn.worms[middle_worm]
  worm.activity is :tugging(hold)
    and hold.edge == Edge { leaf: 0, point: outline.stalk }
    and (worm.head() - lawn.litter.place_of(hold.edge)).length() < 0.02
    and (worm.head() - worm.burrow() - vec2(distance, 0)).length() < 0.02
}

test "a worm stretches after a leaf that's drawn away, hangs on for a minute, and then hauls it home" {
  var lawn = lawn_with_tug(40)
  expect has_stalk_at(lawn, 100)
  run_for(edit lawn, 60)
  expect has_stalk_at(lawn, 100)

  lawn.let_go()
  expect has_stalk_at(lawn, 100)
  run_for(edit lawn, 20)
  expect lawn.litter.ledger.leaves[0].burrow == middle_worm
  check_leaves(lawn)
}

test "a worm that's about to give up hauls its leaf home once the gardener has held it" {
  var lawn = lawn_with_tug(0, patience: 1)
  var untouched = copy lawn
  untouched.let_go()
  for _ in 0..9 { untouched.step(0.1) }
  expect untouched.worms[middle_worm].activity is :tugging(_)
  for _ in 0..2 { untouched.step(0.1) }
  expect untouched.worms[middle_worm].activity is :snapping_back

  lawn.drag_leaf(lawn.litter.leaves[0].at + vec2(40, 0))
  run_for(edit lawn, 2)
  expect has_stalk_at(lawn, 100)
  lawn.let_go()
  run_for(edit lawn, 20)
  expect lawn.litter.ledger.leaves[0].burrow == middle_worm
}

test "no worm that's let win gives up without a rival" {
  set_time_limit(3m)
  var lawn = Lawn(1), won = 0
  run_for(edit lawn, 30)  // By now, the first tugs of war have left many winners tired.
  haulers = lawn.worms.values().filter(worm => {
    :tugging(hold) = worm.activity else return false
    lawn.litter.leaves[hold.edge.leaf].holders == 1
      and (worm.head() - worm.burrow()).length() + 40 < worm.length()
  })

  // These are the 24 that have least patience left.
  for worm in haulers.sorted_by(worm => (worm.patience * 100).to_int_clamped())[..24] {
    :tugging(hold) = worm.activity else panic("it's hauling")
    var trial = copy lawn
    at = trial.litter.leaves[hold.edge.leaf].at
    trial.take_leaf(at)
    if not trial.litter.is_held(hold.edge.leaf) { continue }
    trial.drag_leaf(at + (worm.head() - worm.burrow()).normalize_or_zero() * 40)
    run_for(edit trial, 2)
    trial.let_go()

    var has_rival = false
    while trial.worms[worm.id].activity is :tugging(_) and not has_rival {
      trial.step(0.1)
      has_rival = trial.litter.leaves[hold.edge.leaf].holders > 1
    }

    if has_rival { continue }
    expect trial.litter.ledger.leaves[hold.edge.leaf].burrow == worm.id
    won += 1
  }

  expect won >= 8
}

test "a worm hangs on to its full length, and snaps back when the leaf is drawn beyond that" {
  expect has_stalk_at(lawn_with_tug(89.9), 149.9)
  lawn = lawn_with_tug(90.1)
  expect lawn.worms[middle_worm].activity is :snapping_back and lawn.litter.is_held(0)
}

test "a footstep startles a worm off a held leaf, and the gardener still holds it" {
  var lawn = lawn_with_tug(40)
  at = lawn.litter.leaves[0].at
  lawn.tread(stamp_at(at + vec2(200, 0)))
  for _ in 0..5 { lawn.step(0.1) }
  expect lawn.worms[middle_worm].activity is :snapping_back
  run_for(edit lawn, 1)
  expect not lawn.worms[middle_worm].is_out()
  expect lawn.litter.is_held(0) and lawn.litter.leaves[0].at == at
}

test "a lawn whose leaves are each taken and let go goes on as if they never had been" {
  var lawn = Lawn(1)
  run_for(edit lawn, 20)
  var untouched = copy lawn
  for id in untouched.litter.loose[..200] {
    lawn.take_leaf(lawn.litter.leaves[id].at)
    expect lawn.litter.grasp is not none
  }

  lawn.let_go()
  run_for(edit lawn, 5)
  run_for(edit untouched, 5)
  expect lawn == untouched
}

test "the rules hold while the gardener pulls against worms all over the lawn" {
  set_time_limit(3m)
  var lawn = Lawn(1), dice = Dice(7), hung_on = 0, torn_off = 0
  var births = births_on(lawn)
  run_for(edit lawn, 15)
  for round in 0..100 {
    hauled = lawn.litter.loose.filter(id => lawn.litter.leaves[id].holders > 0)
    at = lawn.litter.leaves[hauled[round * 37 % hauled.size]].at
    lawn.take_leaf(at)
    grasp = lawn.litter.grasp else panic("a leaf lies there")
    before = copy lawn
    lawn.drag_leaf(at + dice.within(120))
    for id, leaf in lawn.litter.leaves {
      expect id == grasp.leaf or leaf == before.litter.leaves[id]
    }

    check_worms(lawn, edit births)
    rivals = lawn.worms.values().filter(worm => worm.is_tugging_with_gardener(lawn.litter))
    hung_on += rivals.size
    torn_off += before.worms.count((_, worm) => worm.is_tugging_with_gardener(before.litter))
      - rivals.size
    left_at = lawn.litter.leaves[grasp.leaf].at
    for _ in 0..5 { lawn.step(0.1) }
    expect lawn.litter.leaves[grasp.leaf].at == left_at
    expect rivals.all(worm => lawn.worms[worm.id].head() == worm.head())
    check_leaves(lawn)
    if dice.chance(0.5) { lawn.let_go() }
  }

  expect hung_on > 30 and torn_off > 10
}
