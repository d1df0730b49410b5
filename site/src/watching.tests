import shading { vec2 }
import ./garden/dice { Dice }
import ./garden/plot
import ./garden/worm { Survey, hatchling }
import ./rules/memory { Memory, Touch }

test "a tug of war is the best thing to watch, and asking again finds another worm" {
  var lawn = Lawn(1)
  for _ in 0..200 { lawn.step(0.1) }

  best = best_near(lawn, plot.middle, none) else panic("there are no worms")
  expect describe(lawn.worms[best], lawn).starts_with("A tug of war with ")
  expect best_near(lawn, plot.middle, best) != best
  expect worm_at(lawn, lawn.worms[best].head()) == best
}

fn leaf_held_by(worm: Worm) -> Int? {
  if worm.activity is :tugging(hold) { hold.edge.leaf } else { none }
}

fn rivals_of(worm: Worm, lawn: Lawn) -> Int {
  lawn.worms.count((_, other) => other.id != worm.id and leaf_held_by(other) == leaf_held_by(worm))
}

test "a tug of war is over as soon as the rake has torn the leaf from all but one worm" {
  var lawn = Lawn(1)
  for _ in 0..200 { lawn.step(0.1) }
  fighters =
    lawn.worms.values().filter(worm => leaf_held_by(worm) is not none and rivals_of(worm, lawn) > 0)
  for fighter in fighters { lawn.rake(fighter.head(), vec2(30, 0)) }

  winner = fighters
      .map(fighter => lawn.worms[fighter.id])
      .first_where(worm => leaf_held_by(worm) is not none and rivals_of(worm, lawn) == 0)
    else panic("the rake ended no tug of war")
  expect describe(winner, lawn).starts_with("Hauling ")
}

test "every tugging worm's caption counts the others that have hold of its leaf" {
  var lawn = Lawn(1)
  for _ in 0..each(100, 200, 300) { lawn.step(0.1) }
  if each(false, true) { lawn.rake(plot.middle, vec2(60, 0)) }

  for worm in lawn.worms.values().filter(worm => leaf_held_by(worm) is not none) {
    opening = match rivals_of(worm, lawn) {
      0 => "Hauling "
      1 => "A tug of war with 1 neighbor, "
      else => "A tug of war with {rivals_of(worm, lawn)} neighbors, "
    }

    expect describe(worm, lawn).starts_with(opening)
  }
}

test "a worm that has hold of the gardener's leaf is in a tug of war with them, until they let go" {
  var lawn = Lawn(1), seen = 0
  for _ in 0..200 { lawn.step(0.1) }
  (rivals, opening) =
    each((0, "A tug of war with you, over a"), (1, "A tug of war with you and 1 neighbor, over a"))
  tugging = lawn.worms.values().filter(worm => leaf_held_by(worm) is not none)
  for worm in tugging.filter(other => rivals_of(other, lawn) == rivals) {
    :tugging(hold) = worm.activity else continue
    before = describe(worm, lawn)
    lawn.take_leaf(lawn.litter.leaves[hold.edge.leaf].at)
    expect if lawn.litter.is_held(hold.edge.leaf) {
      describe(worm, lawn).starts_with(opening)
    } else {
      describe(worm, lawn) == before
    }

    if lawn.litter.is_held(hold.edge.leaf) { seen += 1 }
    lawn.let_go()
    expect describe(worm, lawn) == before
  }

  expect seen > 10
}

test "a worm that's underground can't be pointed at" {
  lawn = Lawn(1)
  expect worm_at(lawn, lawn.worms[9].burrow()) is none
}

test "a worm that's feeling a leaf reports its narrowest point, and not its latest" {
  lawn = Lawn(1)
  oak = lawn.litter.loose.first_where(id => lawn.litter.leaves[id].species == :oak)
    else panic("no oak")
  var memory = Memory(Touch { point: 1, width: 143 })
  memory.feel(Touch { point: 2, width: 220 })
  survey = Survey { memory, next: Edge { leaf: oak, point: 3 }, is_clockwise: true }
  worm = Worm { ..lawn.worms[0], hole: 95, activity: :feeling(survey) }
  expect describe_activity(worm, lawn)
    == "Feeling an oak leaf. The narrowest point so far is 14.3 mm, and its hole is 9.5 mm."
}

test "a caption also gives the worm's length, and the leaves that it has taken home" {
  lawn = Lawn(1)
  var worm = Worm { ..lawn.worms[0], leaves_taken: 1 }
  worm.grow(9999)
  expect describe(worm, lawn)
    == "Resting in its burrow. This worm is 200 mm long, and has taken 1 leaf home."

  var dice = Dice(1)
  worm = hatchling(2160, worm.body.tail, edit dice)
  expect describe(worm, lawn)
    == "Resting in its burrow. This worm is 100 mm long, and has taken 0 leaves home."
}
