// A worm's life: laying, hatching and leaving. nights.tests and pulling.tests test the rest of
// Lawn.
import shading { direction, vec2 }
import ../rules/body { Body }
import ../rules/memory { Memory }
import ./checks { check_cocoons }
import ./fixtures { cherry_leaf, run_for, stamp_at }
import ./litter { Edge }
import ./outline
import ./units { place_of, spot_at }
import ./worm { Hold }

// A lawn with no leaves, whose worms stay at home until a test gives them something to do.
fn bare_lawn(seed: u32 = 1) -> Lawn {
  var lawn = Lawn(seed)
  lawn.litter = Litter()
  for _, edit worm in lawn.worms { worm.patience = 1e6 }
  lawn
}

pub const middle_worm = 1110

// Lays a leaf of 600 mg with its stalk at a worm's hole, and in its mouth.
fn hand_leaf(edit lawn: Lawn, id: BurrowId) {
  to_stalk = cherry_leaf(Vec2.zero()).place_of(outline.stalk)
  lawn.litter.add(cherry_leaf(lawn.worms[id].burrow() - to_stalk))
  edge = Edge { leaf: lawn.litter.loose.last() else panic("it was added"), point: outline.stalk }
  lawn.worms[id].activity = :tugging(Hold { memory: Memory(lawn.litter.touch(edge)), edge })
  lawn.worms[id].patience = 1e6
}

// Has a worm take a leaf home in one step, and then stay there.
fn feed(edit lawn: Lawn, id: BurrowId) {
  hand_leaf(edit lawn, id)
  lawn.step(0.1)
  expect lawn.worms[id].activity is :feeding
  lawn.worms[id].patience = 1e6
}

// How many cocoons there are after each leaf.
fn feed_and_count(edit lawn: Lawn, id: BurrowId, leaves: Int) -> List<Int> {
  var counts = List<Int>()
  for _ in 0..leaves {
    feed(edit lawn, id)
    counts.push(lawn.cocoons.size)
  }

  counts
}

// A bare lawn on which worm 2160 has just hatched.
fn lawn_with_hatchling(seed: u32 = 1) -> Lawn {
  var lawn = bare_lawn(seed)
  lawn.lay_cocoon(middle_worm)
  while lawn.hatched == 0 { lawn.step(0.1) }
  lawn
}

// A worm of 150 mm is hauling leaf 0 by its stalk, with its mouth 60 mm to the right of its hole.
// This is for pulling.tests, which can't write a Lawn's fields.
pub fn lawn_with_hauler(patience: F32) -> Lawn {
  var lawn = bare_lawn()
  hand_leaf(edit lawn, middle_worm)
  edit worm = lawn.worms[middle_worm]
  (worm.body, worm.first_length) = (Body(worm.body.tail, 15_000), 15_000)
  (worm.girth, worm.hole, worm.patience) = (7.7, 95, patience)

  middle = lawn.litter.leaves[0].at
  lawn.take_leaf(middle)
  lawn.drag_leaf(middle + vec2(60, 0))
  lawn.let_go()
  lawn
}

test "a worm lays a cocoon with every third leaf, within its reach, even in a corner of the lawn" {
  var lawn = bare_lawn(each(1, 2, 3))
  id = each(middle_worm, 0, 2159)
  expect feed_and_count(edit lawn, id, 9) == [0, 0, 1, 1, 1, 2, 2, 2, 3]
  worm = lawn.worms[id]
  expect lawn.cocoons.all(laid => (place_of(laid.at) - worm.burrow()).length() <= worm.length())
  check_cocoons(lawn)
}

test "a cocoon is laid on the side that has more loose leaves" {
  var lawn = bare_lawn(each(1, 2, 3))
  (burrow, side) = (lawn.worms[middle_worm].burrow(), direction(F32(each(0..6))))
  for _ in 0..5 { lawn.litter.add(cherry_leaf(burrow + side * 130)) }
  for _ in 0..4 { lawn.litter.add(cherry_leaf(burrow - side * 130)) }
  expect feed_and_count(edit lawn, middle_worm, 3) == [0, 0, 1]
  expect (place_of(lawn.cocoons[0].at) - burrow).dot(side) > 0
}

test "when there's no room beside a pile, cocoons are still laid on that side" {
  var lawn = bare_lawn(each(1, 2, 3))
  (burrow, side) = (lawn.worms[middle_worm].burrow(), direction(F32(each(0..6))))
  for _ in 0..50 { lawn.litter.add(cherry_leaf(burrow + side * 200)) }
  for _ in 0..10 { lawn.lay_cocoon(middle_worm) }
  expect lawn.cocoons.count(laid => (place_of(laid.at) - burrow).dot(side) > 0) == 10
}

test "a worm lays until its reach is crowded, and then forgoes its cocoons" {
  var lawn = bare_lawn()
  for _ in 0..400 { lawn.lay_cocoon(middle_worm) }
  check_cocoons(lawn)
  crowd = lawn.cocoons.size
  expect 25 < crowd < 150
  expect feed_and_count(edit lawn, middle_worm, 3) == [crowd, crowd, crowd]
}

test "neighbors who take their third leaves in the same step keep their cocoons apart" {
  var lawn = bare_lawn()
  for _ in 0..20 {
    lawn.litter.add(cherry_leaf(lawn.worms[middle_worm].burrow() + 45))
  }

  for id in [middle_worm, middle_worm + 1, middle_worm + 60, middle_worm + 61] {
    lawn.worms[id].leaves_taken = 2
    hand_leaf(edit lawn, id)
  }

  lawn.step(0.1)
  expect lawn.cocoons.size == 4
  check_cocoons(lawn)
}

test "a cocoon is forgone while worms and cocoons number 4,000, and isn't made up later" {
  var lawn = bare_lawn()
  for id in 0..2160 { lawn.lay_cocoon(id) }
  expect lawn.cocoons.size == 1840
  expect feed_and_count(edit lawn, middle_worm, 3) == [1840, 1840, 1840]

  lawn.cocoons.truncate(1830)
  expect feed_and_count(edit lawn, middle_worm, 3) == [1830, 1830, 1831]
}

test "a cocoon that's raked and stamped on hatches where it was laid, after 30 seconds" {
  var lawn = bare_lawn()
  steps_a_second = each(10, 60)
  expect feed_and_count(edit lawn, middle_worm, 3) == [0, 0, 1]
  at = place_of(lawn.cocoons[0].at)
  lawn.rake(at, vec2(60, 0))
  lawn.tread(stamp_at(at))
  for _ in 1..30 * steps_a_second { lawn.step(1 / F32(steps_a_second)) }
  expect (lawn.worms.size, lawn.cocoons.size, lawn.hatched) == (2160, 1, 0)

  lawn.step(1 / F32(steps_a_second))
  expect (lawn.worms.size, lawn.cocoons.size, lawn.hatched) == (2161, 0, 1)
  young = lawn.worms[2160]
  expect young.burrow() == at and young.length() == 100 and young.hole == 65
  expect young.leaves_taken == 0 and lawn.litter.ledger.castings[2160] == 0
}

test "a hatchling is startled, feeds, breeds and grows like any other worm" {
  var lawn = lawn_with_hatchling()
  burrow = lawn.worms[2160].burrow()
  run_for(edit lawn, 2)
  expect lawn.worms[2160].is_out()
  lawn.tread(stamp_at(burrow + 200))
  run_for(edit lawn, 1)
  expect not lawn.worms[2160].is_out()

  for turn in 0..12 {
    lawn.litter.add(cherry_leaf(burrow + direction(F32(turn)) * 55))
  }

  for _ in 0..2900 {
    if lawn.cocoons.is_empty() { lawn.step(0.1) }
  }

  expect lawn.cocoons.size == 1 and lawn.worms[2160].leaves_taken == 3
  expect lawn.worms[2160].length() > 102
}

// Takes a step, and rakes away the leaves that have fallen near a place, so that no worm there
// finds one.
fn step_with_none_near(edit lawn: Lawn, at: Vec2) {
  lawn.step(0.1)
  for place in lawn.litter.loose.map(id => lawn.litter.leaves[id].at) {
    if (place - at).length() < 300 { lawn.rake(place, vec2(900, 0)) }
  }
}

test "a hatchling that never gets a leaf leaves when it's first at home after five minutes" {
  var lawn = lawn_with_hatchling(each(1, 2, 3, 4))
  burrow = lawn.worms[2160].burrow()
  for _ in 1..3000 { step_with_none_near(edit lawn, burrow) }
  expect lawn.worms.has(2160)

  var last_seen = lawn.worms[2160]
  for _ in 0..300 {
    step_with_none_near(edit lawn, burrow)
    last_seen = lawn.worms.get(2160) else break
    expect last_seen.is_out()
  }

  // It was within one stride of home.
  expect (last_seen.head() - burrow).length() < 12
  expect (lawn.worms.size, lawn.hatched, lawn.left) == (2160, 1, 1)
}

test "a hatchling that gets one leaf stays until it's eaten, and hands nothing on" {
  var lawn = lawn_with_hatchling()
  burrow = lawn.worms[2160].burrow()
  feed(edit lawn, 2160)
  while lawn.litter.ledger.castings[2160] < 600 {
    expect lawn.worms.has(2160)
    lawn.step(0.1)
  }

  expect not lawn.worms.has(2160) and lawn.left == 1
  expect lawn.litter.ledger.tally().castings == 600 and lawn.has_room_at(spot_at(burrow))

  lawn.cocoons.push(Cocoon { at: spot_at(burrow) })
  run_for(edit lawn, 31)
  heir = lawn.worms[2161]
  expect heir.burrow() == burrow and heir.length() == 100 and heir.leaves_taken == 0
}

test "a leaf starts a hatchling's five minutes afresh, and none leaves with a leaf in its burrow" {
  var lawn = lawn_with_hatchling()
  lawn.worms[2160].seconds_unfed = 290.0
  feed(edit lawn, 2160)
  expect lawn.worms[2160].seconds_unfed == 0.0

  lawn.worms[2160].seconds_unfed = 999.0
  lawn.worms[2160].last_leaf = each(none, some(8000))
  lawn.step(0.1)
  expect lawn.worms.has(2160)
}

test "leaving changes none of the figures, and the first worms stay however hungry they are" {
  var lawn = lawn_with_hatchling()
  for _, edit worm in lawn.worms { worm.seconds_unfed = 9999.0 }
  before = lawn.litter.ledger.tally()
  lawn.close_burrows()
  expect lawn.worms.size == 2160 and lawn.left == 1 and lawn.litter.ledger.tally() == before
}
