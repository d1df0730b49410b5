import shading { direction, vec2 }
import ../rules/body { Body }
import ../rules/ledger { LeafId }
import ../rules/memory { Memory }
import ./fixtures { cherry_leaf, run_for, stamp_at }
import ./litter { Edge }
import ./outline
import ./worm { Hold, place_of, spot_at }

test "thousands of worms come out, and each keeps its tail in its own cell of the lawn" {
  var lawn = Lawn(1), seen_out = Set<Int>()
  for _ in 0..20 {
    run_for(edit lawn, 1)
    for _, worm in lawn.worms {
      expect (worm.burrow() - plot.center_of(worm.id)).length() < 45
      expect 125 <= worm.length() <= 200
      if worm.is_out() { seen_out.add(worm.id) }
    }
  }

  expect seen_out.size == 2160 == plot.columns * plot.rows
}

// Each worm's burrow and length when it was new, so that none can pass by moving or growing more.
data Birth { burrow: Vec2, length: F32 }

fn births_on(lawn: Lawn) -> Map<BurrowId, Birth> {
  Map.of(
    lawn.worms.values(),
    worm => (worm.id, Birth { burrow: worm.burrow(), length: worm.length() }),
  )
}

fn check_worms(lawn: Lawn, edit births: Map<BurrowId, Birth>) {
  for id, worm in lawn.worms {
    check_worm(
      worm,
      births.get_or_insert(id, Birth { burrow: worm.burrow(), length: 100 }),
      lawn.litter,
    )
  }

  expect lawn.worms.size == 2160 + lawn.hatched - lawn.left
  expect 2160.all_below(id => lawn.worms.has(id))
}

fn check_worm(worm: Worm, birth: Birth, litter: Litter) {
  length = min(birth.length + F32(litter.ledger.castings[worm.id]) / 50, 200)
  expect worm.burrow() == birth.burrow and worm.length().is_near(length, 0.001)
  expect (worm.head() - birth.burrow).length() <= length + 0.001
  expect -0.001 <= 80 + (length - 125) * 0.6 - F32(worm.hole) < 1
  expect worm.girth.is_near(6.5 + (length - 125) * 3.5 / 75, 0.001)
  expect worm.activity is not :resting or not worm.is_out()
  :tugging(hold) = worm.activity else return

  width = litter.touch(hold.edge).width
  expect width <= worm.hole and hold.memory.felt.all(touch => width <= touch.width)
  expect hold.memory.felt.has(litter.touch(hold.edge))
  expect (worm.head() - litter.place_of(hold.edge)).length() < 0.02

  // A leaf's broad side is nearer to its middle than this.
  leaf = litter.leaves[hold.edge.leaf]
  expect (worm.head() - leaf.at).length() > 0.6 * leaf.radius
}

// The leaves that can be seen have to be the ones that the ledger knows.
fn check_leaves(lawn: Lawn) {
  (litter, accounts) = (lawn.litter, lawn.litter.ledger.leaves)
  for id in litter.loose {
    expect accounts[id].above == litter.leaves[id].mass and accounts[id].burrow is none
  }

  for tuft in litter.tufts {
    expect accounts[tuft.leaf].burrow == tuft.burrow and tuft.at == lawn.worms[tuft.burrow].burrow()

    // A leaf stays where it last lay, so this shows that it was hauled all the way, by an end that
    // fits.
    (handhold, worm) = (Edge { leaf: tuft.leaf, point: tuft.grip }, lawn.worms[tuft.burrow])
    expect (litter.place_of(handhold) - tuft.at).length() <= F32(worm.hole) / 20
    expect litter.touch(handhold).width <= worm.hole and litter.leaves[tuft.leaf].is_end(tuft.grip)
  }

  seen = litter.loose + litter.tufts.map(tuft => tuft.leaf)
  expect seen.size == Set.of(seen).size == accounts.count(account => not account.is_empty())
}

test "the lawn clears itself in six minutes, and keeps every rule meanwhile" {
  set_time_limit(3m)
  var lawn = Lawn(1)
  var births = births_on(lawn)
  carpet = lawn.litter.loose.size
  for _ in 0..120 {
    run_for(edit lawn, 3)
    check_worms(lawn, edit births)
    check_leaves(lawn)
    check_cocoons(lawn)
  }

  tally = lawn.litter.ledger.tally()
  expect carpet > 4000 and lawn.litter.loose.size < carpet / 10
  expect tally.castings > tally.fallen / 2
}

fn count_out_within(lawn: Lawn, nearest: F32, farthest: F32) -> Int {
  lawn.worms.count(
    (_, worm) => worm.is_out() and nearest <= (worm.burrow() - plot.middle).length() < farthest
  )
}

test "a footstep sends every nearby worm home at once, and they come back later" {
  var lawn = Lawn(1)
  run_for(edit lawn, 15)
  expect count_out_within(lawn, 0, 520) > 40

  lawn.tread(stamp_at(plot.middle))
  for _ in 0..12 { lawn.step(0.1) }
  expect count_out_within(lawn, 0, 520) == 0 and count_out_within(lawn, 520, 700) > 30

  run_for(edit lawn, 15)
  expect count_out_within(lawn, 0, 520) > 40 and lawn.footsteps.is_empty()
}

test "a footstep anywhere sends home every worm that it shakes, whatever each is doing" {
  var lawn = Lawn(1)
  run_for(edit lawn, 15)
  at = each(vec2(0, 0), vec2(1234, 2345), plot.size + 300)
  steps_a_second = each(10, 60)
  shaken = lawn.worms.values().filter(worm => (worm.burrow() - at).length() <= 520)
  expect not shaken.is_empty()

  lawn.tread(Footstep { at, heading: vec2(0, -1), is_left: false })
  for _ in 0..steps_a_second * 3 / 2 { lawn.step(1 / F32(steps_a_second)) }
  expect shaken.all(worm => not lawn.worms[worm.id].is_out())
}

type Chore = scatter | rake(i8, i8) | tread | shake_tree

// `x` and `y` run a little past the lawn's edges.
fn do_chore(edit lawn: Lawn, chore: Chore, x: u8, y: u8) {
  at = (vec2(F32(x), F32(y)) / 220 - 0.02) * plot.size
  match chore {
    :scatter => lawn.scatter(at)
    :rake(across, down) => lawn.rake(at, vec2(F32(across), F32(down)))
    :tread => lawn.tread(stamp_at(at))
    :shake_tree => lawn.shake_tree(at, 700)
  }
}

test "no gardener can break the rules, on the lawn or off its edge" (chores: [(Chore, u8, u8); 8]) {
  set_time_limit(3m)
  var lawn = Lawn(2)
  var births = births_on(lawn)
  for (chore, x, y) in chores {
    do_chore(edit lawn, chore, x, y)
    check_worms(lawn, edit births)
    run_for(edit lawn, 2)
    check_worms(lawn, edit births)
    check_leaves(lawn)
    check_cocoons(lawn)
  }
}

fn any_byte(edit dice: Dice) -> u8 { u8(dice.between(0, 256).to_int_clamped(0, 255)) }

fn any_chore(edit dice: Dice) -> Chore {
  match any_byte(edit dice) % 4 {
    0 => :scatter
    1 => :rake(i8.wrap(any_byte(edit dice)), i8.wrap(any_byte(edit dice)))
    2 => :tread
    else => :shake_tree
  }
}

// A gardener's own record of the tufts that have come up, which is kept without the ledger.
data Notebook {
  standing: Map<LeafId, BurrowId> = Map(),
  ever_planted: Set<LeafId> = Set(),
  planted_again: Int = 0,
  taken_by: List<Int> = [],  // The milligrams that each burrow has had.
}

fn Notebook.note_tufts(edit self, litter: Litter) {
  @taken_by.grow_by(litter.ledger.castings.size - @taken_by.size, 0)
  for tuft in litter.tufts {
    if @standing.get(tuft.leaf) is some(burrow) {
      expect tuft.burrow == burrow
      continue
    }

    if @ever_planted.has(tuft.leaf) { @planted_again += 1 }
    @ever_planted.add(tuft.leaf)
    @taken_by[tuft.burrow] += litter.leaves[tuft.leaf].mass
  }

  @standing = Map.of(litter.tufts, tuft => (tuft.leaf, tuft.burrow))
}

// All that a burrow has had is still in its tufts, or else in its own castings.
fn Notebook.check_matter(self, litter: Litter) {
  var found: List<Int> = litter.ledger.castings.map(milligrams => Int(milligrams))
  for tuft in litter.tufts {
    account = litter.ledger.leaves[tuft.leaf]
    found[tuft.burrow] += account.above + account.below
  }

  expect found == @taken_by
  expect litter.ledger.tally().fallen
    == @taken_by.sum() + litter.loose.sum(id => litter.leaves[id].mass)
}

// A leaf takes six minutes to be eaten, so only a long night sees its id used again.
test "a gardener who works for eight minutes fills the lawn, and the rules hold as ids come round" {
  set_time_limit(5m)
  seed: u32 = each(3, 4, 5)
  var lawn = Lawn(seed), dice = Dice(seed + 100), notebook = Notebook {}, chores_when_full = 0
  var births = births_on(lawn)
  for _ in 0..240 {
    for _ in 0..3 {
      if lawn.litter.is_full() { chores_when_full += 1 }
      do_chore(edit lawn, any_chore(edit dice), any_byte(edit dice), any_byte(edit dice))
    }

    run_for(edit lawn, 2)
    check_worms(lawn, edit births)
    check_leaves(lawn)
    check_cocoons(lawn)
    notebook.note_tufts(lawn.litter)
    notebook.check_matter(lawn.litter)
    expect lawn.litter.is_full() == (lawn.litter.loose.size + lawn.litter.tufts.size == 9000)
  }

  expect chores_when_full > 100 and notebook.planted_again > 1000
}

// A lawn with no leaves, whose worms stay at home until a test gives them something to do.
fn bare_lawn(seed: u32 = 1) -> Lawn {
  var lawn = Lawn(seed)
  lawn.litter = Litter()
  for _, edit worm in lawn.worms { worm.patience = 1e6 }
  lawn
}

const middle_worm = 1110

// Lays a leaf of 600 mg with its stalk at a worm's hole, and in its mouth.
fn hand_leaf(edit lawn: Lawn, id: BurrowId) {
  to_stalk = cherry_leaf(Vec2.zero()).place_of(outline.stalk)
  lawn.litter.add(cherry_leaf(lawn.worms[id].burrow() - to_stalk))
  edge = Edge { leaf: lawn.litter.loose.last() else panic("it was added"), point: outline.stalk }
  lawn.worms[id].activity = :tugging(Hold { memory: Memory(lawn.litter.touch(edge)), edge })
  lawn.worms[id].patience = 1e6
}

// Has a worm take a leaf home in one step, and then stay there.
fn feed(edit lawn: Lawn, id: BurrowId) {
  hand_leaf(edit lawn, id)
  lawn.step(0.1)
  expect lawn.worms[id].activity is :feeding
  lawn.worms[id].patience = 1e6
}

// How many cocoons there are after each leaf.
fn feed_and_count(edit lawn: Lawn, id: BurrowId, leaves: Int) -> List<Int> {
  var counts = List<Int>()
  for _ in 0..leaves {
    feed(edit lawn, id)
    counts.push(lawn.cocoons.size)
  }

  counts
}

// This measures in millimeters, and shares nothing with the rule's whole numbers.
fn check_cocoons(lawn: Lawn) {
  expect lawn.worms.size + lawn.cocoons.size <= 4000
  burrows = lawn.worms.map((_, worm) => worm.burrow())
  places = lawn.cocoons.map(laid => place_of(laid.at))
  for index, at in places {
    expect 0 <= at.x <= 5400 and 0 <= at.y <= 3240
    expect burrows.all(other => (other - at).length() > 29.999)
    expect places[..index].all(other => (other - at).length() > 29.999)
  }
}

test "a worm lays a cocoon with every third leaf, within its reach, even in a corner of the lawn" {
  var lawn = bare_lawn(each(1, 2, 3))
  id = each(middle_worm, 0, 2159)
  expect feed_and_count(edit lawn, id, 9) == [0, 0, 1, 1, 1, 2, 2, 2, 3]
  worm = lawn.worms[id]
  expect lawn.cocoons.all(laid => (place_of(laid.at) - worm.burrow()).length() <= worm.length())
  check_cocoons(lawn)
}

test "a cocoon is laid on the side that has more loose leaves" {
  var lawn = bare_lawn(each(1, 2, 3))
  (burrow, side) = (lawn.worms[middle_worm].burrow(), direction(F32(each(0..6))))
  for _ in 0..5 { lawn.litter.add(cherry_leaf(burrow + side * 130)) }
  for _ in 0..4 { lawn.litter.add(cherry_leaf(burrow - side * 130)) }
  expect feed_and_count(edit lawn, middle_worm, 3) == [0, 0, 1]
  expect (place_of(lawn.cocoons[0].at) - burrow).dot(side) > 0
}

test "when there's no room beside a pile, cocoons are still laid on that side" {
  var lawn = bare_lawn(each(1, 2, 3))
  (burrow, side) = (lawn.worms[middle_worm].burrow(), direction(F32(each(0..6))))
  for _ in 0..50 { lawn.litter.add(cherry_leaf(burrow + side * 200)) }
  for _ in 0..10 { lawn.lay_cocoon(middle_worm) }
  expect lawn.cocoons.count(laid => (place_of(laid.at) - burrow).dot(side) > 0) == 10
}

test "a worm lays until its reach is crowded, and then forgoes its cocoons" {
  var lawn = bare_lawn()
  for _ in 0..400 { lawn.lay_cocoon(middle_worm) }
  check_cocoons(lawn)
  crowd = lawn.cocoons.size
  expect 25 < crowd < 150
  expect feed_and_count(edit lawn, middle_worm, 3) == [crowd, crowd, crowd]
}

test "neighbors who take their third leaves in the same step keep their cocoons apart" {
  var lawn = bare_lawn()
  for _ in 0..20 {
    lawn.litter.add(cherry_leaf(lawn.worms[middle_worm].burrow() + 45))
  }

  for id in [middle_worm, middle_worm + 1, middle_worm + 60, middle_worm + 61] {
    lawn.worms[id].leaves_taken = 2
    hand_leaf(edit lawn, id)
  }

  lawn.step(0.1)
  expect lawn.cocoons.size == 4
  check_cocoons(lawn)
}

test "a cocoon is forgone while worms and cocoons number 4,000, and isn't made up later" {
  var lawn = bare_lawn()
  for id in 0..2160 { lawn.lay_cocoon(id) }
  expect lawn.cocoons.size == 1840
  expect feed_and_count(edit lawn, middle_worm, 3) == [1840, 1840, 1840]

  lawn.cocoons.truncate(1830)
  expect feed_and_count(edit lawn, middle_worm, 3) == [1830, 1830, 1831]
}

test "a cocoon that's raked and stamped on hatches where it was laid, after 30 seconds" {
  var lawn = bare_lawn()
  steps_a_second = each(10, 60)
  expect feed_and_count(edit lawn, middle_worm, 3) == [0, 0, 1]
  at = place_of(lawn.cocoons[0].at)
  lawn.rake(at, vec2(60, 0))
  lawn.tread(stamp_at(at))
  for _ in 1..30 * steps_a_second { lawn.step(1 / F32(steps_a_second)) }
  expect (lawn.worms.size, lawn.cocoons.size, lawn.hatched) == (2160, 1, 0)

  lawn.step(1 / F32(steps_a_second))
  expect (lawn.worms.size, lawn.cocoons.size, lawn.hatched) == (2161, 0, 1)
  young = lawn.worms[2160]
  expect young.burrow() == at and young.length() == 100 and young.hole == 65
  expect young.leaves_taken == 0 and lawn.litter.ledger.castings[2160] == 0
}

// A bare lawn on which worm 2160 has just hatched.
fn lawn_with_hatchling(seed: u32 = 1) -> Lawn {
  var lawn = bare_lawn(seed)
  lawn.lay_cocoon(middle_worm)
  while lawn.hatched == 0 { lawn.step(0.1) }
  lawn
}

test "a hatchling is startled, feeds, breeds and grows like any other worm" {
  var lawn = lawn_with_hatchling()
  burrow = lawn.worms[2160].burrow()
  run_for(edit lawn, 2)
  expect lawn.worms[2160].is_out()
  lawn.tread(stamp_at(burrow + 200))
  run_for(edit lawn, 1)
  expect not lawn.worms[2160].is_out()

  for turn in 0..12 {
    lawn.litter.add(cherry_leaf(burrow + direction(F32(turn)) * 55))
  }

  for _ in 0..2900 {
    if lawn.cocoons.is_empty() { lawn.step(0.1) }
  }

  expect lawn.cocoons.size == 1 and lawn.worms[2160].leaves_taken == 3
  expect lawn.worms[2160].length() > 102
}

// Takes a step, and rakes away the leaves that have fallen near a place, so that no worm there
// finds one.
fn step_with_none_near(edit lawn: Lawn, at: Vec2) {
  lawn.step(0.1)
  for place in lawn.litter.loose.map(id => lawn.litter.leaves[id].at) {
    if (place - at).length() < 300 { lawn.rake(place, vec2(900, 0)) }
  }
}

test "a hatchling that never gets a leaf leaves when it's first at home after five minutes" {
  var lawn = lawn_with_hatchling(each(1, 2, 3, 4))
  burrow = lawn.worms[2160].burrow()
  for _ in 1..3000 { step_with_none_near(edit lawn, burrow) }
  expect lawn.worms.has(2160)

  var last_seen = lawn.worms[2160]
  for _ in 0..300 {
    step_with_none_near(edit lawn, burrow)
    last_seen = lawn.worms.get(2160) else break
    expect last_seen.is_out()
  }

  // It was within one stride of home.
  expect (last_seen.head() - burrow).length() < 12
  expect (lawn.worms.size, lawn.hatched, lawn.left) == (2160, 1, 1)
}

test "a hatchling that gets one leaf stays until it's eaten, and hands nothing on" {
  var lawn = lawn_with_hatchling()
  burrow = lawn.worms[2160].burrow()
  feed(edit lawn, 2160)
  while lawn.litter.ledger.castings[2160] < 600 {
    expect lawn.worms.has(2160)
    lawn.step(0.1)
  }

  expect not lawn.worms.has(2160) and lawn.left == 1
  expect lawn.litter.ledger.tally().castings == 600 and lawn.has_room_at(spot_at(burrow))

  lawn.cocoons.push(Cocoon { at: spot_at(burrow) })
  run_for(edit lawn, 31)
  heir = lawn.worms[2161]
  expect heir.burrow() == burrow and heir.length() == 100 and heir.leaves_taken == 0
}

test "a leaf starts a hatchling's five minutes afresh, and none leaves with a leaf in its burrow" {
  var lawn = lawn_with_hatchling()
  lawn.worms[2160].seconds_unfed = 290.0
  feed(edit lawn, 2160)
  expect lawn.worms[2160].seconds_unfed == 0.0

  lawn.worms[2160].seconds_unfed = 999.0
  lawn.worms[2160].last_leaf = each(none, some(8000))
  lawn.step(0.1)
  expect lawn.worms.has(2160)
}

test "leaving changes none of the figures, and the first worms stay however hungry they are" {
  var lawn = lawn_with_hatchling()
  for _, edit worm in lawn.worms { worm.seconds_unfed = 9999.0 }
  before = lawn.litter.ledger.tally()
  lawn.close_burrows()
  expect lawn.worms.size == 2160 and lawn.left == 1 and lawn.litter.ledger.tally() == before
}

fn loose_within(lawn: Lawn, radius: F32) -> Int {
  lawn.litter.loose.count(id => (lawn.litter.leaves[id].at - plot.middle).length() < radius)
}

// Draws the rake toward the middle from each leaf within a meter of it, until that's in the pile.
fn rake_up_pile(edit lawn: Lawn, radius: F32) {
  gathered =
    lawn.litter.loose.filter(id => (lawn.litter.leaves[id].at - plot.middle).length() < 1000)
  for id in gathered {
    while (lawn.litter.leaves[id].at - plot.middle).length() > radius {
      at = lawn.litter.leaves[id].at
      inward = (plot.middle - at).normalize_or_zero() * 8
      lawn.rake(at - inward * 8, inward)
    }
  }
}

fn worms_within(lawn: Lawn, radius: F32) -> Int {
  lawn.worms.count((_, worm) => (worm.burrow() - plot.middle).length() < radius)
}

test "a colony gathers at a raked pile, however tight, and has eaten half of it in 30 minutes" {
  set_time_limit(10m)
  var lawn = Lawn(1)
  var births = births_on(lawn)
  rake_up_pile(edit lawn, each(20, 120))
  (pile, neighbors) = (loose_within(lawn, 300), worms_within(lawn, 300))
  expect 1200 < pile < 1300

  var largest_colony = 0
  for _ in 0..360 {
    run_for(edit lawn, 5)
    check_worms(lawn, edit births)
    check_cocoons(lawn)
    largest_colony = max(largest_colony, worms_within(lawn, 300))
  }

  expect largest_colony > neighbors * 3 and loose_within(lawn, 300) * 2 < pile
}

test "a lawn that's kept full reaches 4,000, and falls back toward 2,160 when the feeding stops" {
  set_time_limit(10m)
  var lawn = Lawn(1), dice = Dice(7), notebook = Notebook {}, seconds_at_most = 0
  var births = births_on(lawn)
  for second in 0..1500 {
    while second < 480 and not lawn.litter.is_full() {
      lawn.scatter(vec2(dice.between(0, 1), dice.between(0, 1)) * plot.size)
    }

    run_for(edit lawn, 1)
    if lawn.worms.size + lawn.cocoons.size == 4000 { seconds_at_most += 1 }
    check_worms(lawn, edit births)
    check_leaves(lawn)
    check_cocoons(lawn)
    notebook.note_tufts(lawn.litter)
    notebook.check_matter(lawn.litter)
  }

  expect seconds_at_most > 60 and lawn.litter.loose.size < 200 and lawn.worms.size < 2600
}

// A worm of 150 mm is hauling a leaf by its stalk, with its mouth 60 mm to the right of its hole.
// The gardener takes the leaf by its middle, and draws it farther to the right.
fn lawn_with_tug(drawn: F32) -> Lawn {
  var lawn = bare_lawn()
  hand_leaf(edit lawn, middle_worm)
  edit worm = lawn.worms[middle_worm]
  (worm.body, worm.first_length) = (Body(worm.body.tail, 15_000), 15_000)
  (worm.girth, worm.hole, worm.patience) = (7.7, 95, 20)
  for distance in [60, drawn] {
    lawn.let_go()
    middle = lawn.litter.leaves[0].at
    lawn.take_leaf(middle)
    lawn.drag_leaf(middle + vec2(distance, 0))
  }

  lawn
}

fn has_stalk_at(lawn: Lawn, distance: F32) -> Bool {
  worm = lawn.worms[middle_worm]
  worm.activity is :tugging(hold)
    and hold.edge == Edge { leaf: 0, point: outline.stalk }
    and (worm.head() - lawn.litter.place_of(hold.edge)).length() < 0.02
    and (worm.head() - worm.burrow() - vec2(distance, 0)).length() < 0.02
}

test "a worm stretches after a leaf that's drawn away, hangs on for a minute, and then hauls it home" {
  var lawn = lawn_with_tug(40)
  expect has_stalk_at(lawn, 100)
  run_for(edit lawn, 60)
  expect has_stalk_at(lawn, 100)

  lawn.let_go()
  expect has_stalk_at(lawn, 100)
  run_for(edit lawn, 20)
  expect lawn.litter.ledger.leaves[0].burrow == middle_worm
  check_leaves(lawn)
}

test "a worm that's about to give up hauls its leaf home once the gardener has held it" {
  var lawn = lawn_with_tug(0)
  lawn.worms[middle_worm].patience = 1
  var untouched = copy lawn
  untouched.let_go()
  for _ in 0..9 { untouched.step(0.1) }
  expect untouched.worms[middle_worm].activity is :tugging(_)
  for _ in 0..2 { untouched.step(0.1) }
  expect untouched.worms[middle_worm].activity is :snapping_back

  lawn.drag_leaf(lawn.litter.leaves[0].at + vec2(40, 0))
  run_for(edit lawn, 2)
  expect has_stalk_at(lawn, 100)
  lawn.let_go()
  run_for(edit lawn, 20)
  expect lawn.litter.ledger.leaves[0].burrow == middle_worm
}

test "no worm that's let win gives up without a rival" {
  set_time_limit(3m)
  var lawn = Lawn(1), won = 0
  run_for(edit lawn, 30)  // By now, the first tugs of war have left many winners tired.
  haulers = lawn.worms.values().filter(worm => {
    :tugging(hold) = worm.activity else return false
    lawn.litter.leaves[hold.edge.leaf].holders == 1
      and (worm.head() - worm.burrow()).length() + 40 < worm.length()
  })

  // These are the 24 that have least strength left.
  for worm in haulers.sorted_by(worm => (worm.patience * 100).to_int_clamped())[..24] {
    :tugging(hold) = worm.activity else panic("it's hauling")
    var trial = copy lawn
    at = trial.litter.leaves[hold.edge.leaf].at
    trial.take_leaf(at)
    if not trial.litter.is_held(hold.edge.leaf) { continue }
    trial.drag_leaf(at + (worm.head() - worm.burrow()).normalize_or_zero() * 40)
    run_for(edit trial, 2)
    trial.let_go()

    var has_rival = false
    while trial.worms[worm.id].activity is :tugging(_) and not has_rival {
      trial.step(0.1)
      has_rival = trial.litter.leaves[hold.edge.leaf].holders > 1
    }

    if has_rival { continue }
    expect trial.litter.ledger.leaves[hold.edge.leaf].burrow == worm.id
    won += 1
  }

  expect won >= 8
}

test "a worm hangs on to its full length, and snaps back when the leaf is drawn beyond that" {
  expect has_stalk_at(lawn_with_tug(89.9), 149.9)
  lawn = lawn_with_tug(90.1)
  expect lawn.worms[middle_worm].activity is :snapping_back and lawn.litter.is_held(0)
}

test "a footstep startles a worm off a held leaf, and the gardener still holds it" {
  var lawn = lawn_with_tug(40)
  at = lawn.litter.leaves[0].at
  lawn.tread(stamp_at(at + vec2(200, 0)))
  for _ in 0..5 { lawn.step(0.1) }
  expect lawn.worms[middle_worm].activity is :snapping_back
  run_for(edit lawn, 1)
  expect not lawn.worms[middle_worm].is_out()
  expect lawn.litter.is_held(0) and lawn.litter.leaves[0].at == at
}

test "a lawn whose leaves are each taken and let go goes on as if they never had been" {
  var lawn = Lawn(1)
  run_for(edit lawn, 20)
  var untouched = copy lawn
  for id in untouched.litter.loose[..200] {
    lawn.take_leaf(lawn.litter.leaves[id].at)
    expect lawn.litter.grasp is not none
  }

  lawn.let_go()
  run_for(edit lawn, 5)
  run_for(edit untouched, 5)
  expect lawn == untouched
}

test "the rules hold while the gardener pulls against worms all over the lawn" {
  set_time_limit(3m)
  var lawn = Lawn(1), dice = Dice(7), hung_on = 0, torn_off = 0
  var births = births_on(lawn)
  run_for(edit lawn, 15)
  for round in 0..100 {
    hauled = lawn.litter.loose.filter(id => lawn.litter.leaves[id].holders > 0)
    at = lawn.litter.leaves[hauled[round * 37 % hauled.size]].at
    lawn.take_leaf(at)
    grasp = lawn.litter.grasp else panic("a leaf lies there")
    before = copy lawn
    lawn.drag_leaf(at + dice.within(120))
    for id, leaf in lawn.litter.leaves {
      expect id == grasp.leaf or leaf == before.litter.leaves[id]
    }

    check_worms(lawn, edit births)
    rivals = lawn.worms.values().filter(worm => worm.is_tugging_with_gardener(lawn.litter))
    hung_on += rivals.size
    torn_off += before.worms.count((_, worm) => worm.is_tugging_with_gardener(before.litter))
      - rivals.size
    left_at = lawn.litter.leaves[grasp.leaf].at
    for _ in 0..5 { lawn.step(0.1) }
    expect lawn.litter.leaves[grasp.leaf].at == left_at
    expect rivals.all(worm => lawn.worms[worm.id].head() == worm.head())
    check_leaves(lawn)
    if dice.chance(0.5) { lawn.let_go() }
  }

  expect hung_on > 30 and torn_off > 10
}
