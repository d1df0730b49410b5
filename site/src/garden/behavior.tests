import shading { vec2 }
import ../rules/body { Body, Spot }
import ../rules/ledger { BurrowId }
import ./fixtures { cherry_leaf, litter_of }
import ./leaf { Leaf }
import ./outline
import ./species { Species }

// A few worms around one cherry leaf. At its usual size, its stalk ends at (450, 500) and its tip
// is at (550, 500).
data Patch { worms: List<Worm>, litter: Litter, dice: Dice }

fn patch_with(worms: List<Worm>, seed: u32, radius: F32 = 50, species: Species = :cherry) -> Patch {
  leaf = Leaf { ..cherry_leaf(vec2(500, 500)), species, radius }
  Patch { worms, litter: litter_of([leaf]), dice: Dice(seed) }
}

// A worm that's 130 mm long, and is on its way to `goal`.
fn worm_at(id: BurrowId, x: Int, y: Int, goal: Vec2) -> Worm {
  body = Body(Spot { x: x * 100, y: y * 100 }, 13_000)
  Worm {
    id,
    body,
    first_length: body.length,
    girth: 8,
    hole: 100,
    phase: F32(id),
    activity: :searching(goal),
    patience: 10,
  }
}

fn Patch.run_until(edit self, is_done: fn(Patch) -> Bool) -> Bool {
  for _ in 0..60 * 30 {
    @litter.step(1.0 / 30.0)
    for edit worm in @worms { step(edit worm, edit @litter, 1.0 / 30.0, edit @dice) }
    if is_done(self) { return true }
  }

  false
}

test "a worm that meets a leaf's broad side feels its way to an end" (seed: u32) {
  var patch = patch_with([worm_at(0, 500, 590, vec2(500, 530))], seed)
  expect patch.run_until(now => now.worms[0].activity is :gripping(_))

  :gripping(hold) = patch.worms[0].activity else panic("it isn't gripping")
  expect hold.memory.felt.size >= 8 and hold.memory.felt[0].width > 150
  expect hold.memory.felt.all(touch => patch.litter.touch(hold.edge).width <= touch.width)
  expect (patch.litter.place_of(hold.edge).x - 500).abs() > 35
}

test "a worm takes the tip when the narrower stalk is out of its reach" (seed: u32) {
  var patch = patch_with([worm_at(0, 640, 500, vec2(540, 520))], seed)
  expect patch.run_until(now => now.worms[0].activity is :gripping(_))

  :gripping(hold) = patch.worms[0].activity else panic("it isn't gripping")
  expect (patch.litter.place_of(hold.edge) - vec2(550, 500)).length() < 1
}

test "a worm leaves a leaf if nothing that it can reach fits its hole" (seed: u32) {
  var patch = patch_with([Worm { ..worm_at(0, 640, 500, vec2(540, 520)), hole: 40 }], seed)
  expect patch.run_until(now => now.worms[0].activity is :feeling(_))
  expect patch.run_until(now => now.worms[0].activity is not :feeling(_))
  expect patch.worms[0].activity is :retreating
}

test "a worm that can only reach the broad side of a small birch leaf leaves it" (seed: u32) {
  // The leaf is 35 mm across, but the tooth at its widest part would fit the hole.
  var patch = patch_with([worm_at(0, 495, 640, vec2(495, 520))], seed, radius: 31, species: :birch)
  expect patch.run_until(now => now.worms[0].activity is :feeling(_))
  expect patch.run_until(now => now.worms[0].activity is not :feeling(_))
  expect patch.worms[0].activity is :retreating
}

test "a hole that takes a small leaf's tip is too narrow for a large one's" (seed: u32) {
  // The tips are 7.6 and 8.4 mm wide.
  worm = Worm { ..worm_at(0, 640, 500, vec2(540, 520)), hole: 78 }
  for (radius, fits) in [(50, true), (55, false)] {
    var patch = patch_with([worm], seed, radius: F32(radius))
    expect patch.run_until(now => now.worms[0].activity is :feeling(_))
    expect patch.run_until(now => now.worms[0].activity is not :feeling(_))
    expect (patch.worms[0].activity is :gripping(_)) == fits
  }
}

// Watches the first worm's head, and not its memory, from when it finds the leaf until it chooses a
// point or gives up. Returns the points that the head came to, in order.
fn Patch.watch_head(edit self) -> List<u8> {
  var visited = List<u8>()
  expect @run_until(now => now.worms[0].activity is :approaching(_))
  while @worms[0].activity is :approaching(_) | :feeling(_) {
    _ = @run_until(_ => true)
    for point in 0..u8(outline.of(@litter.leaves[0].species).size) {
      is_there = (@litter.leaves[0].place_of(point) - @worms[0].head()).length() < 0.008
      if is_there and visited.last() != point { visited.push(point) }
    }
  }

  visited
}

fn Patch.width_at(self, point: u8) -> Int { @litter.touch(Edge { leaf: 0, point }).width }

test "a worm grips the narrowest point that its head came to, and remembers each one" (
  species: Species,
  seed: u32,
) {
  var dice = Dice(seed), litter = Litter()
  litter.add(Leaf(species, vec2(500, 500), edit dice))
  heading = direction(dice.between(0, tau))
  first = litter.leaves[0].place_of(u8(Int(seed) % outline.of(species).size))
  burrow = first + heading * dice.between(20, 105)
  worm = worm_at(0, burrow.x.to_int_clamped(), burrow.y.to_int_clamped(), first)
  var patch = Patch { worms: [worm], litter, dice }

  visited = patch.watch_head()
  narrowest = visited.map(point => patch.width_at(point)).min() else panic("it felt nothing")
  best = visited.last_where(point => patch.width_at(point) == narrowest) else panic("it was felt")
  will_do = narrowest <= 100 and patch.litter.leaves[0].is_end(best)
  expect (patch.worms[0].activity is :gripping(_)) == will_do
  :gripping(hold) = patch.worms[0].activity else return
  expect visited.has(hold.edge.point) and patch.width_at(hold.edge.point) == narrowest

  // A worm that turns back feels the point where it is a second time, without moving.
  var remembered = List<u8>()
  for touch in hold.memory.felt {
    if remembered.last() != touch.point { remembered.push(touch.point) }
  }

  expect remembered == visited
}

test "a worm whose stride is rounded onto a point has arrived there" {
  var worm = worm_at(0, 500, 500, Vec2.zero())
  expect worm.creep_toward(vec2(510, 500), 9.998) and worm.head() == vec2(510, 500)
}

test "a worm drags a leaf home, stands it up, and in time turns it all into castings" {
  var patch = patch_with([worm_at(5, 500, 590, vec2(500, 530))], 1)
  expect patch.run_until(now => now.litter.tufts.any(tuft => tuft.uprightness() == 1))
  expect patch.litter.loose.is_empty() and patch.litter.tufts[0].at == vec2(500, 590)
  expect 100 < patch.litter.ledger.tally().underground < 200

  for _ in 0..340 { patch.litter.step(1) }
  expect patch.litter.tufts.is_empty() and patch.litter.ledger.castings[5] == 600
}

// Worms 1 and 2 have their holes in line with the leaf, at these values of x. Each already has hold
// of the nearer end.
fn patch_tugged_from(holes: [Int]) -> Patch {
  var patch = patch_with([], 1)

  // `edge_near` only finds a leaf once a step has sorted it into its cell.
  patch.litter.step(0)
  for index, x in holes {
    end = if x < 500 { vec2(450, 500) } else { vec2(550, 500) }
    edge = patch.litter.edge_near(end) else panic("there's no leaf there")
    hold = Hold { memory: Memory(patch.litter.touch(edge)), edge }
    patch.worms.push(Worm {
      ..worm_at(index + 1, x, 500, end),
      activity: :tugging(hold),
      patience: 99,
    })
  }

  patch
}

test "the stouter worm wins a tug of war, when the other is stretched to its full length" {
  var patch = patch_tugged_from([350, 650])
  patch.worms[0].girth = 6.5
  patch.worms[1].girth = 10
  expect patch.run_until(now => now.litter.leaves[0].holders == 2)
  expect patch.run_until(now => now.worms[0].activity is :snapping_back)
  expect 128 < (patch.worms[0].head() - vec2(350, 500)).length() <= 130

  expect patch.run_until(now => not now.litter.tufts.is_empty())
  expect patch.litter.ledger.leaves[0].burrow == 2
}

test "when two worms get a leaf home in the same step, only one has it" {
  var patch = patch_tugged_from([450, 550])
  expect patch.run_until(_ => true)
  expect patch.litter.tufts.map(tuft => tuft.burrow) == [1]
  expect patch.worms[0].activity is :feeding and patch.worms[1].activity is :snapping_back
}

test "a worm finds a leaf that the gardener holds, feels along it and grips an end" (seed: u32) {
  var patch = patch_with([worm_at(0, 500, 560, vec2(500, 530))], seed)
  patch.litter.take_leaf(vec2(500, 500))
  before = copy patch.litter.leaves[0]
  expect patch.run_until(now => now.worms[0].activity is :feeling(_))
  expect patch.run_until(now => now.worms[0].activity is :tugging(_))
  expect not patch.run_until(now => now.worms[0].activity is not :tugging(_))

  :tugging(hold) = patch.worms[0].activity else panic("it isn't tugging")
  leaf = patch.litter.leaves[0]
  expect hold.memory.felt.size >= 8 and leaf.is_end(hold.edge.point)
  expect leaf.at == before.at and leaf.angle == before.angle

  patch.litter.let_go()
  expect patch.run_until(now => not now.litter.tufts.is_empty())
}

test "rivals don't tire of a leaf that the gardener holds, and fight on when it's let go" {
  var patch = patch_tugged_from([350, 650])
  patch.worms[0].patience = each<F32>(2, 0)
  patch.litter.take_leaf(vec2(500, 500))
  expect not patch.run_until(now => now.worms.any(worm => worm.activity is not :tugging(_)))
  expect patch.worms[0].patience >= 48 and patch.worms[1].patience == 99

  patch.litter.let_go()
  expect patch.run_until(now => not now.litter.tufts.is_empty())
  expect patch.litter.ledger.leaves[0].burrow == 2
}

// How many steps the first worm goes on tugging for, if no time passes for the leaf, so that it
// never comes home.
fn Patch.endurance(self, rivals: u16, seconds: F32) -> Int {
  var stuck = copy self, steps = 0
  while stuck.worms[0].activity is :tugging(_) {
    for _ in 0..rivals { stuck.litter.tug(Edge { leaf: 0, point: 0 }, Vec2.zero()) }
    stuck.litter.step(0)  // This counts the leaf's holders, and doesn't move it.
    step(edit stuck.worms[0], edit stuck.litter, seconds, edit stuck.dice)
    steps += 1
  }

  steps
}

// The gardener holds the leaf for so many steps, and lets go.
fn Patch.hold(edit self, steps: Int, seconds: F32) {
  @litter.take_leaf(vec2(500, 500))
  for _ in 0..steps {
    @litter.step(seconds)
    for edit worm in @worms { step(edit worm, edit @litter, seconds, edit @dice) }
  }

  @litter.let_go()
}

fn patch_just_gripped(seed: u32) -> Patch {
  var patch = patch_with([worm_at(0, 500, 590, vec2(500, 530))], seed)
  expect patch.run_until(now => now.worms[0].activity is :tugging(_))
  patch
}

test "a worm that has hung on for a second outlasts any that has just gripped, however tired it was" (
  seed: u32,
  other_seed: u32,
  tenths_left: u8,
  extra_steps: u8,
) {
  (steps_a_second, rivals) = (each(60, 10), each<u16>(0, 1))
  seconds = 1 / F32(steps_a_second)
  var tired = patch_just_gripped(seed)
  tired.worms[0].patience = F32(tenths_left) / 10 - 0.2
  tired.hold(steps_a_second + extra_steps, seconds)
  expect tired.endurance(rivals, seconds)
    >= patch_just_gripped(other_seed).endurance(rivals, seconds)
}

test "a tug of war between equals still has a winner after the gardener has held the leaf" {
  var patch = patch_tugged_from([400, 600])
  for edit worm in patch.worms { worm.patience = 5 }
  patch.hold(20, 0.1)
  expect patch.run_until(now => now.worms.any(worm => worm.activity is not :tugging(_)))
  expect patch.worms.any(worm => worm.activity is :tugging(_))
}

test "a worm gains nothing from holds of under a second, even if they add up to more" {
  var patch = patch_just_gripped(1)
  patch.worms[0].patience = 5
  var unheld = copy patch
  for _ in 0..3 {
    patch.hold(59, 1.0 / 60.0)
    step(edit patch.worms[0], edit patch.litter, 1.0 / 60.0, edit patch.dice)
    step(edit unheld.worms[0], edit unheld.litter, 1.0 / 60.0, edit unheld.dice)
  }

  expect patch.worms[0].patience == unheld.worms[0].patience
}

test "a worm can't take in a leaf that the gardener holds over its hole" {
  var patch = patch_tugged_from([450])
  patch.litter.take_leaf(vec2(500, 500))
  expect not patch.run_until(now => now.worms[0].activity is not :tugging(_))
  expect patch.litter.loose == [0] and patch.worms[0].leaves_taken == 0

  patch.litter.let_go()
  expect patch.run_until(_ => true)
  expect patch.litter.tufts.size == 1 and patch.worms[0].leaves_taken == 1
}
