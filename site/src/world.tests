import ./page/twin { pixel_of, watched_worm }

test "a walk leaves evenly spaced prints, left and right in turn" {
  var world = World()
  world.obey(:start_drag(vec2(100, 300)))
  for x in 101..=900 { world.obey(:sweep(:walk, vec2(F32(x), 300))) }

  steps = world.lawn.footsteps
  expect steps.size == 4
  for index in 1..steps.size {
    expect steps[index].is_left != steps[index - 1].is_left
    expect (steps[index].at.x - steps[index - 1].at.x).is_near(270, 0.1)
    expect (steps[index].at.y < world.camera.center.y) == steps[index].is_left
  }
}

fn leaves_near_middle(world: World, radius: F32) -> Int {
  litter = world.lawn.litter
  litter.loose.count(id => (litter.leaves[id].at - world.camera.center).length() < radius)
}

test "a rake clears its path, and makes no leaf vanish" {
  var world = World()
  expect leaves_near_middle(world, 60) > 1
  world.obey(:start_drag(vec2(400, 300)))
  world.obey(:sweep(:rake, vec2(800, 300)))
  expect leaves_near_middle(world, 60) == 0
  expect leaves_near_middle(world, 700) == leaves_near_middle(World(), 700)
}

test "shaking the tree brings a shower of leaves down in view" {
  var world = World()
  world.obey(:shake_tree)
  for _ in 0..50 { world.step(0.1) }
  expect 150 < leaves_near_middle(world, 800) - leaves_near_middle(World(), 800) < 190
}

// What a person can do. picture/leaves.tests does these too.
pub type Deed =
  | point
  | stamp
  | tap(tenths: u8)
  | take_leaf
  | take_and_drag_leaf
  | let_go
  | pull_leaf
  | sweep(Sweep)
  | zoom(u8)
  | shake_tree
  | follow
  | wait(is_hurried: Bool)

// `x` and `y` run a little past the window's edges. Drags go there from its middle.
pub fn do_deed(edit world: World, deed: Deed, x: u8, y: u8) {
  (middle, at) = (vec2(480, 300), (vec2(F32(x), F32(y)) / 220 - 0.05) * world.camera.window)
  match deed {
    :point => world.obey(:point(at))
    :stamp => world.obey(:stamp(at))
    :tap(tenths) => world.obey(:lift_in_place(at, F64(tenths) * 100.0))
    :take_leaf => world.obey(:take_leaf(at, 0.0))
    :take_and_drag_leaf => {
      world.obey(:take_leaf(middle, 0.0))
      world.obey(:start_drag(middle))
      world.obey(:drag_leaf(at))
    }
    :let_go => world.obey(:let_go)
    :pull_leaf => world.obey(:pull_leaf(middle, at, 0.0))
    :sweep(sweep) => {
      world.obey(:start_drag(middle))
      world.obey(:sweep(sweep, at))
    }
    :zoom(tenths) => world.obey(:move_view(at, at - middle, F32(tenths) / 10))
    :shake_tree => world.obey(:shake_tree)
    :follow => world.obey(:follow_a_worm)
    :wait(is_hurried) => for _ in 0..10 {
      world.step(1.0 / 60.0, if is_hurried { 6.0 } else { 1.0 })
    }
  }
}

// A panic in a frame would stop the world for good.
test "no run of orders stops the world, or loses any leaf matter" (deeds: [(Deed, u8, u8); 14]) {
  set_time_limit(3m)
  var world = World()
  for (deed, x, y) in deeds {
    do_deed(edit world, deed, x, y)
    world.step(1.0 / 60.0, 0.0)
    expect (world.caption() is none) == (world.watched is none)
  }

  litter = world.lawn.litter
  expect litter.ledger.tally().fallen == litter.leaves.sum(leaf => leaf.mass)
}

test "a worm whose leaf is raked far away lets go, even while the night is paused" {
  var world = World()
  for _ in 0..150 { world.step(0.1) }
  world.obey(:follow_a_worm)
  for _ in 0..300 { world.step(1.0 / 60.0, 0.0) }
  expect world.caption()?.starts_with("A tug of war") == true

  world.obey(:start_drag(vec2(400, 300)))
  world.obey(:sweep(:rake, vec2(1400, 300)))
  expect world.caption()?.starts_with("Snapping back! This worm is ") == true
}

test "a worm that's pulling against the gardener stays watched as the pointer passes others" {
  var world = World()
  for _ in 0..150 { world.step(0.1) }
  world.obey(:follow_a_worm)
  rival = watched_worm(world)
  :tugging(hold) = rival.activity else panic("it isn't tugging")
  world.obey(:take_leaf(pixel_of(world, world.lawn.litter.leaves[hold.edge.leaf].at), 0.0))
  world.obey(:start_drag(vec2(480, 300)))

  other = watching.best_near(world.lawn, rival.head(), rival.id) else panic("there's no other")
  passing = Order.point(pixel_of(world, world.lawn.worms[other].head()))
  world.obey(passing)
  expect world.watched == rival.id
  expect world.caption()?.starts_with("A tug of war with you") == true

  world.obey(:let_go)
  world.obey(passing)
  expect world.watched == other
}

// A fresh world, a few steps before a hatchling that's out on the grass comes home and leaves.
fn world_with_leaver() -> (World, BurrowId) {
  var world = World()
  while world.lawn.left == 0 { world.step(0.1) }
  for _ in 0..100 {
    var later = copy world.lawn
    for _ in 0..5 { later.step(0.1) }
    for id, worm in world.lawn.worms {
      if worm.is_out() and not later.worms.has(id) { return (world, id) }
    }

    world.lawn = later
  }

  panic("no worm left as it came home")
}

test "Follow goes on to another worm when its own leaves" {
  set_time_limit(3m)
  var (world, leaver) = world_with_leaver()
  (world.watched, world.is_following) = (leaver, true)
  while world.lawn.worms.has(leaver) {
    expect world.watched == leaver
    world.step(0.1)
  }

  next = world.watched else panic("no worm is watched")
  expect next != leaver and world.caption() is not none
  for _ in 0..30 { world.step(0.1, 0.0) }
  expect (world.camera.center - world.lawn.worms[next].head()).length() < 200
}

test "the caption of a worm that's pointed at goes when it leaves, and passes to no hatchling" {
  set_time_limit(3m)
  var (world, leaver) = world_with_leaver()
  world.obey(:point(pixel_of(world, world.lawn.worms[leaver].head())))
  while world.lawn.worms.has(leaver) {
    expect world.watched == leaver
    world.step(0.1)
  }

  hatched = world.lawn.hatched
  while world.lawn.hatched < hatched + 20 {
    expect world.caption() is none
    world.step(0.1)
  }
}
