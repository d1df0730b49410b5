// Pulling a leaf on the page, and each way of letting go.
import shading { Vec2, direction, vec2 }
import test_tabs { BrowserTab, css, wait }
import ../watching
import ../world { World }
import ./driving {
  caption_soon, drag, figures, let_pass, open_lawn, open_without_gpu, pause_on_tug_of_war, point_to,
  visit_another_tab,
}
import ./looking { expect_mostly, is_autumnal, is_bare, is_green, open_grass }
import ./twin { follow_on_twin, pixel_of, twin_after }

with test_tabs

// A few places well inside the blade of the leaf that the gardener holds.
fn places_on_held_leaf(world: World) -> List<Vec2> {
  grasp = world.lawn.litter.grasp else panic("no leaf is held")
  leaf = world.lawn.litter.leaves[grasp.leaf]
  List.filled_by(6, step => leaf.at + direction(leaf.angle) * (leaf.radius * F32(step) / 10))
}

// Pauses on a followed worm that's in a tug of war, and chooses Pull. Returns the pixel at the
// middle of its leaf, and another that's 20 pixels nearer to its hole.
fn prepare_to_pull(tab: BrowserTab) -> (Vec2, Vec2) {
  pause_on_tug_of_war(tab)
  tab.click("Pull")

  var world = twin_after(14_050ms)
  worm = follow_on_twin(edit world)
  :tugging(hold) = worm.activity else panic("it isn't tugging")
  from = pixel_of(world, world.lawn.litter.leaves[hold.edge.leaf].at)
  (from, from + (worm.burrow() - worm.head()).normalize_or_zero() * 20)
}

fn is_pulling_back(tab: BrowserTab) -> Bool {
  wait(300ms)
  tab.has_text(css(".caption"), "A tug of war with you")
}

// The pixels of the head and the leaf of a worm that's hauling alone, on top and clear of the
// panels.
fn lone_hauler(world: World) -> (Vec2, Vec2) {
  var litter = copy world.lawn.litter
  for _, worm in world.lawn.worms {
    :tugging(hold) = worm.activity else continue
    leaf = litter.leaves[hold.edge.leaf]
    (head, middle) = (pixel_of(world, worm.head()), pixel_of(world, leaf.at))
    if leaf.holders > 1 or not [head, middle].all(at => 0 < at.x < 600 and 320 < at.y < 440) {
      continue
    }

    litter.take_leaf(leaf.at)
    is_alone = watching.worm_at(world.lawn, leaf.at) is none
    if litter.is_held(hold.edge.leaf) and is_alone { return (head, middle) }
  }

  panic("no worm is hauling alone")
}

test "a pulled leaf is drawn under the pointer during a pause, and the figures don't change" {
  set_time_limit(20m)
  tab = open_lawn()
  tab.click("Pause")
  tab.click("Pull")
  wait(300ms)
  (before, unpulled) = (figures(tab), twin_after(50ms))
  var world = copy unpulled
  world.obey(:take_leaf(vec2(480, 300), 0.0))
  to = open_grass(unpulled)
      .map(place => pixel_of(world, place).map(pixels => pixels.round()))
      .first_where(pixel => {
        world.obey(:drag_leaf(pixel))
        places_on_held_leaf(world).all(place => is_bare(unpulled, place))
      })
    else panic("there's no room for the leaf")

  drag(tab, vec2(480, 300), to)
  let_pass(tab, 300ms)
  expect figures(tab) == before
  expect_mostly(tab, world, places_on_held_leaf(world), is_autumnal)
  expect_mostly(tab, world, open_grass(world), is_green)
}

test "a worm pulls against the mouse for a minute, and Space startles it but doesn't let go" {
  set_time_limit(20m)
  tab = open_lawn()
  (from, to) = prepare_to_pull(tab)
  tab.click("Hurry")
  point_to(tab, from)
  tab.pointer_down()
  point_to(tab, to)
  let_pass(tab, 10s)
  tab.set_gpu_drawing(false)
  expect is_pulling_back(tab)

  tab.press("space")  // The press has taken the focus from Hurry.
  wait(150ms)
  tab.press_in("Pause", "enter")
  let_pass(tab, 300ms)
  expect tab.has_text(css(".caption"), "Resting in its burrow.")

  // The leaf still comes with the pointer, and covers the grass there.
  x = [100.0, 200.0, 300.0, 700.0, 800.0].first_where(
    across => is_green(tab.color_at(css("canvas"), across, 400.0))
  ) else panic("there's no grass")
  point_to(tab, vec2(F32(x), 400))
  let_pass(tab, 200ms)
  color = tab.color_at(css("canvas"), x, 400.0)
  expect is_autumnal(color) and not is_green(color)
}

test "the worms haul on when a leaf that was held still is let go, by a mouse or by a finger" {
  set_time_limit(20m)
  for is_finger in [false, true] {
    tab = open_lawn()
    (on_leaf, _) = prepare_to_pull(tab)
    tab.click("Pause")
    if is_finger {
      tab.finger_down(css("canvas"), on_leaf.x, on_leaf.y)
    } else {
      point_to(tab, on_leaf)
      tab.pointer_down()
    }

    wait(10s)
    expect tab.has_text(css(".caption"), "A tug of war with you and 1 neighbor")
    if is_finger { tab.finger_up() } else { tab.pointer_up() }
    wait(500ms)
    expect tab.has_text(css(".caption"), "A tug of war with 1 neighbor")
    tab.close()
  }
}

test "a press on a leaf is timed by the gardener's clock, during a pause and during Hurry" {
  set_time_limit(20m)
  tab = open_lawn()
  (on_leaf, _) = prepare_to_pull(tab)
  point_to(tab, on_leaf)
  tab.pointer_down()
  wait(700ms)
  tab.pointer_up()
  expect caption_soon(tab) == ["A tug of war with 1 neighbor, over a birch leaf!"]

  tab.click("Hurry")
  point_to(tab, on_leaf)
  tab.pointer_down()
  wait(300ms)
  expect tab.has_text(css(".caption"), "A tug of war with you")
  tab.pointer_up()
  wait(150ms)
  tab.click("Pause")
  wait(300ms)
  expect tab.has_text(css(".caption"), "Resting in its burrow.")
}

type Release = lift | second_finger | finger_on_buttons | another_tool | interruption

test "the leaf is let go by a lift, a second finger, another tool or an interruption" {
  set_time_limit(20m)
  tab = open_lawn()
  (from, to) = prepare_to_pull(tab)
  for release in Release.all {
    tab.click("Pull")
    tab.finger_down(css("canvas"), from.x, from.y)
    tab.finger_move(css("canvas"), to.x, to.y)
    tab.finger_move(css("canvas"), from.x, from.y)
    tab.press_in("Pull", "enter")
    expect is_pulling_back(tab)

    match release {
      :lift => tab.finger_up()
      :second_finger => tab.finger_down(css("canvas"), to.x, to.y, finger: 2)
      :finger_on_buttons => tab.finger_down(css(".controls"), 20.0, 20.0, finger: 2)
      :another_tool => tab.press_in("Rake", "enter")
      :interruption => tab.cancel_touch()
    }

    expect not is_pulling_back(tab) and tab.has_text(css(".caption"), "A tug of war with ")
    if release is not :lift | :interruption { tab.cancel_touch() }
  }
}

test "going to another tab lets go of a leaf, and the next press takes it again" {
  set_time_limit(20m)
  tab = open_without_gpu()
  wait(14s)
  tab.click("Pause")
  tab.click("Pull")
  (head, leaf) = lone_hauler(twin_after(14_050ms))
  for _ in 0..2 {
    point_to(tab, head)
    point_to(tab, leaf)
    tab.pointer_down()
    point_to(tab, leaf.mix(head, -0.3))
    point_to(tab, leaf)
    expect is_pulling_back(tab)

    visit_another_tab(tab)
    expect not is_pulling_back(tab) and tab.has_text(css(".caption"), "Hauling ")

    // This would tear the leaf from the worm, if it came too.
    point_to(tab, leaf + vec2(300, 0))
    tab.pointer_up()
  }

  point_to(tab, head)
  expect caption_soon(tab)[0].starts_with("Hauling ")
}

test "a rake that's chosen in the middle of a pull doesn't sweep the leaf on" {
  set_time_limit(20m)
  tab = open_lawn()
  (from, to) = prepare_to_pull(tab)
  point_to(tab, from)
  tab.pointer_down()
  point_to(tab, to)
  expect is_pulling_back(tab)

  tab.press_in("Rake", "enter")
  point_to(tab, vec2(950, 10))
  expect not is_pulling_back(tab) and tab.has_text(css(".caption"), "A tug of war with ")
}
