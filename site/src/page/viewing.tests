// Moving the view and the lantern, and following a worm.
import shading { Vec2, direction, vec2 }
import test_tabs { BrowserTab, TestColor, css, wait }
import ../garden/worm { Worm }
import ../picture/worms
import ../watching
import ../world { World }
import ./driving { drag, figures, let_pass, open_lawn, open_without_gpu, point_to }
import ./looking {
  color_of, expect_mostly, is_autumnal, is_green, is_under_leaves, open_grass, places_of_leaves,
}
import ./twin { follow_on_twin, twin_after }

with test_tabs

// Pauses the night, and says how many milligrams a drag of 450 pixels scatters. That's about 20,000
// at first, and four times as many when the view is at its widest.
fn weigh_a_drag(tab: BrowserTab) -> Int {
  if tab.attribute("Pause", "aria-pressed") != "true" { tab.click("Pause") }
  tab.click("Scatter")
  wait(300ms)
  before = figures(tab)[3]
  drag(tab, vec2(250, 400), vec2(700, 400))
  wait(300ms)
  figures(tab)[3] - before
}

// Presses Follow during a pause, on the page and on its twin, and waits for the view to get there.
fn follow(tab: BrowserTab, edit world: World) -> Worm {
  tab.set_gpu_drawing(false)
  tab.click("Follow")
  let_pass(tab, 6s)
  follow_on_twin(edit world)
}

fn is_violet(color: TestColor) -> Bool { color.b > 200 and color.r > 150 and color.g < 100 }

// Darker than a worm in the open, and bluer than a leaf, though the leaf's red still shows in it.
fn is_dusky(color: TestColor) -> Bool {
  color.b > 55 and color.g < min(color.b + 20, 140) and color.b + 30 < color.r < 225
}

fn slime_of(worm: Worm, world: World) -> List<Vec2> {
  :tugging(hold) = worm.activity else return []
  hold.memory.felt.map(touch => world.lawn.litter.leaves[hold.edge.leaf].place_of(touch.point))
}

// Places along a worm from its hole to its head, apart from those that its marks would cover.
fn places_along(worm: Worm) -> List<Vec2> {
  List
    .filled_by(12, step => worms.pose_of(worm).spine(F32(step + 1) / 13))
    .filter(
      at => ((at - worm.burrow()).length() - 10).abs() > 1.5 and (at - worm.head()).length() > 11
    )
}

test "the lantern follows the pointer" {
  set_time_limit(20m)
  tab = open_lawn()
  tab.click("Pause")
  let_pass(tab, 200ms)
  before = tab.color_at(css("canvas"), 880.0, 480.0)
  point_to(tab, vec2(880, 480))
  let_pass(tab, 1s)
  expect tab.color_at(css("canvas"), 880.0, 480.0).r > before.r * 5 / 4
}

test "dragging slides the lawn, and a key zooms in" {
  set_time_limit(20m)
  tab = open_lawn()
  tab.click("Look")
  drag(tab, vec2(300, 300), vec2(700, 400))
  tab.press("+")
  let_pass(tab, 200ms)

  var world = twin_after(250ms)
  world.camera.pan(vec2(400, 100))
  world.camera.zoom(2, vec2(480, 300))
  expect_mostly(tab, world, places_of_leaves(world), is_autumnal)
  expect_mostly(tab, world, open_grass(world), is_green)
}

test "the wheel zooms in and out" {
  set_time_limit(20m)
  tab = open_lawn()
  tab.click("Pause")
  for _ in 0..3 { tab.scroll_by(css("canvas"), 0.0, -100.0) }
  tab.scroll_by(css("canvas"), 0.0, 100.0)
  let_pass(tab, 200ms)

  // Each notch magnifies by 1.35, and a test's wheel turns over the middle of the canvas.
  var world = twin_after(50ms)
  world.camera.zoom(1.35 * 1.35, vec2(480, 300))
  expect_mostly(tab, world, places_of_leaves(world), is_autumnal)
  expect_mostly(tab, world, open_grass(world), is_green)
}

test "a key zooms out after a click on Hurry" {
  set_time_limit(20m)
  expect weigh_a_drag(open_without_gpu()) < 30_000

  tab = open_without_gpu()
  tab.click("Hurry")
  tab.press("0")
  expect weigh_a_drag(tab) > 50_000
}

test "the view's keys work whichever button has the focus" {
  set_time_limit(20m)
  tab = open_without_gpu()
  buttons = tab.texts(css("button"))
  expect buttons.size == 9
  for button in buttons {
    tab.reload()
    tab.press_in(button, "0")
    expect weigh_a_drag(tab) > 50_000
  }
}

test "following a worm closes in on it, says what it's doing, and marks its reach and its touches" {
  set_time_limit(20m)
  tab = open_lawn()
  wait(22s)  // By now, the worm that's picked has felt enough points for a fair sample.
  tab.click("Pause")
  var world = twin_after(22_050ms)
  worm = follow(tab, edit world)
  expect world.camera.span < 500 and (world.camera.center - worm.head()).length() < 70
  expect tab.texts(css(".caption")) == [watching.describe(worm, world.lawn)]

  ring = List.filled_by(24, turn => worm.burrow() + direction(F32(turn)) * worm.length())
  expect_mostly(tab, world, ring, color => color.b > 150)

  beads = slime_of(worm, world)
  expect_mostly(tab, world, beads, is_violet)

  // They're over twice as wide as dew or another worm's beads, which are nearly white.
  expect_mostly(tab, world, beads.map(at => at + vec2(1.5, 0)), is_violet)
  others = world.lawn.worms.values().flat_map(other => slime_of(other, world))
  apart = others.filter(at => beads.all(bead => (bead - at).length() > 12))
  expect_mostly(tab, world, apart, color => not is_violet(color))
}

test "a watched worm shows through the leaves that cover it, until another is watched" {
  set_time_limit(20m)
  tab = open_lawn()
  wait(10s)
  tab.click("Pause")
  var world = twin_after(10_050ms)
  first = follow(tab, edit world)
  expect is_under_leaves(world, first, 1) and places_along(first).size >= 4
  for place in places_along(first) { expect is_dusky(color_of(tab, world, place)) }

  second = follow(tab, edit world)
  expect second.id != first.id and is_under_leaves(world, second, 1)
  for place in places_along(second) { expect is_dusky(color_of(tab, world, place)) }
  for place in places_along(first) {
    color = color_of(tab, world, place)
    expect is_autumnal(color) and not is_dusky(color)
  }
}
