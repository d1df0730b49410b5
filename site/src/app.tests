import shading { Vec2, direction, vec2 }
import test_tabs { BrowserTab, TestColor, css, open_tab, wait }
import ./garden/worm { Worm, place_of }
import ./page/driving { drag, figures, let_pass, open_lawn, open_without_gpu, point_to }
import ./page/looking { color_of, expect_mostly, is_autumnal, is_bare, is_black, is_clear_of_leaves, is_dark_brown, is_green, is_pale, is_pink, is_under_leaves, open_grass, places_of_leaves, stretched_worms, worm_middles }
import ./page/twin { follow_on_twin, pixel_of, twin_after }
import ./picture/burrows
import ./picture/sprouts
import ./picture/tufts
import ./picture/worms
import ./watching
import ./world { World }

with test_tabs

test "leaves are drawn where they lie, with green grass between them" {
  set_time_limit(20m)
  (tab, world) = (open_lawn(), twin_after(250ms))
  let_pass(tab, 200ms)
  expect_mostly(tab, world, places_of_leaves(world), is_autumnal)
  expect_mostly(tab, world, open_grass(world), is_green)
}

// Adds up the red in a few places on the grass, at this distance from the middle of the window.
fn grass_warmth(tab: BrowserTab, world: World, distance: F32) -> Int {
  ring = List.filled_by(
    99,
    turn => world.camera.center + direction(F32(turn)) * vec2(distance, distance * 0.6),
  )
  ring.filter(place => is_bare(world, place))[..5].sum(place => color_of(tab, world, place).r)
}

test "the grass is brightest under the lantern" {
  set_time_limit(20m)
  (tab, world) = (open_lawn(), twin_after(250ms))
  let_pass(tab, 200ms)
  expect grass_warmth(tab, world, 190) > grass_warmth(tab, world, 640) * 3 / 2
}

test "a browser with no GPU is told so" {
  tab = open_tab("/")
  wait(50ms)
  expect tab.is_visible("This page needs WebGPU.")
}

test "worms are drawn where they've stretched to, and empty burrows are dark" {
  set_time_limit(20m)
  (tab, world) = (open_lawn(), twin_after(4050ms))
  let_pass(tab, 4s)
  expect_mostly(tab, world, worm_middles(world), is_pink)

  holes = world.lawn.worms.values().filter(worm => not worm.is_out()).map(worm => worm.burrow())
  expect_mostly(tab, world, holes.filter(place => is_clear_of_leaves(world, place)), is_black)
}

test "a worm whose hole is covered comes out from under the leaf, and then crosses over others" {
  set_time_limit(20m)
  (tab, world) = (open_lawn(), twin_after(4050ms))
  let_pass(tab, 4s)
  covered = stretched_worms(world).filter(worm => is_under_leaves(world, worm, 0))
  hidden = covered.filter(worm => is_under_leaves(world, worm, 0.3))
  expect_mostly(tab, world, hidden.map(worm => worms.pose_of(worm).spine(0.25)), is_autumnal)

  emerged = covered.filter(worm => is_clear_of_leaves(world, worms.pose_of(worm).spine(0.4)))
  fronts =
    emerged.flat_map(worm => [0.6, 0.7, 0.8].map(along => worms.pose_of(worm).spine(F32(along))))
  expect_mostly(tab, world, fronts.filter(place => not is_clear_of_leaves(world, place)), is_pink)
}

test "leaves that have been pulled in stand up from their burrows" {
  set_time_limit(20m)
  (tab, world) = (open_lawn(is_hurried: true), twin_after(8050ms, is_hurried: true))
  let_pass(tab, 8s)

  standing = world.lawn.litter.tufts.filter(tuft => tuft.uprightness() == 1)
  axes = standing.map(tuft => (tuft.at, tufts.cone_of(tuft, world.lawn.litter).axis(48)))
  expect axes.all(((_, axis)) => axis.y < -0.5)
  middles = axes.map(((base, axis)) => base + axis * 30)
  expect_mostly(tab, world, middles.filter(place => is_clear_of_leaves(world, place)), is_autumnal)
}

test "cocoons and pale young worms are in the opening view within five minutes" {
  set_time_limit(20m)
  (tab, world) = (open_lawn(is_hurried: true), twin_after(25_050ms, is_hurried: true))
  let_pass(tab, 25s)
  expect_mostly(
    tab,
    world,
    world.lawn.cocoons.map(laid => place_of(laid.at)),
    color => is_pale(color) and color.b > 200,
  )

  // The young hatch under the drifts, and show once they've cleared those.
  let_pass(tab, 15s)
  later = twin_after(40_050ms, is_hurried: true)
  out = stretched_worms(later).filter(worm => not is_under_leaves(later, worm, 0.6))
  middles = out.map(worm => (worm.was_hatched(), worms.pose_of(worm).spine(0.6)))
  expect_mostly(
    tab,
    later,
    middles.filter(((is_young, _)) => is_young).map(((_, at)) => at),
    is_pale,
  )
  expect_mostly(
    tab,
    later,
    middles.filter(((is_young, _)) => not is_young).map(((_, at)) => at),
    color => not is_pale(color),
  )
}

test "where the carpet was thick, there are castings, dark earth, clover and toadstools" {
  set_time_limit(20m)
  (tab, world) = (open_lawn(is_hurried: true), twin_after(60_050ms, is_hurried: true))
  let_pass(tab, 60s)

  all = world.lawn.soil.heaps.map(heap => burrows.burrow_of(heap, world.lawn))
  rich = all
    .filter(burrow => burrow.richness > 0.5)
    .sorted_by(burrow => (burrow.at - world.camera.center).length().to_int_clamped())
  heaps = rich.map(burrow => burrow.heap()).filter(place => is_bare(world, place))
  plants = sprouts.around(all)
  earth = rich
    .flat_map(burrow => List.filled_by(6, turn => burrow.at + direction(F32(turn)) * 26))
    .filter(place => is_bare(world, place))
    .filter(
      place => plants.all(plant => (plant.at - place).length() > plant.radius * plant.kind.room)
    )
    .filter(place => all.all(burrow => (burrow.heap() - place).length() > 30))
  expect_mostly(tab, world, earth, is_dark_brown)

  // A heap is all bright crumbs and black cracks, where the earth around it is even.
  expect roughness(tab, world, heaps[..5]) > 2 * roughness(tab, world, earth[..5])

  grown = plants.filter(sprout => sprout.radius > 6)
  leaflets = grown
    .filter(sprout => sprout.kind == :clover)
    .map(sprout => sprout.at + direction(sprout.quirk * -20) * 5)
    .filter(place => is_bare(world, place))
  expect_mostly(tab, world, leaflets, is_green)

  // Toadstools are few, and the window's edges are dim, so bring a patch of them to the middle.
  caps = grown.filter(sprout => sprout.kind == :toadstool).map(sprout => sprout.at)
  patch = caps
      .filter(cap => (cap - world.camera.center).length() < 400)
      .max_by(cap => caps.count(other => (other - cap).length() < 250))
    else panic("there are no toadstools in view")
  slide = (vec2(480, 300) - pixel_of(world, patch)).map(pixels => pixels.round())
  tab.set_gpu_drawing(false)
  tab.click("Pause")
  tab.click("Look")
  drag(tab, vec2(480, 300), vec2(480, 300) + slide)
  let_pass(tab, 200ms)

  var closer = copy world
  closer.camera.pan(slide)
  expect_mostly(tab, closer, caps, color => color.g > 170 and color.b > 140)
}

// Places all over the window where the ground has no heap, hole or sprout on it.
fn open_ground(world: World) -> List<Vec2> {
  all = world.lawn.soil.heaps.map(heap => burrows.burrow_of(heap, world.lawn))
  plants = sprouts.around(all)
  List
    .filled_by(48 * 30, n => world.camera.place_under(vec2(F32(n % 48), F32(n / 48)) * 20))
    .filter(place => is_bare(world, place))
    .filter(
      place => plants.all(plant => (plant.at - place).length() > plant.radius * plant.kind.room)
    )
    .filter(place => all.all(burrow => (burrow.heap() - place).length() > 25))
}

test "where the drifts lay there's dark earth at minute nine, and lusher grass at minute thirty" {
  set_time_limit(45m)
  (tab, fresh) = (open_lawn(is_hurried: true), twin_after(250ms, is_hurried: true))
  let_pass(tab, 200ms)
  first_grass = open_grass(fresh)[..16]
  first_colors = first_grass.map(place => color_of(tab, fresh, place))

  let_pass(tab, 89_800ms)
  ninth = twin_after(90_050ms, is_hurried: true)
  carpet = places_of_leaves(fresh)

  // Where a drift is thickest, about 36 leaves lie this near.
  drifts = open_ground(ninth).filter(place => carpet.count(at => (at - place).length() < 150) >= 27)
  expect_mostly(tab, ninth, drifts, is_dark_brown)

  closed = ninth.lawn.soil.heaps.filter(heap => not ninth.lawn.worms.has(heap.burrow))
  expect_mostly(
    tab,
    ninth,
    closed.map(heap => heap.at).filter(at => is_clear_of_leaves(ninth, at)),
    color => not is_black(color),
  )

  let_pass(tab, 210s)
  last = twin_after(300_050ms, is_hurried: true)
  expect_mostly(tab, last, drifts.filter(place => is_bare(last, place)), is_green)
  expect_mostly(tab, last, open_grass(last), is_green)

  var was_green = 0, is_now_green = 0
  for index, place in first_grass {
    now = color_of(tab, last, place)
    if not is_bare(last, place) or not is_green(now) { continue }
    was_green += first_colors[index].g - first_colors[index].b
    is_now_green += now.g - now.b
  }

  expect is_now_green > was_green * 3 / 2
}

// The middle one of the places' contrasts, each between a few neighboring pixels.
fn roughness(tab: BrowserTab, world: World, places: [Vec2]) -> Int {
  contrasts = places.map(place => {
    reds = List.filled_by(4, step => color_of(tab, world, place + F32(step) * 1.5).r).sorted()
    reds[3] - reds[0]
  })

  contrasts.sorted()[places.size / 2]
}

test "the lantern follows the pointer" {
  set_time_limit(20m)
  tab = open_lawn()
  tab.click("Pause")
  let_pass(tab, 200ms)
  before = tab.color_at(css("canvas"), 880.0, 480.0)
  point_to(tab, vec2(880, 480))
  let_pass(tab, 1s)
  expect tab.color_at(css("canvas"), 880.0, 480.0).r > before.r * 5 / 4
}

test "dragging slides the lawn, and a key zooms in" {
  set_time_limit(20m)
  tab = open_lawn()
  tab.click("Look")
  drag(tab, vec2(300, 300), vec2(700, 400))
  tab.press("+")
  let_pass(tab, 200ms)

  var world = twin_after(250ms)
  world.camera.pan(vec2(400, 100))
  world.camera.zoom(2, vec2(480, 300))
  expect_mostly(tab, world, places_of_leaves(world), is_autumnal)
  expect_mostly(tab, world, open_grass(world), is_green)
}

// Pauses the night, and says how many milligrams a drag of 450 pixels scatters. That's about 20,000
// at first, and four times as many when the view is at its widest.
fn weigh_a_drag(tab: BrowserTab) -> Int {
  if tab.attribute("Pause", "aria-pressed") != "true" { tab.click("Pause") }
  tab.click("Scatter")
  wait(300ms)
  before = figures(tab)[3]
  drag(tab, vec2(250, 400), vec2(700, 400))
  wait(300ms)
  figures(tab)[3] - before
}

test "a key zooms out after a click on Hurry" {
  set_time_limit(20m)
  expect weigh_a_drag(open_without_gpu()) < 30_000

  tab = open_without_gpu()
  tab.click("Hurry")
  tab.press("0")
  expect weigh_a_drag(tab) > 50_000
}

test "the view's keys work whichever button has the focus" {
  set_time_limit(20m)
  tab = open_without_gpu()
  buttons = tab.texts(css("button"))
  expect buttons.size == 9
  for button in buttons {
    tab.reload()
    tab.press_in(button, "0")
    expect weigh_a_drag(tab) > 50_000
  }
}

test "the wheel zooms in and out" {
  set_time_limit(20m)
  tab = open_lawn()
  tab.click("Pause")
  for _ in 0..3 { tab.scroll_by(css("canvas"), 0.0, -100.0) }
  tab.scroll_by(css("canvas"), 0.0, 100.0)
  let_pass(tab, 200ms)

  // Each notch magnifies by 1.35, and a test's wheel turns over the middle of the canvas.
  var world = twin_after(50ms)
  world.camera.zoom(1.35 * 1.35, vec2(480, 300))
  expect_mostly(tab, world, places_of_leaves(world), is_autumnal)
  expect_mostly(tab, world, open_grass(world), is_green)
}

// Presses Follow during a pause, on the page and on its twin, and waits for the view to get there.
fn follow(tab: BrowserTab, edit world: World) -> Worm {
  tab.set_gpu_drawing(false)
  tab.click("Follow")
  let_pass(tab, 6s)
  follow_on_twin(edit world)
}

fn is_violet(color: TestColor) -> Bool { color.b > 200 and color.r > 150 and color.g < 100 }

fn slime_of(worm: Worm, world: World) -> List<Vec2> {
  :tugging(hold) = worm.activity else return []
  hold.memory.felt.map(touch => world.lawn.litter.leaves[hold.edge.leaf].place_of(touch.point))
}

test "following a worm closes in on it, says what it's doing, and marks its reach and its touches" {
  set_time_limit(20m)
  tab = open_lawn()
  wait(22s)  // By now, the worm that's picked has felt enough points for a fair sample.
  tab.click("Pause")
  var world = twin_after(22_050ms)
  worm = follow(tab, edit world)
  expect world.camera.span < 500 and (world.camera.center - worm.head()).length() < 70
  expect tab.texts(css(".caption")) == [watching.describe(worm, world.lawn)]

  ring = List.filled_by(24, turn => worm.burrow() + direction(F32(turn)) * worm.length())
  expect_mostly(tab, world, ring, color => color.b > 150)

  beads = slime_of(worm, world)
  expect_mostly(tab, world, beads, is_violet)

  // They're over twice as wide as dew or another worm's beads, which are nearly white.
  expect_mostly(tab, world, beads.map(at => at + vec2(1.5, 0)), is_violet)
  others = world.lawn.worms.values().flat_map(other => slime_of(other, world))
  apart = others.filter(at => beads.all(bead => (bead - at).length() > 12))
  expect_mostly(tab, world, apart, color => not is_violet(color))
}

// Darker than a worm in the open, and bluer than a leaf, though the leaf's red still shows in it.
fn is_dusky(color: TestColor) -> Bool {
  color.b > 55 and color.g < min(color.b + 20, 140) and color.b + 30 < color.r < 225
}

// Places along a worm from its hole to its head, apart from those that its marks would cover.
fn places_along(worm: Worm) -> List<Vec2> {
  List
    .filled_by(12, step => worms.pose_of(worm).spine(F32(step + 1) / 13))
    .filter(
      at => ((at - worm.burrow()).length() - 10).abs() > 1.5 and (at - worm.head()).length() > 11
    )
}

test "a watched worm shows through the leaves that cover it, until another is watched" {
  set_time_limit(20m)
  tab = open_lawn()
  wait(10s)
  tab.click("Pause")
  var world = twin_after(10_050ms)
  first = follow(tab, edit world)
  expect is_under_leaves(world, first, 1) and places_along(first).size >= 4
  for place in places_along(first) { expect is_dusky(color_of(tab, world, place)) }

  second = follow(tab, edit world)
  expect second.id != first.id and is_under_leaves(world, second, 1)
  for place in places_along(second) { expect is_dusky(color_of(tab, world, place)) }
  for place in places_along(first) {
    color = color_of(tab, world, place)
    expect is_autumnal(color) and not is_dusky(color)
  }
}

test "the world carries on while the GPU is lost, and is drawn again when it's back" {
  set_time_limit(20m)
  (tab, world) = (open_lawn(), twin_after(5050ms))
  tab.lose_gpu(missing_for: 1s)
  let_pass(tab, 5s)
  expect_mostly(tab, world, worm_middles(world), is_pink)
}
