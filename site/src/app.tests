import shading { Vec2, direction, vec2 }
import test_tabs { BrowserTab, TestColor, css, open_tab, wait }
import ./garden/worm { Worm, place_of }
import ./page/driving {
  caption_soon, drag, figures, let_pass, open_lawn, open_without_gpu, pause_on_tug_of_war, point_to,
}
import ./page/looking {
  color_of, expect_mostly, is_autumnal, is_bare, is_black, is_clear_of_leaves, is_dark_brown,
  is_green, is_pale, is_pink, is_under_leaves, open_grass, places_of_leaves, stretched_worms,
  worm_middles,
}
import ./page/twin { follow_on_twin, pixel_of, run_twin, twin_after }
import ./picture/burrows
import ./picture/sprouts
import ./picture/tufts
import ./picture/worms
import ./watching
import ./world { World }

with test_tabs

test "leaves are drawn where they lie, with green grass between them" {
  set_time_limit(20m)
  (tab, world) = (open_lawn(), twin_after(250ms))
  let_pass(tab, 200ms)
  expect_mostly(tab, world, places_of_leaves(world), is_autumnal)
  expect_mostly(tab, world, open_grass(world), is_green)
}

// Adds up the red in a few places on the grass, at this distance from the middle of the window.
fn grass_warmth(tab: BrowserTab, world: World, distance: F32) -> Int {
  ring = List.filled_by(
    99,
    turn => world.camera.center + direction(F32(turn)) * vec2(distance, distance * 0.6),
  )
  ring.filter(place => is_bare(world, place))[..5].sum(place => color_of(tab, world, place).r)
}

test "the grass is brightest under the lantern" {
  set_time_limit(20m)
  (tab, world) = (open_lawn(), twin_after(250ms))
  let_pass(tab, 200ms)
  expect grass_warmth(tab, world, 190) > grass_warmth(tab, world, 640) * 3 / 2
}

test "a browser with no GPU is told so" {
  tab = open_tab("/")
  wait(50ms)
  expect tab.is_visible("This page needs WebGPU.")
}

test "worms are drawn where they've stretched to, and empty burrows are dark" {
  set_time_limit(20m)
  (tab, world) = (open_lawn(), twin_after(4050ms))
  let_pass(tab, 4s)
  expect_mostly(tab, world, worm_middles(world), is_pink)

  holes = world.lawn.worms.values().filter(worm => not worm.is_out()).map(worm => worm.burrow())
  expect_mostly(tab, world, holes.filter(place => is_clear_of_leaves(world, place)), is_black)
}

test "a worm whose hole is covered comes out from under the leaf, and then crosses over others" {
  set_time_limit(20m)
  (tab, world) = (open_lawn(), twin_after(4050ms))
  let_pass(tab, 4s)
  covered = stretched_worms(world).filter(worm => is_under_leaves(world, worm, 0))
  hidden = covered.filter(worm => is_under_leaves(world, worm, 0.3))
  expect_mostly(tab, world, hidden.map(worm => worms.pose_of(worm).spine(0.25)), is_autumnal)

  emerged = covered.filter(worm => is_clear_of_leaves(world, worms.pose_of(worm).spine(0.4)))
  fronts =
    emerged.flat_map(worm => [0.6, 0.7, 0.8].map(along => worms.pose_of(worm).spine(F32(along))))
  expect_mostly(tab, world, fronts.filter(place => not is_clear_of_leaves(world, place)), is_pink)
}

test "leaves that have been pulled in stand up from their burrows" {
  set_time_limit(20m)
  (tab, world) = (open_lawn(is_hurried: true), twin_after(8050ms, is_hurried: true))
  let_pass(tab, 8s)

  standing = world.lawn.litter.tufts.filter(tuft => tuft.uprightness() == 1)
  axes = standing.map(tuft => (tuft.at, tufts.cone_of(tuft, world.lawn.litter).axis(48)))
  expect axes.all(((_, axis)) => axis.y < -0.5)
  middles = axes.map(((base, axis)) => base + axis * 30)
  expect_mostly(tab, world, middles.filter(place => is_clear_of_leaves(world, place)), is_autumnal)
}

test "cocoons and pale young worms are in the opening view within five minutes" {
  set_time_limit(20m)
  (tab, world) = (open_lawn(is_hurried: true), twin_after(25_050ms, is_hurried: true))
  let_pass(tab, 25s)
  expect_mostly(
    tab,
    world,
    world.lawn.cocoons.map(laid => place_of(laid.at)),
    color => is_pale(color) and color.b > 200,
  )

  // The young hatch under the drifts, and show once they've cleared those.
  let_pass(tab, 15s)
  later = twin_after(40_050ms, is_hurried: true)
  out = stretched_worms(later).filter(worm => not is_under_leaves(later, worm, 0.6))
  middles = out.map(worm => (worm.was_hatched(), worms.pose_of(worm).spine(0.6)))
  expect_mostly(
    tab,
    later,
    middles.filter(((is_young, _)) => is_young).map(((_, at)) => at),
    is_pale,
  )
  expect_mostly(
    tab,
    later,
    middles.filter(((is_young, _)) => not is_young).map(((_, at)) => at),
    color => not is_pale(color),
  )
}

test "where the carpet was thick, there are castings, dark earth, clover and toadstools" {
  set_time_limit(20m)
  (tab, world) = (open_lawn(is_hurried: true), twin_after(60_050ms, is_hurried: true))
  let_pass(tab, 60s)

  all = world.lawn.soil.heaps.map(heap => burrows.burrow_of(heap, world.lawn))
  rich = all
    .filter(burrow => burrow.richness > 0.5)
    .sorted_by(burrow => (burrow.at - world.camera.center).length().to_int_clamped())
  heaps = rich.map(burrow => burrow.heap()).filter(place => is_bare(world, place))
  plants = sprouts.around(all)
  earth = rich
    .flat_map(burrow => List.filled_by(6, turn => burrow.at + direction(F32(turn)) * 26))
    .filter(place => is_bare(world, place))
    .filter(
      place => plants.all(plant => (plant.at - place).length() > plant.radius * plant.kind.room)
    )
    .filter(place => all.all(burrow => (burrow.heap() - place).length() > 30))
  expect_mostly(tab, world, earth, is_dark_brown)

  // A heap is all bright crumbs and black cracks, where the earth around it is even.
  expect roughness(tab, world, heaps[..5]) > 2 * roughness(tab, world, earth[..5])

  grown = plants.filter(sprout => sprout.radius > 6)
  leaflets = grown
    .filter(sprout => sprout.kind == :clover)
    .map(sprout => sprout.at + direction(sprout.quirk * -20) * 5)
    .filter(place => is_bare(world, place))
  expect_mostly(tab, world, leaflets, is_green)

  // Toadstools are few, and the window's edges are dim, so bring a patch of them to the middle.
  caps = grown.filter(sprout => sprout.kind == :toadstool).map(sprout => sprout.at)
  patch = caps
      .filter(cap => (cap - world.camera.center).length() < 400)
      .max_by(cap => caps.count(other => (other - cap).length() < 250))
    else panic("there are no toadstools in view")
  slide = (vec2(480, 300) - pixel_of(world, patch)).map(pixels => pixels.round())
  tab.set_gpu_drawing(false)
  tab.click("Pause")
  tab.click("Look")
  drag(tab, vec2(480, 300), vec2(480, 300) + slide)
  let_pass(tab, 200ms)

  var closer = copy world
  closer.camera.pan(slide)
  expect_mostly(tab, closer, caps, color => color.g > 170 and color.b > 140)
}

// Places all over the window where the ground has no heap, hole or sprout on it.
fn open_ground(world: World) -> List<Vec2> {
  all = world.lawn.soil.heaps.map(heap => burrows.burrow_of(heap, world.lawn))
  plants = sprouts.around(all)
  List
    .filled_by(48 * 30, n => world.camera.place_under(vec2(F32(n % 48), F32(n / 48)) * 20))
    .filter(place => is_bare(world, place))
    .filter(
      place => plants.all(plant => (plant.at - place).length() > plant.radius * plant.kind.room)
    )
    .filter(place => all.all(burrow => (burrow.heap() - place).length() > 25))
}

test "where the drifts lay there's dark earth at minute nine, and lusher grass at minute thirty" {
  set_time_limit(45m)
  (tab, fresh) = (open_lawn(is_hurried: true), twin_after(250ms, is_hurried: true))
  let_pass(tab, 200ms)
  first_grass = open_grass(fresh)[..16]
  first_colors = first_grass.map(place => color_of(tab, fresh, place))

  let_pass(tab, 89_800ms)
  ninth = twin_after(90_050ms, is_hurried: true)
  carpet = places_of_leaves(fresh)

  // Where a drift is thickest, about 36 leaves lie this near.
  drifts = open_ground(ninth).filter(place => carpet.count(at => (at - place).length() < 150) >= 27)
  expect_mostly(tab, ninth, drifts, is_dark_brown)

  closed = ninth.lawn.soil.heaps.filter(heap => not ninth.lawn.worms.has(heap.burrow))
  expect_mostly(
    tab,
    ninth,
    closed.map(heap => heap.at).filter(at => is_clear_of_leaves(ninth, at)),
    color => not is_black(color),
  )

  let_pass(tab, 210s)
  last = twin_after(300_050ms, is_hurried: true)
  expect_mostly(tab, last, drifts.filter(place => is_bare(last, place)), is_green)
  expect_mostly(tab, last, open_grass(last), is_green)

  var was_green = 0, is_now_green = 0
  for index, place in first_grass {
    now = color_of(tab, last, place)
    if not is_bare(last, place) or not is_green(now) { continue }
    was_green += first_colors[index].g - first_colors[index].b
    is_now_green += now.g - now.b
  }

  expect is_now_green > was_green * 3 / 2
}

// The middle one of the places' contrasts, each between a few neighboring pixels.
fn roughness(tab: BrowserTab, world: World, places: [Vec2]) -> Int {
  contrasts = places.map(place => {
    reds = List.filled_by(4, step => color_of(tab, world, place + F32(step) * 1.5).r).sorted()
    reds[3] - reds[0]
  })

  contrasts.sorted()[places.size / 2]
}

test "the lantern follows the pointer" {
  set_time_limit(20m)
  tab = open_lawn()
  tab.click("Pause")
  let_pass(tab, 200ms)
  before = tab.color_at(css("canvas"), 880.0, 480.0)
  point_to(tab, vec2(880, 480))
  let_pass(tab, 1s)
  expect tab.color_at(css("canvas"), 880.0, 480.0).r > before.r * 5 / 4
}

test "dragging slides the lawn, and a key zooms in" {
  set_time_limit(20m)
  tab = open_lawn()
  tab.click("Look")
  drag(tab, vec2(300, 300), vec2(700, 400))
  tab.press("+")
  let_pass(tab, 200ms)

  var world = twin_after(250ms)
  world.camera.pan(vec2(400, 100))
  world.camera.zoom(2, vec2(480, 300))
  expect_mostly(tab, world, places_of_leaves(world), is_autumnal)
  expect_mostly(tab, world, open_grass(world), is_green)
}

// Pauses the night, and says how many milligrams a drag of 450 pixels scatters. That's about 20,000
// at first, and four times as many when the view is at its widest.
fn weigh_a_drag(tab: BrowserTab) -> Int {
  if tab.attribute("Pause", "aria-pressed") != "true" { tab.click("Pause") }
  tab.click("Scatter")
  wait(300ms)
  before = figures(tab)[3]
  drag(tab, vec2(250, 400), vec2(700, 400))
  wait(300ms)
  figures(tab)[3] - before
}

test "a key zooms out after a click on Hurry" {
  set_time_limit(20m)
  expect weigh_a_drag(open_without_gpu()) < 30_000

  tab = open_without_gpu()
  tab.click("Hurry")
  tab.press("0")
  expect weigh_a_drag(tab) > 50_000
}

test "the view's keys work whichever button has the focus" {
  set_time_limit(20m)
  tab = open_without_gpu()
  buttons = tab.texts(css("button"))
  expect buttons.size == 9
  for button in buttons {
    tab.reload()
    tab.press_in(button, "0")
    expect weigh_a_drag(tab) > 50_000
  }
}

test "the tool in hand can be used with only a keyboard" {
  set_time_limit(20m)
  tab = open_without_gpu()
  tab.press_in("Pause", "enter")
  wait(300ms)
  before = figures(tab)[3]
  tab.press("shift+right")
  wait(300ms)
  expect figures(tab)[3] > before + 10_000
}

test "a tap leaves a bootprint, and the worms around it vanish" {
  set_time_limit(20m)
  (tab, world) = (open_lawn(), twin_after(4050ms))
  let_pass(tab, 4s)
  toe = world.camera.center - vec2(0, 42)  // This is under a cleat, and not a groove.
  untrodden = color_of(tab, world, toe)

  point_to(tab, vec2(480, 300))
  tab.pointer_down()
  tab.pointer_up()
  let_pass(tab, 1200ms)
  expect color_of(tab, world, toe).r < untrodden.r * 4 / 5
  expect_mostly(tab, world, worm_middles(world), color => not is_pink(color))
}

test "a stamp sends out a bright ripple" {
  set_time_limit(20m)
  (tab, world) = (open_lawn(), twin_after(250ms))
  let_pass(tab, 200ms)
  ring = List.filled_by(99, turn => world.camera.center + direction(F32(turn)) * 187)
  places = ring.filter(place => is_bare(world, place))
  still = places[..5].sum(place => color_of(tab, world, place).g)

  tab.press("space")
  let_pass(tab, 250ms)
  expect places[..5].sum(place => color_of(tab, world, place).g) > still * 6 / 5
}

test "a drag scatters leaves, which are drawn as they fall" {
  set_time_limit(20m)
  tab = open_lawn()
  carpet = figures(tab)[3]
  drag(tab, vec2(250, 400), vec2(700, 400))
  let_pass(tab, 600ms)
  expect figures(tab)[3] > carpet + 10_000

  var world = twin_after(50ms)
  world.obey(:grab(vec2(250, 400)))
  world.obey(:drag(:scatter, vec2(700, 400)))
  run_twin(edit world, 600ms)
  falling = world.lawn.litter.leaves.filter(leaf => leaf.is_airborne()).map(leaf => leaf.at)
  bare = World()
  expect_mostly(tab, world, falling.filter(place => is_clear_of_leaves(bare, place)), is_autumnal)
}

test "leaves that are scattered during a pause are seen at once" {
  set_time_limit(20m)
  tab = open_lawn()
  tab.click("Pause")
  drag(tab, vec2(250, 400), vec2(700, 400))
  let_pass(tab, 200ms)

  bare = twin_after(50ms)
  var world = copy bare
  world.obey(:grab(vec2(250, 400)))
  world.obey(:drag(:scatter, vec2(700, 400)))
  thrown =
    places_of_leaves(world)[bare.lawn.litter.leaves.size..].filter(place => is_bare(bare, place))
  expect_mostly(tab, world, thrown, is_autumnal)
}

test "a drag with the rake leaves bare grass behind it, and a pile at its end" {
  set_time_limit(20m)
  tab = open_lawn()
  tab.click("Pause")
  tab.click("Rake")
  wait(300ms)
  before = figures(tab)
  drag(tab, vec2(300, 300), vec2(640, 340))
  let_pass(tab, 300ms)
  expect figures(tab) == before

  unraked = twin_after(50ms)
  var world = copy unraked
  world.obey(:grab(vec2(300, 300)))
  world.obey(:drag(:rake, vec2(640, 340)))
  (were, are) = (places_of_leaves(unraked), places_of_leaves(world))
  expect_mostly(tab, world, were.filter(place => is_bare(world, place)), is_green)
  expect_mostly(tab, world, are.filter(place => is_bare(unraked, place)), is_autumnal)
}

// A few places well inside the blade of the leaf that the gardener holds.
fn places_on_held_leaf(world: World) -> List<Vec2> {
  grasp = world.lawn.litter.grasp else panic("no leaf is held")
  leaf = world.lawn.litter.leaves[grasp.leaf]
  List.filled_by(6, step => leaf.at + direction(leaf.angle) * (leaf.radius * F32(step) / 10))
}

test "a pulled leaf is drawn under the pointer during a pause, and the figures don't change" {
  set_time_limit(20m)
  tab = open_lawn()
  tab.click("Pause")
  tab.click("Pull")
  wait(300ms)
  (before, unpulled) = (figures(tab), twin_after(50ms))
  var world = copy unpulled
  world.obey(:take_leaf(vec2(480, 300)))
  to = open_grass(unpulled)
      .map(place => pixel_of(world, place).map(pixels => pixels.round()))
      .first_where(pixel => {
        world.obey(:drag(:pull, pixel))
        places_on_held_leaf(world).all(place => is_bare(unpulled, place))
      })
    else panic("there's no room for the leaf")

  drag(tab, vec2(480, 300), to)
  let_pass(tab, 300ms)
  expect figures(tab) == before
  expect_mostly(tab, world, places_on_held_leaf(world), is_autumnal)
  expect_mostly(tab, world, open_grass(world), is_green)
}

test "a walk leaves a line of bootprints, and the worms along it vanish" {
  set_time_limit(20m)
  tab = open_lawn()
  tab.click("Walk")
  let_pass(tab, 4s)
  var world = twin_after(4050ms)
  world.obey(:grab(vec2(120, 300)))
  world.obey(:drag(:walk, vec2(760, 300)))
  toes = world.lawn.footsteps.map(step => step.at + vec2(42, 0))
  untrodden = toes.map(toe => color_of(tab, world, toe))
  expect toes.size == 3

  tab.set_gpu_drawing(false)
  drag(tab, vec2(120, 300), vec2(760, 300))
  point_to(tab, vec2(480, 300))  // This puts the lantern back where it was.
  let_pass(tab, 1200ms)
  for index, toe in toes {
    expect color_of(tab, world, toe).r < untrodden[index].r * 4 / 5
  }

  expect_mostly(tab, world, worm_middles(world), color => not is_pink(color))
}

test "the wheel zooms in and out" {
  set_time_limit(20m)
  tab = open_lawn()
  tab.click("Pause")
  for _ in 0..3 { tab.scroll_by(css("canvas"), 0.0, -100.0) }
  tab.scroll_by(css("canvas"), 0.0, 100.0)
  let_pass(tab, 200ms)

  // Each notch magnifies by 1.35, and a test's wheel turns over the middle of the canvas.
  var world = twin_after(50ms)
  world.camera.zoom(1.35 * 1.35, vec2(480, 300))
  expect_mostly(tab, world, places_of_leaves(world), is_autumnal)
  expect_mostly(tab, world, open_grass(world), is_green)
}

test "a right click doesn't startle a worm, though a left one sends it home" {
  set_time_limit(20m)
  tab = open_tab("/")
  tab.resize(960, 600)
  pause_on_tug_of_war(tab)

  tab.right_click(css("canvas"))
  expect caption_soon(tab)[0].starts_with("A tug of war with ")
  tab.click(css("canvas"))
  expect caption_soon(tab) == ["Resting in its burrow."]
}

test "Space presses the button that has the focus, and otherwise stamps" {
  set_time_limit(20m)
  tab = open_without_gpu()
  pause_on_tug_of_war(tab)

  tab.press_in("Rake", "space")
  expect tab.attribute("Rake", "aria-pressed") == "true"
  expect caption_soon(tab)[0].starts_with("A tug of war with ")
  tab.press_in(css("canvas"), "space")
  expect caption_soon(tab) == ["Resting in its burrow."]
}

// Pauses on a followed worm that's in a tug of war, and chooses Pull. Returns the pixel at the
// middle of its leaf, and another that's 20 pixels nearer to its hole.
fn prepare_to_pull(tab: BrowserTab) -> (Vec2, Vec2) {
  pause_on_tug_of_war(tab)
  tab.click("Pull")

  var world = twin_after(14_050ms)
  worm = follow_on_twin(edit world)
  :tugging(hold) = worm.activity else panic("it isn't tugging")
  from = pixel_of(world, world.lawn.litter.leaves[hold.edge.leaf].at)
  (from, from + (worm.burrow() - worm.head()).normalize_or_zero() * 20)
}

fn is_pulling_back(tab: BrowserTab) -> Bool {
  wait(300ms)
  tab.has_text(css(".caption"), "A tug of war with you")
}

test "a worm pulls against the mouse for a minute, and Space startles it but doesn't let go" {
  set_time_limit(20m)
  tab = open_lawn()
  (from, to) = prepare_to_pull(tab)
  tab.click("Hurry")
  point_to(tab, from)
  tab.pointer_down()
  point_to(tab, to)
  let_pass(tab, 10s)
  tab.set_gpu_drawing(false)
  expect is_pulling_back(tab)

  tab.press("space")  // The press has taken the focus from Hurry.
  wait(150ms)
  tab.press_in("Pause", "enter")
  let_pass(tab, 300ms)
  expect tab.has_text(css(".caption"), "Resting in its burrow.")

  // The leaf still comes with the pointer, and covers the grass there.
  x = [100.0, 200.0, 300.0, 700.0, 800.0].first_where(
    across => is_green(tab.color_at(css("canvas"), across, 400.0))
  ) else panic("there's no grass")
  point_to(tab, vec2(F32(x), 400))
  let_pass(tab, 200ms)
  color = tab.color_at(css("canvas"), x, 400.0)
  expect is_autumnal(color) and not is_green(color)
}

test "the worms haul on when a leaf that was held still is let go, by a mouse or by a finger" {
  set_time_limit(20m)
  for is_finger in [false, true] {
    tab = open_lawn()
    (on_leaf, _) = prepare_to_pull(tab)
    tab.click("Pause")
    if is_finger {
      tab.finger_down(css("canvas"), on_leaf.x, on_leaf.y)
    } else {
      point_to(tab, on_leaf)
      tab.pointer_down()
    }

    wait(10s)
    expect tab.has_text(css(".caption"), "A tug of war with you and 1 neighbor")
    if is_finger { tab.finger_up() } else { tab.pointer_up() }
    wait(500ms)
    expect tab.has_text(css(".caption"), "A tug of war with 1 neighbor")
    tab.close()
  }
}

test "a press on a leaf is timed by the gardener's clock, during a pause and during Hurry" {
  set_time_limit(20m)
  tab = open_lawn()
  (on_leaf, _) = prepare_to_pull(tab)
  point_to(tab, on_leaf)
  tab.pointer_down()
  wait(700ms)
  tab.pointer_up()
  expect caption_soon(tab) == ["A tug of war with 1 neighbor, over a birch leaf!"]

  tab.click("Hurry")
  point_to(tab, on_leaf)
  tab.pointer_down()
  wait(300ms)
  expect tab.has_text(css(".caption"), "A tug of war with you")
  tab.pointer_up()
  wait(150ms)
  tab.click("Pause")
  wait(300ms)
  expect tab.has_text(css(".caption"), "Resting in its burrow.")
}

type Release = lift | second_finger | finger_on_buttons | another_tool | interruption

test "the leaf is let go by a lift, a second finger, another tool or an interruption" {
  set_time_limit(20m)
  tab = open_lawn()
  (from, to) = prepare_to_pull(tab)
  for release in Release.all {
    tab.click("Pull")
    tab.finger_down(css("canvas"), from.x, from.y)
    tab.finger_move(css("canvas"), to.x, to.y)
    tab.finger_move(css("canvas"), from.x, from.y)
    tab.press_in("Pull", "enter")
    expect is_pulling_back(tab)

    match release {
      :lift => tab.finger_up()
      :second_finger => tab.finger_down(css("canvas"), to.x, to.y, finger: 2)
      :finger_on_buttons => tab.finger_down(css(".controls"), 20.0, 20.0, finger: 2)
      :another_tool => tab.press_in("Rake", "enter")
      :interruption => tab.cancel_touch()
    }

    expect not is_pulling_back(tab) and tab.has_text(css(".caption"), "A tug of war with ")
    if release is not :lift | :interruption { tab.cancel_touch() }
  }
}

fn visit_another_tab(tab: BrowserTab) {
  tab.hide()
  wait(1s)
  tab.show()
}

// The pixels of the head and the leaf of a worm that's hauling alone, on top and clear of the
// panels.
fn lone_hauler(world: World) -> (Vec2, Vec2) {
  var litter = copy world.lawn.litter
  for _, worm in world.lawn.worms {
    :tugging(hold) = worm.activity else continue
    leaf = litter.leaves[hold.edge.leaf]
    (head, middle) = (pixel_of(world, worm.head()), pixel_of(world, leaf.at))
    if leaf.holders > 1 or not [head, middle].all(at => 0 < at.x < 600 and 320 < at.y < 440) {
      continue
    }

    litter.take_leaf(leaf.at)
    is_alone = watching.worm_at(world.lawn, leaf.at) is none
    if litter.is_held(hold.edge.leaf) and is_alone { return (head, middle) }
  }

  panic("no worm is hauling alone")
}

test "going to another tab lets go of a leaf, and the next press takes it again" {
  set_time_limit(20m)
  tab = open_without_gpu()
  wait(14s)
  tab.click("Pause")
  tab.click("Pull")
  (head, leaf) = lone_hauler(twin_after(14_050ms))
  for _ in 0..2 {
    point_to(tab, head)
    point_to(tab, leaf)
    tab.pointer_down()
    point_to(tab, leaf.mix(head, -0.3))
    point_to(tab, leaf)
    expect is_pulling_back(tab)

    visit_another_tab(tab)
    expect not is_pulling_back(tab) and tab.has_text(css(".caption"), "Hauling ")

    // This would tear the leaf from the worm, if it came too.
    point_to(tab, leaf + vec2(300, 0))
    tab.pointer_up()
  }

  point_to(tab, head)
  expect caption_soon(tab)[0].starts_with("Hauling ")
}

// Some colors along a row of the window, once the lantern has come to rest at its left end.
fn colors_along_row(tab: BrowserTab) -> List<TestColor> {
  point_to(tab, vec2(340, 400))
  let_pass(tab, 3s)
  colors = List.filled_by(8, step => tab.color_at(css("canvas"), 400.0 + F64(step) * 30.0, 380.0))
  tab.set_gpu_drawing(false)
  colors
}

test "going to another tab ends a drag with any tool" {
  set_time_limit(20m)
  tab = open_lawn()
  tab.click("Pause")
  for tool in ["Scatter", "Rake", "Walk", "Look"] {
    tab.click(tool)
    point_to(tab, vec2(300, 400))
    tab.pointer_down()
    (colors, before) = (colors_along_row(tab), figures(tab))

    visit_another_tab(tab)
    point_to(tab, vec2(640, 400))
    tab.pointer_up()
    expect colors_along_row(tab) == colors and figures(tab) == before

    drag(tab, vec2(340, 400), vec2(640, 400))
    expect colors_along_row(tab) != colors
  }
}

test "a rake that's chosen in the middle of a pull doesn't sweep the leaf on" {
  set_time_limit(20m)
  tab = open_lawn()
  (from, to) = prepare_to_pull(tab)
  point_to(tab, from)
  tab.pointer_down()
  point_to(tab, to)
  expect is_pulling_back(tab)

  tab.press_in("Rake", "enter")
  point_to(tab, vec2(950, 10))
  expect not is_pulling_back(tab) and tab.has_text(css(".caption"), "A tug of war with ")
}

// Presses Follow during a pause, on the page and on its twin, and waits for the view to get there.
fn follow(tab: BrowserTab, edit world: World) -> Worm {
  tab.set_gpu_drawing(false)
  tab.click("Follow")
  let_pass(tab, 6s)
  follow_on_twin(edit world)
}

fn is_violet(color: TestColor) -> Bool { color.b > 200 and color.r > 150 and color.g < 100 }

fn slime_of(worm: Worm, world: World) -> List<Vec2> {
  :tugging(hold) = worm.activity else return []
  hold.memory.felt.map(touch => world.lawn.litter.leaves[hold.edge.leaf].place_of(touch.point))
}

test "following a worm closes in on it, says what it's doing, and marks its reach and its touches" {
  set_time_limit(20m)
  tab = open_lawn()
  wait(22s)  // By now, the worm that's picked has felt enough points for a fair sample.
  tab.click("Pause")
  var world = twin_after(22_050ms)
  worm = follow(tab, edit world)
  expect world.camera.span < 500 and (world.camera.center - worm.head()).length() < 70
  expect tab.texts(css(".caption")) == [watching.describe(worm, world.lawn)]

  ring = List.filled_by(24, turn => worm.burrow() + direction(F32(turn)) * worm.length())
  expect_mostly(tab, world, ring, color => color.b > 150)

  beads = slime_of(worm, world)
  expect_mostly(tab, world, beads, is_violet)

  // They're over twice as wide as dew or another worm's beads, which are nearly white.
  expect_mostly(tab, world, beads.map(at => at + vec2(1.5, 0)), is_violet)
  others = world.lawn.worms.values().flat_map(other => slime_of(other, world))
  apart = others.filter(at => beads.all(bead => (bead - at).length() > 12))
  expect_mostly(tab, world, apart, color => not is_violet(color))
}

// Darker than a worm in the open, and bluer than a leaf, though the leaf's red still shows in it.
fn is_dusky(color: TestColor) -> Bool {
  color.b > 55 and color.g < min(color.b + 20, 140) and color.b + 30 < color.r < 225
}

// Places along a worm from its hole to its head, apart from those that its marks would cover.
fn places_along(worm: Worm) -> List<Vec2> {
  List
    .filled_by(12, step => worms.pose_of(worm).spine(F32(step + 1) / 13))
    .filter(
      at => ((at - worm.burrow()).length() - 10).abs() > 1.5 and (at - worm.head()).length() > 11
    )
}

test "a watched worm shows through the leaves that cover it, until another is watched" {
  set_time_limit(20m)
  tab = open_lawn()
  wait(10s)
  tab.click("Pause")
  var world = twin_after(10_050ms)
  first = follow(tab, edit world)
  expect is_under_leaves(world, first, 1) and places_along(first).size >= 4
  for place in places_along(first) { expect is_dusky(color_of(tab, world, place)) }

  second = follow(tab, edit world)
  expect second.id != first.id and is_under_leaves(world, second, 1)
  for place in places_along(second) { expect is_dusky(color_of(tab, world, place)) }
  for place in places_along(first) {
    color = color_of(tab, world, place)
    expect is_autumnal(color) and not is_dusky(color)
  }
}

test "the world carries on while the GPU is lost, and is drawn again when it's back" {
  set_time_limit(20m)
  (tab, world) = (open_lawn(), twin_after(5050ms))
  tab.lose_gpu(missing_for: 1s)
  let_pass(tab, 5s)
  expect_mostly(tab, world, worm_middles(world), is_pink)
}
