// What the picture shows of a lawn that's left alone.
import shading { Vec2, direction, vec2 }
import test_tabs { BrowserTab }
import ../garden/units { place_of }
import ../picture/burrows
import ../picture/sprouts
import ../picture/tufts
import ../picture/worms
import ../world { World }
import ./driving { drag, let_pass, open_lawn }
import ./looking {
  color_of, expect_mostly, is_autumnal, is_bare, is_black, is_clear_of_leaves, is_dark_brown,
  is_green, is_pale, is_pink, is_under_leaves, open_grass, places_of_leaves, stretched_worms,
  worm_middles,
}
import ./twin { pixel_of, twin_after }

with test_tabs

// Adds up the red in a few places on the grass, at this distance from the middle of the window.
fn grass_warmth(tab: BrowserTab, world: World, distance: F32) -> Int {
  ring = List.filled_by(
    99,
    turn => world.camera.center + direction(F32(turn)) * vec2(distance, distance * 0.6),
  )
  ring.filter(place => is_bare(world, place))[..5].sum(place => color_of(tab, world, place).r)
}

// The middle one of the places' contrasts, each between a few neighboring pixels.
fn roughness(tab: BrowserTab, world: World, places: [Vec2]) -> Int {
  contrasts = places.map(place => {
    reds = List.filled_by(4, step => color_of(tab, world, place + F32(step) * 1.5).r).sorted()
    reds[3] - reds[0]
  })

  contrasts.sorted()[places.size / 2]
}

// Places all over the window where the ground has no heap, hole or sprout on it.
fn open_ground(world: World) -> List<Vec2> {
  all = world.lawn.soil.heaps.map(heap => burrows.burrow_of(heap, world.lawn))
  plants = sprouts.around(all)
  List
    .filled_by(48 * 30, n => world.camera.place_under(vec2(F32(n % 48), F32(n / 48)) * 20))
    .filter(place => is_bare(world, place))
    .filter(
      place => plants.all(plant => (plant.at - place).length() > plant.radius * plant.kind.room)
    )
    .filter(place => all.all(burrow => (burrow.heap() - place).length() > 25))
}

test "leaves are drawn where they lie, with green grass between them" {
  set_time_limit(20m)
  (tab, world) = (open_lawn(), twin_after(250ms))
  let_pass(tab, 200ms)
  expect_mostly(tab, world, places_of_leaves(world), is_autumnal)
  expect_mostly(tab, world, open_grass(world), is_green)
}

test "the grass is brightest under the lantern" {
  set_time_limit(20m)
  (tab, world) = (open_lawn(), twin_after(250ms))
  let_pass(tab, 200ms)
  expect grass_warmth(tab, world, 190) > grass_warmth(tab, world, 640) * 3 / 2
}

test "worms are drawn where they've stretched to, and empty burrows are dark" {
  set_time_limit(20m)
  (tab, world) = (open_lawn(), twin_after(4050ms))
  let_pass(tab, 4s)
  expect_mostly(tab, world, worm_middles(world), is_pink)

  holes = world.lawn.worms.values().filter(worm => not worm.is_out()).map(worm => worm.burrow())
  expect_mostly(tab, world, holes.filter(place => is_clear_of_leaves(world, place)), is_black)
}

test "a worm whose hole is covered comes out from under the leaf, and then crosses over others" {
  set_time_limit(20m)
  (tab, world) = (open_lawn(), twin_after(4050ms))
  let_pass(tab, 4s)
  covered = stretched_worms(world).filter(worm => is_under_leaves(world, worm, 0))
  hidden = covered.filter(worm => is_under_leaves(world, worm, 0.3))
  expect_mostly(tab, world, hidden.map(worm => worms.pose_of(worm).spine(0.25)), is_autumnal)

  emerged = covered.filter(worm => is_clear_of_leaves(world, worms.pose_of(worm).spine(0.4)))
  fronts =
    emerged.flat_map(worm => [0.6, 0.7, 0.8].map(along => worms.pose_of(worm).spine(F32(along))))
  expect_mostly(tab, world, fronts.filter(place => not is_clear_of_leaves(world, place)), is_pink)
}

test "leaves that have been pulled in stand up from their burrows" {
  set_time_limit(20m)
  (tab, world) = (open_lawn(is_hurried: true), twin_after(8050ms, is_hurried: true))
  let_pass(tab, 8s)

  standing = world.lawn.litter.tufts.filter(tuft => tuft.uprightness() == 1)
  axes = standing.map(tuft => (tuft.at, tufts.cone_of(tuft, world.lawn.litter).axis(48)))
  expect axes.all(((_, axis)) => axis.y < -0.5)
  middles = axes.map(((base, axis)) => base + axis * 30)
  expect_mostly(tab, world, middles.filter(place => is_clear_of_leaves(world, place)), is_autumnal)
}

test "cocoons and pale young worms are in the opening view within five minutes" {
  set_time_limit(20m)
  (tab, world) = (open_lawn(is_hurried: true), twin_after(25_050ms, is_hurried: true))
  let_pass(tab, 25s)
  expect_mostly(
    tab,
    world,
    world.lawn.cocoons.map(laid => place_of(laid.at)),
    color => is_pale(color) and color.b > 200,
  )

  // The young hatch under the drifts, and show once they've cleared those.
  let_pass(tab, 15s)
  later = twin_after(40_050ms, is_hurried: true)
  out = stretched_worms(later).filter(worm => not is_under_leaves(later, worm, 0.6))
  middles = out.map(worm => (worm.was_hatched(), worms.pose_of(worm).spine(0.6)))
  expect_mostly(
    tab,
    later,
    middles.filter(((is_young, _)) => is_young).map(((_, at)) => at),
    is_pale,
  )
  expect_mostly(
    tab,
    later,
    middles.filter(((is_young, _)) => not is_young).map(((_, at)) => at),
    color => not is_pale(color),
  )
}

test "where the carpet was thick, there are castings, dark earth, clover and toadstools" {
  set_time_limit(20m)
  (tab, world) = (open_lawn(is_hurried: true), twin_after(60_050ms, is_hurried: true))
  let_pass(tab, 60s)

  all = world.lawn.soil.heaps.map(heap => burrows.burrow_of(heap, world.lawn))
  rich = all
    .filter(burrow => burrow.richness > 0.5)
    .sorted_by(burrow => (burrow.at - world.camera.center).length().to_int_clamped())
  heaps = rich.map(burrow => burrow.heap()).filter(place => is_bare(world, place))
  plants = sprouts.around(all)
  earth = rich
    .flat_map(burrow => List.filled_by(6, turn => burrow.at + direction(F32(turn)) * 26))
    .filter(place => is_bare(world, place))
    .filter(
      place => plants.all(plant => (plant.at - place).length() > plant.radius * plant.kind.room)
    )
    .filter(place => all.all(burrow => (burrow.heap() - place).length() > 30))
  expect_mostly(tab, world, earth, is_dark_brown)

  // A heap is all bright crumbs and black cracks, where the earth around it is even.
  expect roughness(tab, world, heaps[..5]) > 2 * roughness(tab, world, earth[..5])

  grown = plants.filter(sprout => sprout.radius > 6)
  leaflets = grown
    .filter(sprout => sprout.kind == :clover)
    .map(sprout => sprout.at + direction(sprout.quirk * -20) * 5)
    .filter(place => is_bare(world, place))
  expect_mostly(tab, world, leaflets, is_green)

  // Toadstools are few, and the window's edges are dim, so bring a patch of them to the middle.
  caps = grown.filter(sprout => sprout.kind == :toadstool).map(sprout => sprout.at)
  patch = caps
      .filter(cap => (cap - world.camera.center).length() < 400)
      .max_by(cap => caps.count(other => (other - cap).length() < 250))
    else panic("there are no toadstools in view")
  slide = (vec2(480, 300) - pixel_of(world, patch)).map(pixels => pixels.round())
  tab.set_gpu_drawing(false)
  tab.click("Pause")
  tab.click("Look")
  drag(tab, vec2(480, 300), vec2(480, 300) + slide)
  let_pass(tab, 200ms)

  var closer = copy world
  closer.camera.pan(slide)
  expect_mostly(tab, closer, caps, color => color.g > 170 and color.b > 140)
}

test "where the drifts lay there's dark earth at minute nine, and lusher grass at minute thirty" {
  set_time_limit(45m)
  (tab, fresh) = (open_lawn(is_hurried: true), twin_after(250ms, is_hurried: true))
  let_pass(tab, 200ms)
  first_grass = open_grass(fresh)[..16]
  first_colors = first_grass.map(place => color_of(tab, fresh, place))

  let_pass(tab, 89_800ms)
  ninth = twin_after(90_050ms, is_hurried: true)
  carpet = places_of_leaves(fresh)

  // Where a drift is thickest, about 36 leaves lie this near.
  drifts = open_ground(ninth).filter(place => carpet.count(at => (at - place).length() < 150) >= 27)
  expect_mostly(tab, ninth, drifts, is_dark_brown)

  closed = ninth.lawn.soil.heaps.filter(heap => not ninth.lawn.worms.has(heap.burrow))
  expect_mostly(
    tab,
    ninth,
    closed.map(heap => heap.at).filter(at => is_clear_of_leaves(ninth, at)),
    color => not is_black(color),
  )

  let_pass(tab, 210s)
  last = twin_after(300_050ms, is_hurried: true)
  expect_mostly(tab, last, drifts.filter(place => is_bare(last, place)), is_green)
  expect_mostly(tab, last, open_grass(last), is_green)

  var was_green = 0, is_now_green = 0
  for index, place in first_grass {
    now = color_of(tab, last, place)
    if not is_bare(last, place) or not is_green(now) { continue }
    was_green += first_colors[index].g - first_colors[index].b
    is_now_green += now.g - now.b
  }

  expect is_now_green > was_green * 3 / 2
}
