import shading { Vec2, direction, vec2 }
import test_tabs { BrowserTab, TestColor, css, open_blank_tab, open_tab, wait }
import ./picture/tufts
import ./picture/worms
import ./world { World }

with test_tabs

fn open_lawn() -> BrowserTab {
  tab = open_blank_tab()
  tab.add_gpu()
  tab.resize(960, 600)
  tab.visit("/")
  tab.set_gpu_drawing(false)
  wait(50ms)
  tab
}

// A software GPU is slow, so only the last frames are drawn.
fn let_pass(tab: BrowserTab, time: Duration) {
  tab.set_gpu_drawing(false)
  tab.set_frame_rate(20)
  wait(time - 150ms)
  tab.set_frame_rate(60)
  wait(115ms)
  tab.set_gpu_drawing(true)
  wait(35ms)
}

// The page's world always starts from the same seed, so a twin of it says where things should be.
fn twin_after(time: Duration) -> World {
  var world = World()
  for _ in 0..time.ms() * 60 / 1000 { world.step(1.0 / 60.0) }
  world
}

fn pixel_of(world: World, place: Vec2) -> Vec2 {
  (place - world.camera.view().top_left) / world.camera.millimeters_per_pixel()
}

fn color_of(tab: BrowserTab, world: World, place: Vec2) -> TestColor {
  pixel = pixel_of(world, place)
  tab.color_at(css("canvas"), pixel.x, pixel.y)
}

fn is_in_lantern_light(world: World, place: Vec2) -> Bool {
  (place - world.camera.center).length() < 300
}

fn is_clear_of_leaves(world: World, place: Vec2) -> Bool {
  world.lawn.litter.loose.all(id => not world.lawn.litter.leaves[id].covers(place))
}

fn is_green(color: TestColor) -> Bool { color.g > color.r and color.g > color.b }

fn is_autumnal(color: TestColor) -> Bool { color.r > 100 and color.r > color.b * 2 }

fn is_pink(color: TestColor) -> Bool { color.r > color.g + 15 and color.b > 80 }

fn is_black(color: TestColor) -> Bool { color.r + color.g + color.b < 20 }

// Things may lie over each other, so a few of the places are allowed to show something else.
fn expect_mostly(
  tab: BrowserTab,
  world: World,
  places: [Vec2],
  looks_right: fn(TestColor) -> Bool,
) {
  lit = places.filter(place => is_in_lantern_light(world, place))
  expect lit.size >= 4

  // Reading a pixel is slow, so a dozen have to do.
  sample = lit[..min(lit.size, 12)]
  expect sample.count(place => looks_right(color_of(tab, world, place))) * 4 >= sample.size * 3
}

test "leaves are drawn where they lie, with green grass between them" {
  set_time_limit(8m)
  (tab, world) = (open_lawn(), twin_after(250ms))
  let_pass(tab, 200ms)
  expect_mostly(tab, world, world.lawn.litter.leaves.map(leaf => leaf.at), is_autumnal)

  spiral = List.filled_by(150, turn => world.camera.center + direction(F32(turn)) * F32(turn * 2))
  expect_mostly(tab, world, spiral.filter(place => is_clear_of_leaves(world, place)), is_green)
}

// Adds up the red in a few places on the grass, at this distance from the middle of the window.
fn grass_warmth(tab: BrowserTab, world: World, distance: F32) -> Int {
  ring = List.filled_by(
    99,
    turn => world.camera.center + direction(F32(turn)) * vec2(distance, distance * 0.6),
  )
  ring
    .filter(place => is_clear_of_leaves(world, place))[..5]
    .sum(place => color_of(tab, world, place).r)
}

test "the grass is brightest under the lantern" {
  set_time_limit(8m)
  (tab, world) = (open_lawn(), twin_after(250ms))
  let_pass(tab, 200ms)
  expect grass_warmth(tab, world, 190) > grass_warmth(tab, world, 640) * 3 / 2
}

test "a browser with no GPU is told so" {
  tab = open_tab("/")
  wait(50ms)
  expect tab.is_visible("This page needs WebGPU.")
}

fn worm_middles(world: World) -> List<Vec2> {
  stretched = world.lawn.worms.filter(worm => (worm.head() - worm.burrow()).length() > 50)
  stretched.map(worm => worms.pose_of(worm).spine(0.5))
}

test "worms are drawn where they've stretched to, and empty burrows are dark" {
  set_time_limit(8m)
  (tab, world) = (open_lawn(), twin_after(4050ms))
  let_pass(tab, 4s)
  expect_mostly(tab, world, worm_middles(world), is_pink)

  holes = world.lawn.worms.filter(worm => not worm.is_out()).map(worm => worm.burrow())
  expect_mostly(tab, world, holes.filter(place => is_clear_of_leaves(world, place)), is_black)
}

test "leaves that have been pulled in stand up from their burrows" {
  set_time_limit(8m)
  (tab, world) = (open_lawn(), twin_after(40_050ms))
  let_pass(tab, 40s)

  standing = world.lawn.litter.tufts.filter(tuft => tuft.uprightness() == 1)
  axes = standing.map(tuft => (tuft.at, tufts.cone_of(tuft, world.lawn.litter).axis(40)))
  expect axes.all(((_, axis)) => axis.y < -0.5)
  middles = axes.map(((base, axis)) => base + axis * 30)
  expect_mostly(tab, world, middles.filter(place => is_clear_of_leaves(world, place)), is_autumnal)
}
