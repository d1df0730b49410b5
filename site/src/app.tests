import shading { Vec2, direction }
import test_tabs { BrowserTab, TestColor, css, open_blank_tab, open_tab, wait }
import ./world { World }

with test_tabs

fn open_lawn() -> BrowserTab {
  tab = open_blank_tab()
  tab.add_gpu()
  tab.resize(960, 600)
  tab.visit("/")
  wait(50ms)
  tab
}

// The page's world always starts from the same seed, so a twin of it says where things should be.
fn twin_after(time: Duration) -> World {
  var world = World()
  for _ in 0..time.ms() * 60 / 1000 { world.step(1.0 / 60.0) }
  world
}

fn pixel_of(world: World, place: Vec2) -> Vec2 {
  (place - world.camera.view().top_left) / world.camera.millimeters_per_pixel()
}

fn color_of(tab: BrowserTab, world: World, place: Vec2) -> TestColor {
  pixel = pixel_of(world, place)
  tab.color_at(css("canvas"), pixel.x, pixel.y)
}

fn is_in_lantern_light(world: World, place: Vec2) -> Bool {
  (place - world.camera.center).length() < 300
}

fn is_clear_of_leaves(world: World, place: Vec2) -> Bool {
  world.lawn.litter.leaves.all(leaf => (leaf.at - place).length() > leaf.radius)
}

fn is_green(color: TestColor) -> Bool { color.g > color.r and color.g > color.b }

fn is_autumnal(color: TestColor) -> Bool { color.r > 100 and color.r > color.b * 2 }

// Things may lie over each other, so a few of the places are allowed to show something else.
fn expect_mostly(
  tab: BrowserTab,
  world: World,
  places: [Vec2],
  looks_right: fn(TestColor) -> Bool,
) {
  lit = places.filter(place => is_in_lantern_light(world, place))
  expect lit.size >= 4
  expect lit.count(place => looks_right(color_of(tab, world, place))) * 4 >= lit.size * 3
}

test "leaves are drawn where they lie, with green grass between them" {
  (tab, world) = (open_lawn(), twin_after(50ms))
  expect_mostly(tab, world, world.lawn.litter.leaves.map(leaf => leaf.at), is_autumnal)

  spiral = List.filled_by(150, turn => world.camera.center + direction(F32(turn)) * F32(turn * 2))
  expect_mostly(tab, world, spiral.filter(place => is_clear_of_leaves(world, place)), is_green)
}

fn colors_along(tab: BrowserTab, x: F64, y: F64) -> List<TestColor> {
  List.filled_by(20, step => tab.color_at(css("canvas"), x + F64(step) * 9.0, y))
}

test "the lawn is brightest under the lantern" {
  tab = open_lawn()
  (middle, corner) = (colors_along(tab, 390.0, 300.0), colors_along(tab, 10.0, 580.0))
  expect middle.sum(color => color.r) > corner.sum(color => color.r) * 3 / 2
}

test "a browser with no GPU is told so" {
  tab = open_tab("/")
  wait(50ms)
  expect tab.is_visible("This page needs WebGPU.")
}
