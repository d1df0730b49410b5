// Helpers that find things on the twin, and look for them in the page's picture.
import shading { Vec2, direction, vec2 }
import test_tabs { BrowserTab, TestColor, css }
import ../garden/worm { Worm }
import ../picture/worms
import ../world { World }
import ./twin { pixel_of }

pub fn color_of(tab: BrowserTab, world: World, place: Vec2) -> TestColor {
  pixel = pixel_of(world, place)
  tab.color_at(css("canvas"), pixel.x, pixel.y)
}

pub fn is_clear_of_leaves(world: World, place: Vec2) -> Bool {
  world.lawn.litter.loose.all(id => not world.lawn.litter.leaves[id].covers(place))
}

// Whether leaves lie over a worm all the way from its hole to this far along it.
pub fn is_under_leaves(world: World, worm: Worm, progress: F32) -> Bool {
  pose = worms.pose_of(worm)
  21.all_below(step => not is_clear_of_leaves(world, pose.spine(progress * F32(step) / 20)))
}

pub fn places_of_leaves(world: World) -> List<Vec2> {
  world.lawn.litter.leaves.map(leaf => leaf.at)
}

pub fn stretched_worms(world: World) -> List<Worm> {
  world.lawn.worms.values().filter(worm => (worm.head() - worm.burrow()).length() > 50)
}

pub fn worm_middles(world: World) -> List<Vec2> {
  stretched_worms(world)
    .filter(worm => not is_under_leaves(world, worm, 0.5))
    .map(worm => worms.pose_of(worm).spine(0.5))
}

pub fn is_green(color: TestColor) -> Bool { color.g > color.r and color.g > color.b }

pub fn is_autumnal(color: TestColor) -> Bool { color.r > 100 and color.r > color.b * 2 }

pub fn is_pink(color: TestColor) -> Bool { color.r > color.g + 15 and color.b > 80 }

// Nearly white, though the light may be dim.
pub fn is_pale(color: TestColor) -> Bool {
  color.r > 110 and color.g * 8 > color.r * 7 and color.b * 4 > color.r * 3
}

pub fn is_black(color: TestColor) -> Bool { color.r + color.g + color.b < 20 }

pub fn is_dark_brown(color: TestColor) -> Bool { 120 > color.r > color.g > color.b }

// Whether a place is in the window, and isn't behind a panel.
fn is_in_plain_view(world: World, place: Vec2) -> Bool {
  pixel = pixel_of(world, place)
  5 < pixel.x < 955 and 5 < pixel.y < 450 and (pixel.x > 240 or pixel.y > 205)
}

// Reading a pixel is slow, so this looks at the dozen places that are nearest to the middle. Things
// may lie over each other, so a quarter of those are allowed to show something else.
pub fn expect_mostly(
  tab: BrowserTab,
  world: World,
  places: [Vec2],
  looks_right: fn(TestColor) -> Bool,
) {
  var sample = places.filter(place => is_in_plain_view(world, place))
  sample.sort_by(place => (place - world.camera.center).length().to_int_clamped())
  sample.truncate(12)
  expect sample.size >= 4
  expect sample.count(place => looks_right(color_of(tab, world, place))) * 4 >= sample.size * 3
}

fn is_near_worm(worm: Worm, place: Vec2) -> Bool {
  pose = worms.pose_of(worm)
  (worm.burrow() - place).length() < 220
    and 21.any_below(step => (pose.spine(F32(step) / 20) - place).length() < 14)
}

// Whether the ground shows at a place, with no leaf, tuft, worm, hole or panel over it.
pub fn is_bare(world: World, place: Vec2) -> Bool {
  is_in_plain_view(world, place)
    and is_clear_of_leaves(world, place)
    and world.lawn.litter.tufts.all(tuft => (tuft.at - vec2(0, 25) - place).length() > 30)
    and not world.lawn.worms.any((_, worm) => is_near_worm(worm, place))
}

pub fn open_grass(world: World) -> List<Vec2> {
  spiral = List.filled_by(150, turn => world.camera.center + direction(F32(turn)) * F32(turn * 2))
  spiral.filter(place => is_bare(world, place))
}
