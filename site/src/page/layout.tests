// Where the panels are, in windows of every shape. test/fonts.py tries larger fonts.
import shading { Vec2, vec2 }
import test_tabs { BoundingBox, BrowserTab, css, wait }
import ../picture/worms
import ../world { World }
import ./driving { figures, open_phone, open_without_gpu }
import ./twin { pixel_of, run_twin, twin_after, watched_worm }

with test_tabs

fn box_around(pixel: Vec2, radius: F32) -> BoundingBox {
  size = F64(radius * 2)
  BoundingBox { x: F64(pixel.x - radius), y: F64(pixel.y - radius), width: size, height: size }
}

fn is_inside(inner: BoundingBox, outer: BoundingBox) -> Bool {
  outer.x <= inner.x
    and outer.y <= inner.y
    and inner.x + inner.width <= outer.x + outer.width
    and inner.y + inner.height <= outer.y + outer.height
}

fn expect_panels_apart(tab: BrowserTab) {
  (window, panels) = (tab.bounding_box(css("canvas")), tab.bounding_boxes(css(".glass")))
  expect panels.size == 4 and not tab.overflows_horizontally(css(".glass, dl, button"))
  for index, panel in panels {
    expect is_inside(panel, window) and panels[..index].all(other => not other.overlaps(panel))
  }

  words = tab.bounding_boxes(css("dt, dd, button"))
  expect words.size == 8 + 8 + 9 and words.all(box => panels.any(panel => is_inside(box, panel)))
}

// `window` and `panels` are the page's, and `world` is its twin.
fn expect_worm_in_view(world: World, window: BoundingBox, panels: [BoundingBox]) {
  worm = watched_worm(world)
  for step in 0..=10 {
    pixel = pixel_of(world, worms.pose_of(worm).spine(F32(step) / 10))
    part = box_around(pixel, worm.girth / 2 / world.camera.millimeters_per_pixel())
    expect is_inside(part, window) and panels.all(panel => not panel.overlaps(part))
  }
}

// Fills the lawn, and pauses on a worm that's feeling a leaf, for the longest hint and caption.
fn open_wordiest_phone() -> BrowserTab {
  tab = open_phone(360, 740)
  for _ in 0..25 { tab.tap("Shake") }
  wait(3s)
  for _ in 0..20 {
    tab.tap("Follow")
    wait(300ms)
    tab.tap("Pause")
    wait(300ms)
    if tab.has_text(css(".caption"), "The narrowest point so far") { return tab }
    tab.tap("Pause")
  }

  panic("no worm was feeling a leaf")
}

test "on a phone the buttons fit, and a pinch scatters nothing" {
  set_time_limit(20m)
  tab = open_phone(360, 740)
  controls = tab.bounding_box(css(".controls"))
  expect controls.x >= 0.0 and controls.x + controls.width <= 360.0

  tab.tap("Pause")
  wait(500ms)
  before = figures(tab)
  tab.finger_down(css("canvas"), 100.0, 300.0)
  tab.finger_down(css("canvas"), 150.0, 300.0, finger: 2)
  tab.finger_move(css("canvas"), 300.0, 300.0, finger: 2)
  tab.finger_up(finger: 2)
  tab.finger_move(css("canvas"), 100.0, 450.0)
  tab.finger_up()
  wait(500ms)
  expect figures(tab) == before

  tab.finger_down(css("canvas"), 100.0, 300.0)
  tab.finger_move(css("canvas"), 100.0, 450.0)
  tab.finger_up()
  wait(500ms)
  expect figures(tab)[3] > before[3]
}

test "on a phone the longest caption, the longest hint and the buttons keep to a fifth of it" {
  set_time_limit(20m)
  tab = open_phone(360, 740)
  for _ in 0..25 { tab.tap("Shake") }
  wait(3s)
  expect tab.has_text(css(".hint"), "The lawn can't hold more leaves")

  var has_seen_longest = false
  for _ in 0..20 {
    tab.tap("Follow")
    wait(300ms)
    if tab.has_text(css(".caption"), "The narrowest point so far") { has_seen_longest = true }
    expect tab.bounding_box(css(".caption")).y >= 740.0 * 4.0 / 5.0
  }

  expect has_seen_longest and tab.bounding_box("Pause").height >= 40.0
}

test "on a sideways phone, Follow shows the whole worm, and no panel covers another" {
  set_time_limit(20m)
  for (width, height) in [(740, 300), (568, 300), (640, 360)] {
    tab = open_phone(width, height)
    wait(10s)
    tab.tap("Follow")
    wait(3s)

    var world = twin_after(10_050ms)
    world.camera.resize(vec2(F32(width), F32(height)))
    world.obey(:follow_a_worm)
    run_twin(edit world, 3s)
    expect tab.texts(css(".caption")).first() == world.caption()
    expect_worm_in_view(world, tab.bounding_box(css("canvas")), tab.bounding_boxes(css(".glass")))
    expect_panels_apart(tab)
    tab.close()
  }
}

test "no panel covers another or leaves the window, whatever its shape" {
  set_time_limit(20m)
  tab = open_wordiest_phone()
  expect tab.has_text(css(".hint"), "The lawn can't hold more leaves")
  for width in [320, 360, 479, 480, 568, 620, 621, 740, 932, 1280] {
    for height in [300, 360, 430, 500, 501, 568, 740] {
      tab.resize(width, height)
      expect_panels_apart(tab)
    }
  }
}

test "on any sideways phone, each worm that Follow has closed in on stays in view, even in a hurry" {
  set_time_limit(20m)
  tab = open_wordiest_phone()
  for (width, height) in [(568, 300), (568, 320), (640, 360), (740, 300), (932, 300), (932, 430)] {
    tab.resize(width, height)
    (window, panels) = (tab.bounding_box(css("canvas")), tab.bounding_boxes(css(".glass")))
    var world = World(), checks = 0
    world.camera.resize(vec2(F32(width), F32(height)))
    for round in 0..8 {
      world.obey(:follow_a_worm)
      followed = world.watched
      for frame in 0..240 {
        world.step(1.0 / 60.0, if round % 2 == 0 { 1.0 } else { 6.0 })
        if frame < 180 or world.watched != followed { continue }
        expect_worm_in_view(world, window, panels)
        checks += 1
      }
    }

    expect checks > 100
  }
}

test "every panel fits the window, and holds its words, at any width from 320 pixels" {
  set_time_limit(20m)
  tab = open_without_gpu()
  tab.click("Follow")
  wait(300ms)
  tab.click("Pause")
  for width in [320, 340, 359, 360, 390, 480, 620, 621, 960] {
    tab.resize(width, 568)
    for panel in tab.bounding_boxes(css(".glass")) {
      expect panel.x >= 0.0 and panel.x + panel.width <= F64(width)
    }

    for button in tab.bounding_boxes(css("button")) {
      expect button.x >= 0.0 and button.x + button.width <= F64(width) and button.width >= 32.0
    }

    expect not tab.overflows_horizontally(css(".glass, dl, button"))
  }
}
