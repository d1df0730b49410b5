// Stamping, scattering, raking and walking on the page.
import shading { direction, vec2 }
import test_tabs { BrowserTab, TestColor, css, open_tab, wait }
import ../world { World }
import ./driving {
  caption_soon, drag, figures, let_pass, open_lawn, open_without_gpu, pause_on_tug_of_war, point_to,
  visit_another_tab,
}
import ./looking {
  color_of, expect_mostly, is_autumnal, is_bare, is_clear_of_leaves, is_green, is_pink,
  places_of_leaves, worm_middles,
}
import ./twin { run_twin, twin_after }

with test_tabs

// Some colors along a row of the window, once the lantern has come to rest at its left end.
fn colors_along_row(tab: BrowserTab) -> List<TestColor> {
  point_to(tab, vec2(340, 400))
  let_pass(tab, 3s)
  colors = List.filled_by(8, step => tab.color_at(css("canvas"), 400.0 + F64(step) * 30.0, 380.0))
  tab.set_gpu_drawing(false)
  colors
}

test "a tap leaves a bootprint, and the worms around it vanish" {
  set_time_limit(20m)
  (tab, world) = (open_lawn(), twin_after(4050ms))
  let_pass(tab, 4s)
  toe = world.camera.center - vec2(0, 42)  // This is under a cleat, and not a groove.
  untrodden = color_of(tab, world, toe)

  point_to(tab, vec2(480, 300))
  tab.pointer_down()
  tab.pointer_up()
  let_pass(tab, 1200ms)
  expect color_of(tab, world, toe).r < untrodden.r * 4 / 5
  expect_mostly(tab, world, worm_middles(world), color => not is_pink(color))
}

test "a stamp sends out a bright ripple" {
  set_time_limit(20m)
  (tab, world) = (open_lawn(), twin_after(250ms))
  let_pass(tab, 200ms)
  ring = List.filled_by(99, turn => world.camera.center + direction(F32(turn)) * 187)
  places = ring.filter(place => is_bare(world, place))
  still = places[..5].sum(place => color_of(tab, world, place).g)

  tab.press("space")
  let_pass(tab, 250ms)
  expect places[..5].sum(place => color_of(tab, world, place).g) > still * 6 / 5
}

test "a right click doesn't startle a worm, though a left one sends it home" {
  set_time_limit(20m)
  tab = open_tab("/")
  tab.resize(960, 600)
  pause_on_tug_of_war(tab)

  tab.right_click(css("canvas"))
  expect caption_soon(tab)[0].starts_with("A tug of war with ")
  tab.click(css("canvas"))
  expect caption_soon(tab) == ["Resting in its burrow."]
}

test "Space presses the button that has the focus, and otherwise stamps" {
  set_time_limit(20m)
  tab = open_without_gpu()
  pause_on_tug_of_war(tab)

  tab.press_in("Rake", "space")
  expect tab.attribute("Rake", "aria-pressed") == "true"
  expect caption_soon(tab)[0].starts_with("A tug of war with ")
  tab.press_in(css("canvas"), "space")
  expect caption_soon(tab) == ["Resting in its burrow."]
}

test "a drag scatters leaves, which are drawn as they fall" {
  set_time_limit(20m)
  tab = open_lawn()
  carpet = figures(tab)[3]
  drag(tab, vec2(250, 400), vec2(700, 400))
  let_pass(tab, 600ms)
  expect figures(tab)[3] > carpet + 10_000

  var world = twin_after(50ms)
  world.obey(:start_drag(vec2(250, 400)))
  world.obey(:sweep(:scatter, vec2(700, 400)))
  run_twin(edit world, 600ms)
  falling = world.lawn.litter.leaves.filter(leaf => leaf.is_airborne()).map(leaf => leaf.at)
  bare = World()
  expect_mostly(tab, world, falling.filter(place => is_clear_of_leaves(bare, place)), is_autumnal)
}

test "leaves that are scattered during a pause are seen at once" {
  set_time_limit(20m)
  tab = open_lawn()
  tab.click("Pause")
  drag(tab, vec2(250, 400), vec2(700, 400))
  let_pass(tab, 200ms)

  bare = twin_after(50ms)
  var world = copy bare
  world.obey(:start_drag(vec2(250, 400)))
  world.obey(:sweep(:scatter, vec2(700, 400)))
  thrown =
    places_of_leaves(world)[bare.lawn.litter.leaves.size..].filter(place => is_bare(bare, place))
  expect_mostly(tab, world, thrown, is_autumnal)
}

test "a drag with the rake leaves bare grass behind it, and a pile at its end" {
  set_time_limit(20m)
  tab = open_lawn()
  tab.click("Pause")
  tab.click("Rake")
  wait(300ms)
  before = figures(tab)
  drag(tab, vec2(300, 300), vec2(640, 340))
  let_pass(tab, 300ms)
  expect figures(tab) == before

  unraked = twin_after(50ms)
  var world = copy unraked
  world.obey(:start_drag(vec2(300, 300)))
  world.obey(:sweep(:rake, vec2(640, 340)))
  (were, are) = (places_of_leaves(unraked), places_of_leaves(world))
  expect_mostly(tab, world, were.filter(place => is_bare(world, place)), is_green)
  expect_mostly(tab, world, are.filter(place => is_bare(unraked, place)), is_autumnal)
}

test "a walk leaves a line of bootprints, and the worms along it vanish" {
  set_time_limit(20m)
  tab = open_lawn()
  tab.click("Walk")
  let_pass(tab, 4s)
  var world = twin_after(4050ms)
  world.obey(:start_drag(vec2(120, 300)))
  world.obey(:sweep(:walk, vec2(760, 300)))
  toes = world.lawn.footsteps.map(step => step.at + vec2(42, 0))
  untrodden = toes.map(toe => color_of(tab, world, toe))
  expect toes.size == 3

  tab.set_gpu_drawing(false)
  drag(tab, vec2(120, 300), vec2(760, 300))
  point_to(tab, vec2(480, 300))  // This puts the lantern back where it was.
  let_pass(tab, 1200ms)
  for index, toe in toes {
    expect color_of(tab, world, toe).r < untrodden[index].r * 4 / 5
  }

  expect_mostly(tab, world, worm_middles(world), color => not is_pink(color))
}

test "the tool in hand can be used with only a keyboard" {
  set_time_limit(20m)
  tab = open_without_gpu()
  tab.press_in("Pause", "enter")
  wait(300ms)
  before = figures(tab)[3]
  tab.press("shift+right")
  wait(300ms)
  expect figures(tab)[3] > before + 10_000
}

test "going to another tab ends a drag with any tool" {
  set_time_limit(20m)
  tab = open_lawn()
  tab.click("Pause")
  for tool in ["Scatter", "Rake", "Walk", "Look"] {
    tab.click(tool)
    point_to(tab, vec2(300, 400))
    tab.pointer_down()
    (colors, before) = (colors_along_row(tab), figures(tab))

    visit_another_tab(tab)
    point_to(tab, vec2(640, 400))
    tab.pointer_up()
    expect colors_along_row(tab) == colors and figures(tab) == before

    drag(tab, vec2(340, 400), vec2(640, 400))
    expect colors_along_row(tab) != colors
  }
}
