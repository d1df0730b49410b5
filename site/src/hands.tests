// A test's tab can't drag with the right button, or aim the wheel, so these make their own events.
import ./world { World }

const main_button = 0
const right_button = 2

// The orders from pressing a button at (300, 300), moving to `(x, y)` and letting go.
fn Gesture.stroke(edit self, button: Int, x: F64, y: F64, in_hand: Tool?) -> List<Order> {
  @press(PointerEvent { x: 300.0, y: 300.0, button })
    + @move(PointerEvent { x, y, button: -1 }, in_hand)
    + @lift(PointerEvent { x, y, button })
}

fn world_after(orders: [Order]) -> World {
  var world = World()
  for order in orders { world.obey(order) }
  world
}

test "a drag with the right button slides the lawn, and leaves it alone whatever is in hand" {
  var mouse = Gesture {}
  world = world_after(mouse.stroke(right_button, 700.0, 400.0, each(:scatter, :rake, :walk, none)))
  pressed = World().camera.place_under(vec2(300, 300))
  expect (world.camera.place_under(vec2(700, 400)) - pressed).length() < 0.01
  expect world.lawn == World().lawn
}

test "the main button works the tool again after the right one has been used" {
  var mouse = Gesture {}
  _ = mouse.stroke(right_button, 700.0, 400.0, :walk)
  world = world_after(mouse.stroke(main_button, 700.0, 300.0, :walk))
  expect world.lawn.footsteps.size == 2 and world.camera == World().camera
}

test "only the main button stamps" {
  var mouse = Gesture {}
  expect world_after(mouse.stroke(right_button, 300.0, 300.0, :scatter)).lawn.footsteps.is_empty()
  expect world_after(mouse.stroke(main_button, 300.0, 300.0, :scatter)).lawn.footsteps.size == 1
}

test "the wheel zooms around the pointer" {
  (before, after) = (
    World().camera,
    world_after([turn_wheel(PointerEvent { x: 700.0, y: 200.0, dy: -100.0 })]).camera,
  )
  expect (before.span / after.span).is_near(1.35, 0.001)
  expect (after.place_under(vec2(700, 200)) - before.place_under(vec2(700, 200))).length() < 0.01
}

test "Shift and an arrow do what a drag from the middle does, with every tool" {
  held = each(Tool.all)
  (key, x, y) = each(
    ("ArrowLeft", 96.0, 300.0),
    ("ArrowRight", 864.0, 300.0),
    ("ArrowUp", 480.0, 60.0),
    ("ArrowDown", 480.0, 540.0),
  )

  by_key = world_after(orders_for_key(KeyEvent { key, shift: true }, 960.0, 600.0, held))
  by_mouse = world_after([:grab(vec2(480, 300)), :drag(held, pixel(x, y))])
  expect by_key.camera == World().camera
  expect by_key.lawn == by_mouse.lawn and by_key.lawn != World().lawn
}

test "the other keys of the view move it, and leave the lawn alone" {
  (key, shift, in_hand) = each<(Text, Bool, Tool?)>(
    ("ArrowLeft", false, :rake),
    ("ArrowLeft", true, none),
    ("+", true, :rake),
  )
  world = world_after(orders_for_key(KeyEvent { key, shift }, 960.0, 600.0, in_hand))
  expect world.camera != World().camera and world.lawn == World().lawn
}
