// A test's tab can't drag with the right button, or aim the wheel, so these make their own events.
import ./garden/worm { Worm }
import ./page/looking { is_clear_of_leaves }
import ./page/twin { follow_on_twin, pixel_of, run_twin, twin_after }
import ./rules/ledger { LeafId }
import ./world { World }

const main_button = 0
const right_button = 2

// These stand for the same two among the buttons that are down. A finger counts as the main one.
const main_bit = 1
const right_bit = 2

fn all_tools() -> List<Tool> { Sweep.all.map(sweep => Tool.sweep(sweep)) + [:pull] }

fn all_tools_and_none() -> List<Tool?> { all_tools().map(held => some(held)) + [none] }

// The orders from pressing a button at (300, 300), moving to `(x, y)` and letting go.
fn Gesture.stroke(edit self, button: Int, x: F64, y: F64, in_hand: Tool?) -> List<Order> {
  @stroke_from(300.0, 300.0, button, x, y, in_hand)
}

fn Gesture.stroke_from(
  edit self,
  from_x: F64,
  from_y: F64,
  button: Int,
  x: F64,
  y: F64,
  in_hand: Tool?,
) -> List<Order> {
  buttons = if button == main_button { main_bit } else { right_bit }
  @press(PointerEvent { x: from_x, y: from_y, button }, in_hand)
    + @move(PointerEvent { x, y, button: -1 }, buttons, in_hand)
    + @lift(PointerEvent { x, y, button })
}

fn world_after(orders: [Order]) -> World {
  var world = World()
  obey_all(edit world, orders)
  world
}

fn obey_all(edit world: World, orders: [Order]) {
  for order in orders { world.obey(order) }
}

test "a drag with the right button slides the lawn, and leaves it alone whatever is in hand" {
  var mouse = Gesture {}
  world = world_after(mouse.stroke(right_button, 700.0, 400.0, each(all_tools_and_none())))
  pressed = World().camera.place_under(vec2(300, 300))
  expect (world.camera.place_under(vec2(700, 400)) - pressed).length() < 0.01
  expect world.lawn == World().lawn
}

test "the main button works the tool again after the right one has been used" {
  var mouse = Gesture {}
  _ = mouse.stroke(right_button, 700.0, 400.0, :sweep(:walk))
  world = world_after(mouse.stroke(main_button, 700.0, 300.0, :sweep(:walk)))
  expect world.lawn.footsteps.size == 2 and world.camera == World().camera
}

test "only the main button stamps" {
  var mouse = Gesture {}
  expect world_after(mouse.stroke(right_button, 300.0, 300.0, :sweep(:scatter))).lawn.footsteps
    .is_empty()
  expect world_after(mouse.stroke(main_button, 300.0, 300.0, :sweep(:scatter))).lawn.footsteps.size
    == 1
}

test "the wheel zooms around the pointer" {
  (before, after) = (
    World().camera,
    world_after([turn_wheel(PointerEvent { x: 700.0, y: 200.0, dy: -100.0 })]).camera,
  )
  expect (before.span / after.span).is_near(1.35, 0.001)
  expect (after.place_under(vec2(700, 200)) - before.place_under(vec2(700, 200))).length() < 0.01
}

test "Shift and an arrow do what a drag from the middle does, with every tool" {
  held = each(all_tools())
  (key, x, y) = each(
    ("ArrowLeft", 96.0, 300.0),
    ("ArrowRight", 864.0, 300.0),
    ("ArrowUp", 480.0, 60.0),
    ("ArrowDown", 480.0, 540.0),
  )

  var mouse = Gesture {}
  by_key = world_after(orders_for_key(KeyEvent { key, shift: true }, 960.0, 600.0, held))
  by_mouse = world_after(mouse.stroke_from(480.0, 300.0, main_button, x, y, held))
  expect by_key.camera == World().camera
  expect by_key.lawn == by_mouse.lawn and by_key.lawn != World().lawn
}

test "the other keys of the view move it, and leave the lawn alone" {
  (key, shift, in_hand) = each<(Text, Bool, Tool?)>(
    ("ArrowLeft", false, :sweep(:rake)),
    ("ArrowLeft", true, none),
    ("+", true, :sweep(:rake)),
  )
  world = world_after(orders_for_key(KeyEvent { key, shift }, 960.0, 600.0, in_hand))
  expect world.camera != World().camera and world.lawn == World().lawn
}

// The leaves that cover a place, from the lowest up.
fn leaves_at(world: World, place: Vec2) -> List<LeafId> {
  world.lawn.litter.loose.filter(id => world.lawn.litter.leaves[id].covers(place))
}

fn moved_leaves(world: World) -> List<LeafId> {
  were = World().lawn.litter.leaves
  world.lawn.litter.loose.filter(id => world.lawn.litter.leaves[id] != were[id])
}

// A place near the middle where just so many leaves lie.
fn place_under_leaves(world: World, count: Int) -> Vec2 {
  row = List.filled_by(100, step => world.camera.center + vec2(F32(step) * 3, 20))
  row.first_where(place => leaves_at(world, place).size == count)
    else panic("there's no such place")
}

fn finger_at(world: World, place: Vec2, id: Int = 1) -> PointerEvent {
  at = pixel_of(world, place)
  PointerEvent { x: F64(at.x), y: F64(at.y), touch: true, id }
}

// Presses with Pull, drags so far, and keeps holding.
fn Gesture.pull(edit self, edit world: World, from: Vec2, way: Vec2) {
  obey_all(edit world, @press(finger_at(world, from), :pull))
  for step in 1..=10 {
    obey_all(edit world, @move(finger_at(world, from + way * (F32(step) / 10)), main_bit, :pull))
    world.step(1.0 / 60.0, 0.0)
  }
}

test "during a pause, Pull moves the upper of two leaves 200 mm, and nothing else" {
  before = World()
  from = place_under_leaves(before, 2)
  upper = leaves_at(before, from)[1]
  var world = World(), finger = Gesture {}
  finger.pull(edit world, from, vec2(200, 0))
  obey_all(edit world, finger.lift(finger_at(world, from + vec2(200, 0))))

  (was, now) = (before.lawn.litter.leaves[upper], world.lawn.litter.leaves[upper])
  expect (now.at - was.at - vec2(200, 0)).length() < 0.01 and now.angle == was.angle
  expect moved_leaves(world) == [upper] and world.lawn.litter.loose.last() == upper
  expect world.lawn.litter.ledger == before.lawn.litter.ledger and world.camera == before.camera
  expect world.lawn.litter.grasp is none and world.lawn.footsteps.is_empty()
}

test "a pull from bare grass moves none of the leaves that it crosses" {
  var world = World(), finger = Gesture {}
  from = place_under_leaves(world, 0)
  expect 10.any_below(step => not is_clear_of_leaves(world, from + vec2(F32(step) * 40, 0)))
  finger.pull(edit world, from, vec2(400, 0))
  expect world.lawn == World().lawn
}

test "a tap on a leaf with Pull only stamps, even if the finger slips a little" {
  var world = World(), finger = Gesture {}
  at = place_under_leaves(world, 2)
  finger.pull(edit world, at, vec2(2, 0))
  obey_all(edit world, finger.lift(finger_at(world, at + vec2(2, 0))))
  expect world.lawn.litter == World().lawn.litter and world.lawn.footsteps.size == 1
}

// The event at a place, so many milliseconds after the page was opened.
fn pointer_at(world: World, place: Vec2, touch: Bool, time: Int) -> PointerEvent {
  PointerEvent { ..finger_at(world, place), touch, time_stamp: F64(time) }
}

type Milliseconds = Int where 0 <= it <= 1200

// With `key_after`, Shift and an arrow are pressed that far into it, which lets go of any leaf.
data StillPress {
  in_hand: Tool?,
  is_on_leaf: Bool,
  touch: Bool,
  length: Milliseconds,
  key_after: Milliseconds? = none,
}

// The lawn's speed, which must make no difference, is 0, 1 or 6.
fn expect_stamps_unless_held(presses: [StillPress], speed: F64) {
  var world = World(), hand = Gesture {}
  for index, press in presses {
    place = place_under_leaves(world, if press.is_on_leaf { 1 } else { 0 })
    (start, stamps) = (5000 * index, world.lawn.footsteps.size)
    obey_all(edit world, hand.press(pointer_at(world, place, press.touch, start), press.in_hand))
    var held_for = if press.in_hand == :pull and press.is_on_leaf { press.length } else { 0 }
    if press.in_hand == :pull and press.key_after is some(time) and time < press.length {
      key = KeyEvent { key: "ArrowUp", shift: true, time_stamp: F64(start + time) }
      obey_all(edit world, orders_for_key(key, 960.0, 600.0, press.in_hand))
      held_for = min(held_for, time)
    }

    world.step(1.0 / 60.0, speed)
    obey_all(edit world, hand.lift(pointer_at(world, place, press.touch, start + press.length)))
    expect world.lawn.footsteps.size == stamps + (if held_for >= 500 { 0 } else { 1 })
    expect world.lawn.litter.grasp is none
  }
}

test "a press that goes nowhere stamps, unless it has held a leaf for half a second" (
  presses: [StillPress; 6],
) {
  expect_stamps_unless_held(presses, each(0.0, 1.0, 6.0))
}

test "the half second is exact, and only counts while the press has a leaf" {
  held = StillPress { in_hand: :pull, is_on_leaf: true, touch: each(false, true), length: 1200 }
  presses = [
    StillPress { ..held, length: 499 },
    StillPress { ..held, length: 500 },
    StillPress { ..held, in_hand: :sweep(:scatter) },
    StillPress { ..held, key_after: 499 },
    StillPress { ..held, key_after: 500 },
    StillPress { ..held, is_on_leaf: false },
    StillPress { ..held, is_on_leaf: false, key_after: 600 },
  ]
  expect_stamps_unless_held(presses, 0.0)
}

test "a second finger lets go and moves the view, and neither picks the leaf up again" {
  var world = World(), fingers = Gesture {}
  from = place_under_leaves(world, 1)
  fingers.pull(edit world, from, vec2(100, 0))
  expect moved_leaves(world).size == 1
  var dropped = copy world.lawn
  dropped.let_go()

  // Both fingers are on the leaf.
  obey_all(edit world, fingers.press(finger_at(world, from + vec2(100, 0), id: 2), :pull))
  obey_all(edit world, fingers.move(finger_at(world, from + vec2(140, 0), id: 2), main_bit, :pull))
  expect world.lawn == dropped and world.camera != World().camera

  (lifted, kept) = each((1, 2), (2, 1))
  obey_all(edit world, fingers.lift(finger_at(world, from, id: lifted)))
  obey_all(
    edit world,
    fingers.move(finger_at(world, from + vec2(0, 90), id: kept), main_bit, :pull),
  )
  expect world.lawn == dropped
  obey_all(edit world, fingers.lift(finger_at(world, from, id: kept)))
  expect world.lawn == dropped
}

test "a touch that's interrupted lets go" {
  var world = World(), finger = Gesture {}
  from = place_under_leaves(world, 1)
  finger.pull(edit world, from, vec2(100, 0))
  expect world.lawn.litter.grasp is not none
  obey_all(edit world, finger.cancel(finger_at(world, from)))
  expect world.lawn.litter.grasp is none
}

test "Shift and the right arrow pull the leaf in the middle to the right, and leave nothing held" {
  var world = World(), finger = Gesture {}
  in_middle = leaves_at(world, world.camera.center).last() else panic("no leaf is in the middle")
  was = world.lawn.litter.leaves[in_middle].at

  // The pointer may have another leaf at the time.
  if each(false, true) {
    finger.pull(edit world, place_under_leaves(world, 2), vec2(0, 200))
  }

  obey_all(
    edit world,
    orders_for_key(KeyEvent { key: "ArrowRight", shift: true }, 960.0, 600.0, :pull),
  )
  way = vec2(384, 0) * world.camera.millimeters_per_pixel()
  expect (world.lawn.litter.leaves[in_middle].at - was - way).length() < 0.01
  expect world.lawn.litter.grasp is none
}

fn worms_out(world: World) -> List<Worm> { world.lawn.worms.values().filter(worm => worm.is_out()) }

test "a tap's tremor waits for the end of a pause" {
  var world = twin_after(14s), mouse = Gesture {}
  were_out = worms_out(world)
  obey_all(edit world, mouse.stroke_from(480.0, 300.0, main_button, 480.0, 300.0, :sweep(:scatter)))
  run_twin(edit world, 10s, speed: 0.0)
  expect worms_out(world) == were_out
  expect were_out.any(worm => (worm.burrow() - world.camera.center).length() <= 520)

  run_twin(edit world, 1.5s)
  expect worms_out(world).all(worm => (worm.burrow() - world.camera.center).length() > 520)
}

test "in the opening view, a walk of 190 pixels leaves no print, and one of 200 leaves one" {
  (pixels, prints) = each((190.0, 0), (200.0, 1))
  var mouse = Gesture {}
  world = world_after(mouse.stroke(main_button, 300.0 + pixels, 300.0, :sweep(:walk)))
  expect world.lawn.footsteps.size == prints
}

fn type_key(edit world: World, key: Str) {
  obey_all(edit world, orders_for_key(KeyEvent { key }, 960.0, 600.0, none))
}

test "an arrow stops the view following a worm, which is watched until just after it's home" {
  var world = twin_after(14s)
  followed = follow_on_twin(edit world).id
  type_key(edit world, "ArrowRight")
  camera = copy world.camera
  run_twin(edit world, 2s)
  expect world.camera == camera and world.watched == followed

  type_key(edit world, " ")
  while world.lawn.worms[followed].is_out() { world.step(1.0 / 60.0) }
  run_twin(edit world, 1.4s)
  expect world.watched == followed
  run_twin(edit world, 200ms)
  expect world.caption() is none
  run_twin(edit world, 5s)
  expect world.caption() is none
}

test "+ closes in to 379 mm across, and - draws back until the lawn's whole height shows" {
  var world = World()
  for _ in 0..10 { type_key(edit world, "+") }
  expect world.camera.view().size.x.round() == 379
  for _ in 0..10 { type_key(edit world, "-") }
  expect world.camera.view().size.map(side => side.round()) == vec2(5184, 3240)
}

const mouse_id = 1

type Deed =
  | click(is_main: Bool)   // Presses that button if it's up, and otherwise lifts it.
  | touch(is_first: Bool)  // The same for one of two fingers.
  | move_mouse
  | move_finger(is_first: Bool)
  | leave_page
  | lift_unheard(then_presses: Bool)  // The page only hears the mouse's next move or press.

// What a person is really doing, and the events that a browser would send for it.
data Person {
  in_hand: Tool?,
  gesture: Gesture = Gesture {},
  x: F64 = 0.0,
  buttons: Int = 0,
  fingers: List<Int> = [],
  on_lawn: List<Int> = [],  // The pointers that are down, and were pressed since the page was left.
  gardener: Int? = none,    // The one that may use the tool.
  has_moved: Bool = false,
  is_holding: Bool = false,
}

fn Person.event(self, id: Int, button: Int) -> PointerEvent {
  PointerEvent { id, button, touch: id != mouse_id, x: @x, y: 300.0 }
}

fn Person.check(edit self, orders: [Order], drags: Bool = false, taps: Bool = false) {
  expect orders.any(order => order is :sweep(_, _) | :drag_leaf(_)) == drags
  expect orders.any(order => order is :lift_in_place(_, _) | :stamp(_)) == taps
  for order in orders {
    if order is :take_leaf(_, _) | :let_go { @is_holding = order is :take_leaf(_, _) }
  }

  expect @is_holding == (@gardener is not none and @in_hand == :pull)
}

fn Person.press(edit self, id: Int, button: Int) {
  @gardener = if button == main_button and @on_lawn.is_empty() { id } else { none }
  @on_lawn.push(id)
  @has_moved = false
  @check(@gesture.press(@event(id, button), @in_hand))
}

fn Person.forget(edit self, id: Int) {
  @on_lawn.retain(other => other != id)
  if @gardener == id { @gardener = none }
}

fn Person.lift(edit self, id: Int, button: Int) {
  taps = @gardener == id and not @has_moved
  @forget(id)
  @check(@gesture.lift(@event(id, button)), taps: taps)
}

fn Person.move(edit self, id: Int, button: Int = -1) {
  @x += 40.0
  if @gardener == id { @has_moved = true }
  buttons = if id == mouse_id { @buttons } else { main_bit }
  orders = @gesture.move(@event(id, button), buttons, @in_hand)
  drags = @gardener == id and @in_hand is not none
  @check(orders, drags: drags)
  expect orders.any(order => order is :move_view(_, _, _)) == (@on_lawn.has(id) and not drags)
}

// Only the first button down is a press, and the last one up a lift. The others come as moves.
fn Person.click(edit self, is_main: Bool) {
  (button, bit) = if is_main { (main_button, main_bit) } else { (right_button, right_bit) }
  @buttons = @buttons ^ bit
  if @buttons == bit { return @press(mouse_id, button) }
  if @buttons == 0 { return @lift(mouse_id, button) }
  if @gardener == mouse_id and is_main { @gardener = none }
  @move(mouse_id, button: button)
}

fn finger_id(is_first: Bool) -> Int {
  if is_first { 2 } else { 3 }
}

fn Person.act(edit self, deed: Deed) {
  match deed {
    :click(is_main) => @click(is_main)
    :move_mouse => @move(mouse_id)
    :move_finger(is_first) => if @fingers.has(finger_id(is_first)) { @move(finger_id(is_first)) }
    :touch(is_first) => if @fingers.find(finger_id(is_first)) is some(index) {
      @lift(@fingers.remove(index), main_button)
    } else {
      @fingers.push(finger_id(is_first))
      @press(finger_id(is_first), main_button)
    }
    :leave_page => {
      (@on_lawn, @gardener) = ([], none)
      @check(@gesture.leave_page())
    }
    :lift_unheard(then_presses) => {
      @buttons = 0
      @forget(mouse_id)
      if then_presses { @click(true) } else { @move(mouse_id) }
    }
  }
}

test "a tool acts exactly while the finger or main button that began its drag is down on the page" (
  deeds: [Deed; 30],
) {
  var person = Person { in_hand: each(all_tools_and_none()) }
  for deed in deeds { person.act(deed) }
}
