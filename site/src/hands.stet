// Turns what the mouse, fingers and keys do on the lawn into orders for the world.
import browser
import shading { Vec2, vec2 }
import extra/gestures { Motion }
import ./stage
import ./world { Order, Sweep }

pub type Tool = sweep(Sweep) | pull

fn Tool.drag_to(self, to: Vec2) -> Order {
  match self {
    :sweep(sweep) => :sweep(sweep, to)
    :pull => :drag_leaf(to)
  }
}

// With no tool in hand, a drag moves the view.
pub var tool: Tool? = :sweep(:scatter)

// A second finger, or a mouse button other than the main one, moves the view until all are lifted.
type Gesture {
  pointers: gestures.Pointers = gestures.Pointers(),
  working: Int? = none,  // The id of the finger or mouse that's working the tool.
}

var gesture = Gesture {}

pub fn pick_up(chosen: Tool?) {
  if chosen != @tool { stop_pulling() }
  @tool = chosen
}

// What's left of the drag moves the view, so that another tool doesn't sweep the leaf on.
pub fn stop_pulling() {
  if @tool != :pull { return }
  @gesture.working = none
  stage.send(:let_go)
}

fn pixel(x: F64, y: F64) -> Vec2 { vec2(F32(x), F32(y)) }

fn move_view(motion: Motion) -> Order {
  :move_view(pixel(motion.x, motion.y), pixel(motion.dx, motion.dy), F32(motion.scale))
}

fn turn_wheel(event: PointerEvent) -> Order { move_view(gestures.wheel(event, always_zooms: true)) }

fn Gesture.press(edit self, event: PointerEvent, in_hand: Tool?) -> List<Order> {
  @pointers.cancel(event)  // Its last lift may not have been heard.
  is_gardening = event.button == 0 and @pointers.count() == 0
  @working = if is_gardening { event.id } else { none }
  @pointers.press(event)
  at = pixel(event.x, event.y)
  is_pulling = is_gardening and in_hand == :pull
  [if is_pulling { :take_leaf(at, event.time_stamp) } else { :let_go }, :point(at), :start_drag(at)]
}

// The browser has a bit for each button that's down. The lowest is the main button, or a finger.
fn buttons_of(event: PointerEvent) -> Int {
  browser.event_of(event.handle)?.as<MouseEvent>()?.buttons else panic("it's a pointer's event")
}

// There's no pointerup for a button that's lifted elsewhere, or while another stays down. So this
// goes by the buttons that are down now.
fn Gesture.move(edit self, event: PointerEvent, buttons: Int, in_hand: Tool?) -> List<Order> {
  if buttons == 0 { @pointers.cancel(event) }
  var orders: List<Order> = if buttons & 1 == 0 { @end_press(event) } else { [] }
  orders.push(:point(pixel(event.x, event.y)))
  motion = @pointers.move(event) else return orders
  if @working is not none and in_hand is some(held) {
    orders + [held.drag_to(pixel(motion.x, motion.y))]
  } else {
    orders + [move_view(motion)]
  }
}

fn Gesture.lift(edit self, event: PointerEvent) -> List<Order> {
  is_in_place = @pointers.lift(event)
  if is_in_place and @working is not none {
    return [Order.lift_in_place(pixel(event.x, event.y), event.time_stamp)] + @end_press(event)
  }

  @end_press(event)
}

fn Gesture.cancel(edit self, event: PointerEvent) -> List<Order> {
  @pointers.cancel(event)
  @end_press(event)
}

// Stops the tool, if it's this pointer that's working it.
fn Gesture.end_press(edit self, event: PointerEvent) -> List<Order> {
  if @working != event.id { return [] }
  @working = none
  [:let_go]
}

fn Gesture.leave_page(edit self) -> List<Order> {
  self = Gesture {}
  [:let_go]
}

task end_drag_on_leaving {
  loop {
    await Window.wait_for(["blur", "visibilitychange"])
    send_all(@gesture.leave_page())
  }
}

fn send_all(orders: [Order]) {
  for order in orders { stage.send(order) }
}

fn orders_for_key(event: KeyEvent, width: F64, height: F64, in_hand: Tool?) -> List<Order> {
  middle = pixel(width, height) / 2
  if event.key == " " { return [:stamp(middle)] }

  // The buttons have no use for the view's keys, so those work wherever the focus is.
  as_if_on_lawn = KeyEvent { ..event, target_is_self: true }
  motion = gestures.key(as_if_on_lawn, width, height) else return []
  if event.shift and event.key.starts_with("Arrow") and in_hand is some(held) {
    // An arrow slides the lawn the other way, by a tenth of the window.
    to = middle - pixel(motion.dx, motion.dy) * 4
    stroke: Order = match held {
      :sweep(sweep) => :sweep(sweep, to)
      :pull => :pull_leaf(middle, to, event.time_stamp)
    }

    return [:start_drag(middle), stroke]
  }

  [move_view(motion)]
}

pub fn press_key(event: KeyEvent) {
  (width, height) = Window.size()
  send_all(orders_for_key(event, F64(width), F64(height), @tool))
}

pub view LawnCanvas() {
  <canvas
    role="img"
    aria-label="A lawn at night, where earthworms pull autumn leaves into their burrows. Tap or press Space to stamp. The arrow keys move the view, and plus and minus zoom. Shift and an arrow use the chosen tool."
    tabindex="0"
    autofocus
    on.mount={await stage.play(element)}
    on.pointerdown={send_all(@gesture.press(event, @tool))}
    on.pointermove={send_all(@gesture.move(event, buttons_of(event), @tool))}
    on.pointerup={send_all(@gesture.lift(event))}
    on.pointercancel={send_all(@gesture.cancel(event))}
    on.lostpointercapture={send_all(@gesture.cancel(event))}
    on.wheel.prevent={stage.send(turn_wheel(event))}
    on.contextmenu={event.prevent_default()}
  ></canvas>
}
