// Turns what the mouse, fingers and keys do on the lawn into orders for the world.
import browser
import shading { Vec2, vec2 }
import extra/gestures { Motion }
import ./stage
import ./world { Tool }

// With no tool in hand, a drag moves the view.
pub var tool: Tool? = :scatter

var pointers = gestures.Pointers()

// A second finger, or a mouse button other than the main one, moves the view until all are lifted.
var is_gardening = true

pub fn pick_up(chosen: Tool?) { @tool = chosen }

fn pixel(x: F64, y: F64) -> Vec2 { vec2(F32(x), F32(y)) }

fn move_view(motion: Motion) {
  stage.send(:move_view(pixel(motion.x, motion.y), pixel(motion.dx, motion.dy), F32(motion.scale)))
}

fn press(event: PointerEvent) {
  stage.send(:point(pixel(event.x, event.y)))
  stage.send(:grab(pixel(event.x, event.y)))
  @is_gardening = event.button == 0 and @pointers.count() == 0
  @pointers.press(event)
}

fn move(event: PointerEvent) {
  stage.send(:point(pixel(event.x, event.y)))
  motion = @pointers.move(event) else return
  if @is_gardening and @tool is some(tool) {
    stage.send(:drag(tool, pixel(motion.x, motion.y)))
  } else {
    move_view(motion)
  }
}

fn lift(event: PointerEvent) {
  if @pointers.lift(event) and @is_gardening { stage.send(:stamp(pixel(event.x, event.y))) }
}

fn press_key(event: KeyEvent) {
  (width, height) = Window.size()
  if event.key == " " { stage.send(:stamp(pixel(F64(width), F64(height)) / 2)) }
  if gestures.key(event, F64(width), F64(height)) is some(motion) { move_view(motion) }
}

pub view LawnCanvas() {
  <canvas
    role="img"
    aria-label="A lawn at night, where earthworms pull autumn leaves into their burrows. Tap or press Space to stamp. The arrow keys move the view, and plus and minus zoom."
    tabindex="0"
    autofocus
    on.mount={await stage.play(element)}
    on.pointerdown={press(event)}
    on.pointermove={move(event)}
    on.pointerup={lift(event)}
    on.pointercancel={@pointers.cancel(event)}
    on.wheel.prevent={move_view(gestures.wheel(event, always_zooms: true))}
    on.contextmenu={event.prevent_default()}
    on.keydown={press_key(event)}
  ></canvas>
}
