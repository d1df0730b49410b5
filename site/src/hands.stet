// Turns what the mouse, fingers and keys do on the lawn into orders for the world.
import browser
import shading { Vec2, vec2 }
import extra/gestures { Motion }
import ./stage

var pointers = gestures.Pointers()

fn pixel(x: F64, y: F64) -> Vec2 { vec2(F32(x), F32(y)) }

fn move_view(motion: Motion) {
  stage.send(:move_view(pixel(motion.x, motion.y), pixel(motion.dx, motion.dy), F32(motion.scale)))
}

fn press(event: PointerEvent) {
  stage.send(:point(pixel(event.x, event.y)))
  @pointers.press(event)
}

fn move(event: PointerEvent) {
  stage.send(:point(pixel(event.x, event.y)))
  if @pointers.move(event) is some(motion) { move_view(motion) }
}

fn lift(event: PointerEvent) { @pointers.lift(event) }

fn press_key(event: KeyEvent) {
  (width, height) = Window.size()
  if gestures.key(event, F64(width), F64(height)) is some(motion) { move_view(motion) }
}

pub view LawnCanvas() {
  <canvas
    role="img"
    aria-label="A lawn at night, where earthworms pull autumn leaves into their burrows. The arrow keys move the view, and plus and minus zoom."
    tabindex="0"
    autofocus
    on.mount={await stage.play(element)}
    on.pointerdown={press(event)}
    on.pointermove={move(event)}
    on.pointerup={lift(event)}
    on.pointercancel={@pointers.cancel(event)}
    on.wheel.prevent={move_view(gestures.wheel(event, always_zooms: true))}
    on.keydown={press_key(event)}
  ></canvas>
}
