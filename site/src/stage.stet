// Runs the world: it finds a GPU, takes 60 steps a second, and draws each frame.
import browser
import gpu
import graphics
import shading { vec2 }
import ./picture/scene
import ./world { World }

const step_seconds = 1.0 / 60.0

// This is none while the page is looking for one.
pub var has_gpu: Bool? = none

// A browser may take its GPU away, as after a long sleep, and then have none for a while.
task find_gpu {
  loop {
    @has_gpu = await gpu.start()
    if @has_gpu == true {
      await gpu.lost()
      @has_gpu = none
    }

    await sleep(2s)
  }
}

pub fn play(canvas: HTMLCanvasElement) {
  var world = World()
  var last_frame = await Window.next_frame(), unspent = step_seconds / 4.0
  loop {
    now = await Window.next_frame()

    // Steps are all the same length. A hidden tab gets no frames, so the gap is limited.
    unspent = min(unspent + (now - last_frame) / 1000.0, 4.25 * step_seconds)
    last_frame = now
    world.camera.resize(vec2(F32(canvas.client_width), F32(canvas.client_height)))
    while unspent >= step_seconds {
      world.step(F32(step_seconds))
      unspent -= step_seconds
    }

    graphics.resize_to_display(canvas)
    if @has_gpu == true { scene.draw(world, canvas) }
  }
}
