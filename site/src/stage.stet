// Runs the world: it finds a GPU, takes 60 steps a second, and draws each frame.
import browser
import gpu
import graphics
import shading { vec2 }
import ./garden/lawn { Census }
import ./picture/scene
import ./rules/ledger { Tally }
import ./world { Order, World }

const step_seconds = 1.0 / 60.0

// `speed` is how many of the world's seconds pass in one of ours.
pub table Pace | speed: F64 {
  paused       | 0.0
  natural      | 1.0
  hurried      | 6.0
}

pub var pace = Pace.natural
pub var tally = Tally {}
pub var census = Census {}
pub var is_lawn_full = false
pub var caption: Text? = none

// This is none while the page is looking for one.
pub var has_gpu: Bool? = none

// The world is too large to keep in a var, so handlers leave their orders here for the next frame.
var orders: List<Order> = []

pub fn send(order: Order) { @orders.push(order) }

pub fn toggle_pace(chosen: Pace) {
  @pace = if @pace == chosen { :natural } else { chosen }
}

// A browser may take its GPU away, as after a long sleep, and then have none for a while.
task find_gpu {
  loop {
    @has_gpu = await gpu.start()
    if @has_gpu == true {
      await gpu.lost()
      @has_gpu = none
    }

    await sleep(2s)
  }
}

pub fn play(canvas: HTMLCanvasElement) {
  // The world's own claims would all hold if it were swapped for a new one, so it never is.
  claim before World.new() { World.new never called }

  var world = World()
  var last_frame = await Window.next_frame(), unspent = step_seconds / 4.0
  var next_report = 0.0
  loop {
    now = await Window.next_frame()

    // Steps are all the same length. A hidden tab gets no frames, so the gap is limited.
    unspent = min(unspent + (now - last_frame) / 1000.0, 4.25 * step_seconds)
    last_frame = now
    world.camera.resize(vec2(F32(canvas.client_width), F32(canvas.client_height)))
    for order in replace(edit @orders, []) { world.obey(order) }
    while unspent >= step_seconds {
      world.step(step_seconds, @pace.speed)
      unspent -= step_seconds
    }

    // Figures that changed at every frame couldn't be read.
    if now >= next_report {
      next_report = now + 250.0
      report(world)
    }

    graphics.resize_to_display(canvas)
    if @has_gpu == true { scene.draw(world, canvas) }
  }
}

fn report(world: World) {
  @tally = world.lawn.litter.ledger.tally()
  @census = world.lawn.census()
  @is_lawn_full = world.lawn.litter.is_full()
  @caption = world.caption()
}
