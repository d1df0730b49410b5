// The lawn, and the gardener who's looking at it. All of this is kept on the CPU.
import shading { Vec2, vec2 }
import ./camera { Camera }
import ./garden/lawn { Lawn }

// Something that the person has done. Places are in the window's pixels.
pub type Order = point(at: Vec2) | move_view(at: Vec2, slide: Vec2, scale: F32)

pub type World {
  pub readonly lawn: Lawn = Lawn(1),
  pub camera: Camera = Camera(),
  pub readonly time: F64 = 0.0,
  // These two run from (0, 0) to (1, 1) across the window, and the lantern trails the pointer.
  pointer: Vec2 = vec2(0.5, 0.5),
  lantern: Vec2 = vec2(0.5, 0.5),
}

pub fn World.new() -> World { World {} }

pub fn World.obey(edit self, order: Order) {
  match order {
    :point(at) => @pointer = at / @camera.window
    :move_view(at, slide, scale) => {
      @camera.pan(slide)
      @camera.zoom(scale, at)
    }
  }
}

// The lawn's time passes at `speed` times the gardener's.
pub fn World.step(edit self, seconds: F64, speed: F64 = 1.0) {
  @lantern = @lantern.mix(@pointer, F32(seconds) * 6)
  if speed == 0.0 { return }
  @time += seconds * speed
  @lawn.step(F32(seconds * speed))
}

pub fn World.lantern_place(self) -> Vec2 { @camera.place_under(@lantern * @camera.window) }
