// Everything that changes from one frame to the next. It's all on the CPU.
import ./camera { Camera }
import ./garden/lawn { Lawn }

pub type World {
  pub readonly lawn: Lawn = Lawn(1),
  pub camera: Camera = Camera(),
  pub readonly time: F64 = 0.0,
}

pub fn World.new() -> World { World {} }

pub fn World.step(edit self, seconds: F32) {
  @time += seconds
  @lawn.step(seconds)
}
