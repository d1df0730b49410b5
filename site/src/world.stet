// Everything that changes from one frame to the next. It's all on the CPU.
import ./camera { Camera }

pub type World { pub camera: Camera = Camera(), pub readonly time: F64 = 0.0 }

pub fn World.new() -> World { World {} }

pub fn World.step(edit self, seconds: F32) { @time += seconds }
