// The page's world always starts from the same seed, so a twin of it says where things should be.
import shading { Vec2 }
import ../garden/worm { Worm }
import ../world { World }

pub fn run_twin(edit world: World, time: Duration, speed: F64 = 1.0) {
  for _ in 0..time.ms() * 60 / 1000 { world.step(1.0 / 60.0, speed) }
}

// Opening the page takes 50 ms, which `time` has to include.
pub fn twin_after(time: Duration, is_hurried: Bool = false) -> World {
  var world = World()
  run_twin(edit world, time, speed: if is_hurried { 6.0 } else { 1.0 })
  world
}

pub fn watched_worm(world: World) -> Worm {
  world.lawn.worms[world.watched else panic("no worm is watched")]
}

// Presses Follow during a pause, and gives the view six seconds to get there.
pub fn follow_on_twin(edit world: World) -> Worm {
  world.obey(:follow_a_worm)
  run_twin(edit world, 6s, speed: 0.0)
  watched_worm(world)
}

pub fn pixel_of(world: World, place: Vec2) -> Vec2 {
  (place - world.camera.view().top_left) / world.camera.millimeters_per_pixel()
}
