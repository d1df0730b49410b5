// The lawn, and the gardener who's looking at it. All of this is kept on the CPU.
import shading { Vec2, vec2 }
import ./camera { Camera }
import ./garden/footstep { Footstep }
import ./garden/lawn { Lawn }

// A tool that's dragged over the lawn acts once for each `stride`, in millimeters.
pub table Tool | stride: F32 {
  scatter      | 20
  rake         | 8
  walk         | 270
}

// Something that the person has done. Places are in the window's pixels.
pub type Order =
  | point(at: Vec2)
  | move_view(at: Vec2, slide: Vec2, scale: F32)
  | stamp(at: Vec2)
  | grab(at: Vec2)
  | drag(tool: Tool, to: Vec2)
  | shake_tree

pub type World {
  pub readonly lawn: Lawn = Lawn(1),
  pub camera: Camera = Camera(),
  pub readonly time: F64 = 0.0,
  // These two run from (0, 0) to (1, 1) across the window, and the lantern trails the pointer.
  pointer: Vec2 = vec2(0.5, 0.5),
  lantern: Vec2 = vec2(0.5, 0.5),
  tool_at: Vec2 = Vec2.zero(),  // Where on the lawn the tool last acted.
  is_left_foot_next: Bool = false,
}

pub fn World.new() -> World { World {} }

pub fn World.obey(edit self, order: Order) {
  match order {
    :point(at) => @pointer = at / @camera.window
    :stamp(at) => @tread(@camera.place_under(at), vec2(0, -1))
    :grab(at) => @tool_at = @camera.place_under(at)
    :drag(tool, to) => @drag(tool, @camera.place_under(to))
    :shake_tree => @lawn.shake_tree(@camera.center, @camera.span * 0.65)
    :move_view(at, slide, scale) => {
      @camera.pan(slide)
      @camera.zoom(scale, at)
    }
  }
}

fn World.drag(edit self, tool: Tool, to: Vec2) {
  while (to - @tool_at).length() >= tool.stride {
    heading = (to - @tool_at).normalize_or_zero()
    @tool_at += heading * tool.stride
    match tool {
      :scatter => @lawn.scatter(@tool_at)
      :rake => @lawn.rake(@tool_at, heading * tool.stride)
      :walk => @tread(
        @tool_at + heading.perpendicular() * (if @is_left_foot_next { -70 } else { 70 }),
        heading,
      )
    }
  }
}

fn World.tread(edit self, at: Vec2, heading: Vec2) {
  @lawn.tread(Footstep { at, heading, is_left: @is_left_foot_next })
  @is_left_foot_next = not @is_left_foot_next
}

// The lawn's time passes at `speed` times the gardener's.
pub fn World.step(edit self, seconds: F64, speed: F64 = 1.0) {
  @lantern = @lantern.mix(@pointer, F32(seconds) * 6)
  if speed == 0.0 { return }
  @time += seconds * speed
  @lawn.step(F32(seconds * speed))
}

pub fn World.lantern_place(self) -> Vec2 { @camera.place_under(@lantern * @camera.window) }
