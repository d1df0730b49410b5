// The lawn, and the gardener who's looking at it. All of this is kept on the CPU.
import shading { Vec2, vec2 }
import ./camera { Camera }
import ./garden/footstep { Footstep }
import ./garden/lawn { Lawn, is_same_lawn }
import ./press { Press }
import ./rules/ledger { BurrowId }
import ./watching

// The tools that act once for each `stride` that they're dragged, in millimeters.
pub table Sweep | stride: F32 {
  scatter       | 20
  rake          | 8
  walk          | 270
}

// Something that the person has done. Places are in the window's pixels, and times are in
// milliseconds, by the person's own clock.
pub type Order =
  | point(at: Vec2)
  | move_view(at: Vec2, slide: Vec2, scale: F32)
  | stamp(at: Vec2)
  | lift_in_place(at: Vec2, time: F64)  // A press ends without having moved, and may stamp.
  | start_drag(at: Vec2)  // Strides are measured from here, and the view stops following.
  | sweep(tool: Sweep, to: Vec2)
  | take_leaf(at: Vec2, time: F64)
  | drag_leaf(to: Vec2)
  | let_go
  | pull_leaf(from: Vec2, to: Vec2, time: F64)  // A key takes a leaf, drags it and lets go.
  | shake_tree
  | follow_a_worm

pub type World {
  pub readonly lawn: Lawn = Lawn(1),
  pub camera: Camera = Camera(),
  pub readonly time: F64 = 0.0,
  pub readonly watched: BurrowId? = none,
  seconds_unseen: F32 = 0,
  is_following: Bool = false,  // Whether the camera keeps to the worm that's watched.
  // These two run from (0, 0) to (1, 1) across the window, and the lantern trails the pointer.
  pointer: Vec2 = vec2(0.5, 0.5),
  lantern: Vec2 = vec2(0.5, 0.5),
  tool_at: Vec2 = Vec2.zero(),  // Where on the lawn the tool last acted.
  press: Press = :empty_handed,
  is_left_foot_next: Bool = false,
}
  claim every method { is_same_lawn(old @lawn, @lawn) }

// The worms get a head start, so that they're already out in the first picture.
pub fn World.new() -> World {
  var world = World {}
  for _ in 0..30 { world.lawn.step(0.1) }
  world
}

pub fn World.obey(edit self, order: Order) {
  claim if order is :let_go | :pull_leaf(_, _, _) { @lawn.litter.grasp is none }

  match order {
    :point(at) => @point(at)
    :follow_a_worm => @follow_a_worm()
    :stamp(at) => @stamp(at)
    :lift_in_place(at, time) => if @press.stamps_if_lifted(time) { @stamp(at) }
    :start_drag(at) => (@tool_at, @is_following) = (@camera.place_under(at), false)
    :sweep(tool, to) => @sweep(tool, @camera.place_under(to))
    :take_leaf(at, time) => {
      @lawn.take_leaf(@camera.place_under(at))
      @press = if @lawn.litter.grasp is none { :empty_handed } else { :holding(time) }
    }
    :drag_leaf(to) => @lawn.drag_leaf(@camera.place_under(to))
    :let_go => {
      @lawn.let_go()
      @press = :empty_handed
    }
    :pull_leaf(from, to, time) => {
      @press.lose_leaf(time)
      @lawn.take_leaf(@camera.place_under(from))
      @lawn.drag_leaf(@camera.place_under(to))
      @lawn.let_go()
    }
    :shake_tree => @lawn.shake_tree(@camera.center, @camera.span * 0.65)
    :move_view(at, slide, scale) => {
      @is_following = false
      @camera.pan(slide)
      @camera.zoom(scale, at)
    }
  }
}

fn World.point(edit self, at: Vec2) {
  @pointer = at / @camera.window

  // A hand that's pulling against the watched worm passes over others without meaning them.
  if @watched is some(id) and @lawn.worms[id].is_tugging_with_gardener(@lawn.litter) { return }
  if not @is_following and watching.worm_at(@lawn, @camera.place_under(at)) is some(id) {
    @watched = id
  }
}

fn World.follow_a_worm(edit self) {
  @watched = watching.best_near(@lawn, @camera.center, @watched)
  (@is_following, @pointer) = (true, vec2(0.5, 0.5))
}

// A worm is watched until it has been home for a few seconds, or has left the lawn. A camera that's
// following then goes on to another.
fn World.keep_watch(edit self, seconds: F32) {
  id = @watched else return
  worm = @lawn.worms[id]
  if @is_following {
    @camera.close_in(worm.burrow(), worm.head(), worm.length(), seconds * 1.6)
  }

  @seconds_unseen = if worm.is_out() { 0 } else { @seconds_unseen + seconds }
  if @seconds_unseen < (if worm.activity is :feeding { 5 } else { 1.5 }) { return }
  @stop_watching()
}

fn World.stop_watching(edit self) {
  @seconds_unseen = 0
  if @is_following { @follow_a_worm() } else { @watched = none }
}

fn World.sweep(edit self, tool: Sweep, to: Vec2) {
  while (to - @tool_at).length() >= tool.stride {
    heading = (to - @tool_at).normalize_or_zero()
    @tool_at += heading * tool.stride
    match tool {
      :scatter => @lawn.scatter(@tool_at)
      :rake => @lawn.rake(@tool_at, heading * tool.stride)
      :walk => @tread(
        @tool_at + heading.perpendicular() * (if @is_left_foot_next { -70 } else { 70 }),
        heading,
      )
    }
  }
}

fn World.stamp(edit self, at: Vec2) { @tread(@camera.place_under(at), vec2(0, -1)) }

fn World.tread(edit self, at: Vec2, heading: Vec2) {
  @lawn.tread(Footstep { at, heading, is_left: @is_left_foot_next })
  @is_left_foot_next = not @is_left_foot_next
}

// The lawn's time passes at `speed` times the gardener's.
pub fn World.step(edit self, seconds: F64, speed: F64 = 1.0) {
  @lantern = @lantern.mix(@pointer, F32(seconds) * 6)
  @keep_watch(F32(seconds))
  if speed == 0.0 { return }
  @time += seconds * speed
  @lawn.step(F32(seconds * speed))
  if @watched is some(id) and not @lawn.worms.has(id) { @stop_watching() }
}

pub fn World.lantern_place(self) -> Vec2 { @camera.place_under(@lantern * @camera.window) }

pub fn World.caption(self) -> Text? {
  @watched.map(id => watching.describe(@lawn.worms[id], @lawn))
}
