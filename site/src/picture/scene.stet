// Draws the lawn in layers, from the soil upward, and then lights it.
import browser
import gpu
import graphics { Frame, RenderPass, Texture }
import shading { black, transparent }
import ../world { World }
import ../garden/lawn { Lawn }
import ../garden/leaf { Leaf }
import ../garden/litter { Litter }
import ./burrows { Burrow }
import ./cocoons
import ./footprints
import ./leaves
import ./marks
import ./night { Night }
import ./sprouts
import ./tufts
import ./turf
import ./worms

// Nothing stays on the GPU between frames, so the world carries on unharmed if the GPU is lost.
pub fn draw(world: World, canvas: HTMLCanvasElement) {
  var frame = Frame(canvas)
  night = night_over(world, frame)
  holes = burrows_in_view(world.lawn, night)
  richness = draw_map(edit frame, night, (edit pass) => {
    burrows.draw_richness(edit pass, holes)
    burrows.draw_lushness(edit pass, world.lawn.soil, night)
  })

  ripples = draw_map(
    edit frame,
    night,
    (edit pass) => footprints.draw_ripples(edit pass, world.lawn.footsteps),
  )

  (lying, falling) = leaves_in_view(world.lawn.litter, night)
  cover = frame.render_to_texture(512, 512, transparent, (edit pass) => {
    pass.camera = night.surroundings()
    leaves.draw_cover(edit pass, lying)
  })

  poses = worms.slip_under(worms_in_view(world.lawn, night), cover, night)
  watched = worms.slip_under(watched_worm(world), cover, night)
  paint = frame.render_to_texture(frame.width, frame.height, transparent, (edit pass) => {
    pass.camera = night.view
    turf.draw(edit pass, richness, night)
    burrows.draw(edit pass, holes, night)
    draw_layers(edit pass, world, sprouts.around(holes), lying, poses, night)
    leaves.draw(edit pass, falling, night)
    if world.watched is some(id) {
      worms.draw_through(edit pass, watched, night)
      marks.draw_watched(edit pass, world.lawn.worms[id], world.lawn.litter, night)
    }
  })

  frame.render_to_screen(black, (edit pass) => pass.fill(pixel => {
    jolt = pixel.sample(ripples, pixel.uv)
    color = pixel.sample(paint, pixel.uv + jolt.rg() / night.view.size).rgb()
    night.light(color * (1 + jolt.b * 0.9), pixel.uv)
  }))
}

fn night_over(world: World, frame: Frame) -> Night {
  view = world.camera.view()
  Night {
    view,
    pixel: view.size.y / F32(frame.height),
    time: F32(world.time),
    lantern: world.lantern_place(),
    lantern_radius: world.camera.span * 0.42,
  }
}

// A small picture of something that varies smoothly across the view, for later passes to read.
fn draw_map(edit frame: Frame, night: Night, draw_on: fn(edit RenderPass)) -> Texture {
  frame.render_to_texture(256, 256, transparent, (edit pass) => {
    pass.camera = night.view
    draw_on(edit pass)
  })
}

fn draw_layers(
  edit pass: RenderPass,
  world: World,
  plants: [sprouts.Sprout],
  lying: [Leaf],
  poses: gpu.Buffer<worms.Pose>,
  night: Night,
) {
  lawn = world.lawn
  sprouts.draw(edit pass, plants.filter(plant => plant.kind == :clover), night)
  worms.draw(edit pass, poses, :under_leaves, night)
  leaves.draw(edit pass, lying, night)
  footprints.draw(edit pass, lawn.footsteps)
  worms.draw(edit pass, poses, :over_leaves, night)
  marks.draw_slime(edit pass, lawn, night)
  sprouts.draw(edit pass, plants.filter(plant => plant.kind == :toadstool), night)
  tufts.draw(edit pass, tufts_in_view(lawn.litter, night), night)
  cocoons.draw(edit pass, lawn.cocoons, night)
}

fn leaves_in_view(litter: Litter, night: Night) -> (List<Leaf>, List<Leaf>) {
  var lying = List<Leaf>(), falling = List<Leaf>()
  for id in litter.loose {
    leaf = litter.leaves[id]
    if not night.shows(leaf.at) { continue }
    if leaf.is_airborne() { falling.push(leaf) } else { lying.push(leaf) }
  }

  (lying, falling)
}

fn worms_in_view(lawn: Lawn, night: Night) -> List<worms.Pose> {
  var poses = List<worms.Pose>()
  for _, worm in lawn.worms {
    if worm.is_out() and night.shows(worm.burrow()) { poses.push(worms.pose_of(worm)) }
  }

  poses
}

// This is empty unless a worm is watched, and is out.
fn watched_worm(world: World) -> List<worms.Pose> {
  worm = world.lawn.worms[world.watched else return []]
  if worm.is_out() { [worms.pose_of(worm)] } else { [] }
}

fn tufts_in_view(litter: Litter, night: Night) -> List<tufts.Cone> {
  litter.tufts.filter(tuft => night.shows(tuft.at)).map(tuft => tufts.cone_of(tuft, litter))
}

fn burrows_in_view(lawn: Lawn, night: Night) -> List<Burrow> {
  var found = List<Burrow>()
  for heap in lawn.soil.heaps {
    if night.shows(heap.at) { found.push(burrows.burrow_of(heap, lawn)) }
  }

  found
}
