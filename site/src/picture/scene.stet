// Draws the lawn in layers, from the soil upward, and then lights it.
import browser
import graphics { Frame, RenderPass }
import shading { black, transparent }
import ../world { World }
import ../garden/lawn { Lawn }
import ./leaves
import ./night { Night }
import ./turf
import ./worms

// Nothing stays on the GPU between frames, so the world carries on unharmed if the GPU is lost.
pub fn draw(world: World, canvas: HTMLCanvasElement) {
  var frame = Frame(canvas)
  view = world.camera.view()
  night = Night {
    view,
    pixel: view.size.y / F32(frame.height),
    time: F32(world.time),
    lantern: world.camera.center,
    lantern_radius: world.camera.span * 0.5,
  }

  paint = frame.render_to_texture(frame.width, frame.height, transparent, (edit pass) => {
    pass.camera = view
    draw_layers(edit pass, world.lawn, night)
  })

  frame.render_to_screen(black, (edit pass) => {
    pass.fill(pixel => night.light(pixel.sample(paint, pixel.uv).rgb(), pixel.uv))
  })
}

fn draw_layers(edit pass: RenderPass, lawn: Lawn, night: Night) {
  loose = lawn.litter.loose
    .filter(id => night.shows(lawn.litter.leaves[id].at))
    .map(id => lawn.litter.leaves[id])
  poses = lawn.worms.filter_map(worm => if worm.is_out() and night.shows(worm.burrow()) {
    some(worms.pose_of(worm))
  } else {
    none
  })

  turf.draw(edit pass, night)
  leaves.draw(edit pass, loose.filter(leaf => not leaf.is_airborne()), night)
  worms.draw(edit pass, poses, night)
  leaves.draw(edit pass, loose.filter(leaf => leaf.is_airborne()), night)
}
