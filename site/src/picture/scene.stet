// Draws the lawn in layers, from the soil upward, and then lights it.
import browser
import graphics { Frame, RenderPass }
import shading { black, transparent }
import ../world { World }
import ./night { Night }
import ./turf

// Nothing stays on the GPU between frames, so the world carries on unharmed if the GPU is lost.
pub fn draw(world: World, canvas: HTMLCanvasElement) {
  var frame = Frame(canvas)
  view = world.camera.view()
  night = Night {
    view,
    pixel: view.size.y / F32(frame.height),
    time: F32(world.time),
    lantern: world.camera.center,
    lantern_radius: world.camera.span * 0.5,
  }

  paint = frame.render_to_texture(frame.width, frame.height, transparent, (edit pass) => {
    pass.camera = view
    draw_turf(edit pass, night)
  })

  frame.render_to_screen(black, (edit pass) => {
    pass.fill(pixel => night.light(pixel.sample(paint, pixel.uv).rgb(), pixel.uv))
  })
}

fn draw_turf(edit pass: RenderPass, night: Night) {
  pass.fill(pixel => turf.soil_color(pixel.position_2d()))
  pass.draw_quads(
    turf.grass_in(night.view),
    :alpha,
    blade => blade.quad(night),
    (pixel, blade) => blade.color_at(pixel, night),
  )
}
