// Paints each cocoon as a pearl that's shaped like a lemon, and swells until it hatches.
import gpu
import graphics { RenderPass }
import shading { Quad, Rgba, Vec2, abs, black, direction, mix, random, rgb, smoothstep, vec2 }
import ../garden/cocoon { Cocoon, seconds_to_hatch }
import ../garden/units { place_of }
import ./night { Night, shadow_slant }

// `radius` is half of its length.
data Pearl { at: Vec2, axis: Vec2, radius: F32 }

// A quad reaches this many radii from its cocoon, to hold the halo.
const room: F32 = 2.2

// However wide the view, it's a few pixels long.
fn pearl_of(laid: Cocoon, night: Night) -> Pearl {
  Pearl {
    at: place_of(laid.at),
    axis: direction(random(laid.at.x + laid.at.y) * 7),
    radius: max(mix(8.5, 11, F32(laid.age / seconds_to_hatch)), night.pixel * 3),
  }
}

// `at` is measured in radii. The dark rim sets it off from a yellow leaf, and the halo from grass.
fn Pearl.color_at(self, at: Vec2, night: Night) -> Rgba {
  (along, across) = (at.dot(@axis), at.cross(@axis))
  outside = vec2(along, abs(across) + 0.3).length() - 1
  lit = smoothstep(1.1, 0, (at + shadow_slant * 0.25).length())
  shell = night.shining(rgb(0.9, 0.7, 0.35).mix(rgb(2.6, 2.4, 1.9), lit), @at)
  halo = night.shining(rgb(1, 0.9, 0.7), @at) * (smoothstep(room, 0.6, at.length()).powi(2) * 0.3)
  halo.with_alpha(0)
    .mix(black.opaque(), night.coverage((outside - 0.17) * @radius) * 0.85)
    .mix(shell.opaque(), night.coverage(outside * @radius))
}

pub fn draw(edit pass: RenderPass, cocoons: [Cocoon], night: Night) {
  pass.draw_quads(
    gpu.Buffer.of(cocoons.map(laid => pearl_of(laid, night))),
    :premultiplied,
    pearl => Quad.square(pearl.at, pearl.radius * room),
    (pixel, pearl) => pearl.color_at((pixel.uv * 2 - 1) * room, night),
  )
}
