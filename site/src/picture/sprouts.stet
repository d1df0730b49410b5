// Clover comes up where the earth is rich, and glowing toadstools where it's richest. They're only
// a sign of the castings, and use none of them up.
import gpu
import graphics { RenderPass }
import math { tau }
import shading { Quad, Rgba, Vec2, abs, cos, direction, fract, rgb, round, smoothstep, step, vec2 }
import ./burrows { Burrow }
import ./night { Night }

// A quad reaches `room` radii from its sprout. A toadstool's has to hold its stem and its halo.
pub table Kind | room: F32 {
  clover       | 1.2
  toadstool    | 3.5
}

// `at` is the middle of a clover's leaf or a toadstool's cap.
pub data Sprout { kind: Kind, at: Vec2, radius: F32, quirk: F32 }

// Up to three sprouts come up by each burrow, one after another.
pub fn around(burrows: [Burrow]) -> List<Sprout> {
  var sprouts = List<Sprout>()
  for burrow in burrows {
    kind: Kind = if fract(burrow.quirk * 37) < 0.2 { :toadstool } else { :clover }
    bed = burrow.at + direction(burrow.quirk * 3.6 + 1.8) * 38
    for number in 0..3 {
      needed = (if kind == :toadstool { 0.58 } else { 0.42 }) + F32(number) * 0.09
      if burrow.fertility <= needed { break }
      quirk = fract(burrow.quirk * 91 + F32(number) * 0.36)
      radius = (14 - F32(number) * 2.5) * smoothstep(needed, needed + 0.08, burrow.fertility)
      sprouts.push(Sprout { kind, at: bed + direction(quirk * tau) * 14, radius, quirk })
    }
  }

  sprouts
}

// Here and below, `at` is measured in the sprout's radii.
fn Sprout.clover_at(self, at: Vec2, night: Night) -> Rgba {
  turned = at.rotate(direction(@quirk * 20))
  leaflet = round(turned.y.atan2(turned.x) * 3 / tau)
  place = turned.rotate(direction(-leaflet * tau / 3))

  // Each leaflet is a heart, made of two ovals.
  outside = (vec2(place.x - 0.55, (abs(place.y) - place.x * 0.28) * 1.45).length() - 0.47) * @radius
  chevron = smoothstep(0.1, 0.02, abs(place.x + abs(place.y) * 0.6 - 0.62))
  green = rgb(0.07, 0.36, 0.07).mix(rgb(0.3, 0.6, 0.25), chevron * 0.7)
    * (0.5 + place.x * 0.6 + place.y * 0.4)
  green.opaque() * night.coverage(outside)
}

fn Sprout.toadstool_at(self, at: Vec2, night: Night) -> Rgba {
  // It shines by itself, so the lantern's light is taken back out of its color.
  glow = rgb(1.3, 2.6, 1.1) * (0.85 + 0.15 * cos(night.time * 0.9 + @quirk * 30))
    / (rgb(7, 3, 0.5) * night.lantern_glow(@at) + 1)
  halo = (glow * (smoothstep(@kind.room, 0, at.length()).powi(3) * 0.25)).with_alpha(0)

  off_stem = abs(at.x - at.y * at.y * (@quirk - 0.5) * 0.25)
  stem = night.coverage((off_stem - 0.12) * @radius) * smoothstep(2.3, 1.7, abs(at.y - 0.1))
    * step(0, at.y)
  dome = max(vec2(at.x, (at.y - 0.45) * 0.9).length() - 1, at.y - 0.65 + at.x * at.x * 0.25)
  gills = cos(at.x.atan2(at.y + 0.9) * 30) * 0.12 * smoothstep(-0.5, 0.4, at.y)
  cap = glow * (0.62 + at.y * 0.55 - at.x * 0.15 + gills)
  halo
    .mix((glow * (0.5 - at.y * 0.15)).opaque(), stem)
    .mix(cap.opaque(), night.coverage(dome * @radius))
}

pub fn draw(edit pass: RenderPass, sprouts: [Sprout], night: Night) {
  pass.draw_quads(
    gpu.Buffer.of(sprouts),
    :premultiplied,
    sprout => Quad.square(sprout.at, sprout.radius * sprout.kind.room),
    (pixel, sprout) => match sprout.kind {
      :clover => sprout.clover_at((pixel.uv * 2 - 1) * sprout.kind.room, night)
      :toadstool => sprout.toadstool_at((pixel.uv * 2 - 1) * sprout.kind.room, night)
    },
  )
}
