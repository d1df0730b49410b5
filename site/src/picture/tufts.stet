// Paints the leaves that stand in burrows. Each is rolled into a cone around the line from its
// handhold through its middle, with its two sides wrapped around toward the viewer.
import gpu
import graphics { RenderPass }
import math { pi }
import shading {
  Quad, Rgba, Vec2, black, clamp, direction, mix, rgb, saturate, sign, sin, smoothstep, sqrt,
  transparent, vec2,
}
import ../garden/leaf { Leaf }
import ../garden/litter { Litter }
import ../garden/outline
import ../garden/tuft { Tuft }
import ./leaves
import ./night { Night, shadow_slant }

// `grip` is in the leaf's own coordinates, and `share_above` comes straight from the ledger.
pub type Cone { leaf: Leaf, base: Vec2, grip: Vec2, share_above: F32, uprightness: F32 }

pub fn cone_of(tuft: Tuft, litter: Litter) -> Cone {
  leaf = litter.leaves[tuft.leaf]
  Cone {
    leaf,
    base: tuft.at,
    grip: outline.of(leaf.species)[tuft.grip].at,
    share_above: F32(litter.ledger.leaves[tuft.leaf].above) / F32(leaf.mass),
    uprightness: tuft.uprightness(),
  }
}

// How many millimeters of it stick out of the ground.
fn Cone.height(self) -> F32 { (@grip.length() + 1) * @leaf.radius * @share_above }

// It swings up from the way that it was lying, and keeps leaning a little to that side.
pub fn Cone.axis(self, time: F32) -> Vec2 {
  lying = (@grip * -1).rotate(direction(@leaf.angle))
  lean = lying.x.atan2(-lying.y) * mix(1, 0.26, @uprightness)
  breeze = sin(time * 1.3 - @base.x / 170 - @base.y / 260) * 0.04
  direction(lean + breeze - pi / 2) * mix(1, 0.88, @uprightness)
}

fn Cone.radius_at(self, height: F32) -> F32 { (3 + height * 0.2) / max(@uprightness, 0.03) }

fn Cone.half_width(self) -> F32 { min(@radius_at(@height()) + 3, @leaf.radius * 1.1) }

fn Cone.quad(self, axis: Vec2) -> Quad {
  across = axis * (@height() / 2)
  Quad {
    center: @base + across,
    across,
    down: axis.normalize_or_zero().perpendicular() * @half_width(),
  }
}

// Turns a place on the quad into millimeters up the cone and out from its axis.
fn Cone.place_at(self, uv: Vec2) -> Vec2 { vec2(uv.x * @height(), (uv.y * 2 - 1) * @half_width()) }

// The place on the flat leaf that's this high up the cone, and this far around it.
fn Cone.unroll(self, height: F32, angle: F32) -> Vec2 {
  buried = (@grip.length() + 1) * (1 - @share_above)
  from_grip = vec2(buried, 0) + vec2(height, angle * @radius_at(height)) / @leaf.radius
  @grip - from_grip.rotate(@grip.normalize_or_zero())
}

fn Cone.color_at(self, uv: Vec2, night: Night) -> Rgba? {
  place = @place_at(uv)
  radius = @radius_at(place.x)
  coverage = night.coverage(place.y.abs() - radius)
  if coverage == 0 { return none }

  side = clamp(place.y / radius, -1, 1)
  blur = night.pixel * 1.3 / @leaf.radius
  inside = leaves.paint(@leaf, @unroll(place.x, side.asin()), blur) else transparent
  outside =
    leaves.paint(@leaf, @unroll(place.x, sign(side) * pi - side.asin()), blur) else transparent

  // The outside is round, and the inside is a hollow that gets darker toward the hole.
  bulge = sqrt(saturate(1 - side * side))
  hollow = mix(1, 0.3 + uv.x * 0.65 + side * 0.25, @uprightness)
  behind = inside.a * (1 - outside.a)
  color = outside.rgb() * (outside.a * (0.6 + bulge * 0.55 - side * 0.35))
    + inside.rgb() * (behind * hollow)
  withered = color.mix(rgb(0.5, 0.24, 0.08) * color.r, smoothstep(0.6, 0.1, @share_above) * 0.85)
  (withered * (coverage * smoothstep(-5, 16, place.x))).with_alpha((outside.a + behind) * coverage)
}

fn Cone.shadow_at(self, uv: Vec2) -> Rgba {
  place = @place_at(uv)
  edge = min(@radius_at(place.x), @leaf.radius) * sqrt(smoothstep(1, 0.6, uv.x))
  black.with_alpha(smoothstep(2, -4, place.y.abs() - edge) * @uprightness * (0.75 - uv.x * 0.45))
}

pub fn draw(edit pass: RenderPass, cones: [Cone], night: Night) {
  buffer = gpu.Buffer.of(cones)
  pass.draw_quads(
    buffer,
    :alpha,
    cone => cone.quad(shadow_slant * 0.7 + vec2(cone.axis(night.time).x, 0)),
    (pixel, cone) => cone.shadow_at(pixel.uv),
  )
  pass.draw_quads(
    buffer,
    :premultiplied,
    cone => cone.quad(cone.axis(night.time)),
    (pixel, cone) => cone.color_at(pixel.uv, night),
  )
}
