// Paints the prints of the gardener's boots, and the ripples that run out from them.
import gpu
import graphics { RenderPass }
import shading { Quad, Rgba, Vec2, abs, exp, fract, rgb, rgba, sin, smoothstep, vec2 }
import ../garden/footstep { Footstep, seconds_to_fade, tremor_range }

const print_room: Vec2 = vec2(135, 65)

fn print_quad(step: Footstep) -> Quad {
  outward = step.heading.perpendicular() * (if step.is_left { -1 } else { 1 })
  Quad { center: step.at, across: step.heading * print_room.x, down: outward * print_room.y }
}

// `at` is in millimeters toward the toe, and toward the outside of the foot.
fn print_color(at: Vec2, age: F32) -> Rgba {
  across = at.y + at.x * max(at.x, 0) / 900
  sole = max((vec2((at.x - 35) / 85, across / 50).length() - 1) * 50, -22 - at.x)
  heel = max(vec2(at.x + 76, across * 1.1).length() - 42, at.x + 46)
  tread = smoothstep(0.1, 0.18, abs(fract((at.x + abs(across) * 0.5) / 21) - 0.5))
  pressure = smoothstep(3, -3, min(sole, heel)) * (0.55 + tread * 0.37)
  rgb(0.004, 0.008, 0.01).with_alpha(pressure * smoothstep(seconds_to_fade, 1, age))
}

pub fn draw(edit pass: RenderPass, footsteps: [Footstep]) {
  pass.draw_quads(
    gpu.Buffer.of(footsteps),
    :alpha,
    step => print_quad(step),
    (pixel, step) => print_color((pixel.uv * 2 - 1) * print_room, step.age),
  )
}

fn ripple_at(at: Vec2, step: Footstep) -> Rgba {
  behind_front = (step.tremor_radius() - (at - step.at).length()) / 45
  strength = exp(-behind_front * behind_front) * smoothstep(tremor_range, 150, step.tremor_radius())
  shift = (at - step.at).normalize_or_zero() * (sin(behind_front * 3) * strength * 8)
  rgba(shift.x, shift.y, strength, 1)
}

// Makes a map whose red and green say how far the ground is jolted, and whose blue says how hard.
pub fn draw_ripples(edit pass: RenderPass, footsteps: [Footstep]) {
  pass.draw_quads(
    gpu.Buffer.of(footsteps.filter(step => step.is_shaking())),
    :add,
    step => Quad.square(step.at, step.tremor_radius() + 120),
    (pixel, step) => ripple_at(pixel.position_2d(), step),
  )
}
