// Paints each worm as a ribbon along a curve, shaded to look round and wet.
import gpu
import graphics { Blend, RenderPass, Texture }
import math { pi }
import shading {
  Rgba, Vec2, Vec3, Vec4, abs, black, cos, exp, mix, rgb, saturate, sin, smoothstep, sqrt, vec3,
}
import ../garden/worm { Worm }
import ./night { Night, shadow_slant }

const segments = 28

// `bends` has the heights of three waves across the straight line from the burrow to the head, and
// `length` is about that of the curve that they make.
pub type Pose {
  burrow: Vec2,
  head: Vec2,
  bends: Vec3,
  length: F32,
  radius: F32,
  phase: F32,
  paleness: F32,
  covered: F32 = 0,  // The share of it, from its burrow on, that's under leaves.
}

// From 1 when it hatches to 0 when it's as dark as the first worms.
fn paleness_of(worm: Worm) -> F32 {
  if worm.was_hatched() { saturate((160 - worm.length()) / 60) } else { 0 }
}

// The waves only take up length that the worm has to spare. A curve is no longer than
// hypot(reach, slack) if the squares of its weights add up to at most 1.
pub fn pose_of(worm: Worm) -> Pose {
  reach = (worm.head() - worm.burrow()).length()
  spare = sqrt(max(worm.length() * worm.length() - reach * reach, 0))
  slack = min(spare, reach * 1.05) * worm.slackness
  weights =
    vec3(sin(worm.phase * 0.13) * 0.6, sin(worm.phase * 0.31) * 0.8, cos(worm.phase * 0.31) * 0.6)
  Pose {
    burrow: worm.burrow(),
    head: worm.head(),
    bends: weights / vec3(1, 2, 3) * (slack * sqrt(2) / pi),
    length: reach.hypot(slack * weights.length()),
    radius: worm.girth * mix(0.62, 0.44, reach / worm.length()),
    phase: worm.phase,
    paleness: paleness_of(worm),
  }
}

// `progress` runs from 0 at the burrow to 1 at the head.
pub fn Pose.spine(self, progress: F32) -> Vec2 {
  angle = progress * pi
  sideways = (@head - @burrow).normalize_or_zero().perpendicular()
  @burrow.mix(@head, progress)
    + sideways * @bends.dot(vec3(sin(angle), sin(2 * angle), sin(3 * angle)))
}

// Worms are drawn both before the lying leaves and after them.
pub type Layer = under_leaves | over_leaves

// A place on the ribbon. `offset` goes out to it from the spine.
data Skin { from_head: F32, offset: Vec2 }

fn Pose.corner(self, number: Size, shift: Vec2, layer: Layer, night: Night) -> (Vec4, Skin)? {
  if layer == :under_leaves and @covered == 0 { return none }
  segment = number / 2
  progress = F32(segment) / segments
  forward = (@spine(progress + 0.02) - @spine(progress - 0.02)).normalize_or_zero()
  side: F32 = if number % 2 == 0 { -1 } else { 1 }
  offset = forward.perpendicular() * (side * (@radius * 1.6 + night.pixel))
  (
    night.view.project(@spine(progress) + offset + shift),
    Skin { from_head: (1 - progress) * @length, offset },
  )
}

// The pale band that a grown worm has, from 0 to 1.
fn Pose.saddle(self, from_head: F32) -> F32 {
  smoothstep(1.5, 1, abs(from_head / @radius - 9)) * (1 - @paleness)
}

// The head tapers to a blunt point, and swellings travel back from it.
fn Pose.radius_at(self, from_head: F32) -> F32 {
  taper = sqrt(saturate(1 - exp(-from_head / (@radius * 2.6))))
  tail = sqrt(saturate((@length - from_head) / @radius + 0.25))
  swelling = 1 + 0.09 * sin(from_head / 9 - @phase * 2) + 0.13 * @saddle(from_head)
  max(@radius * taper * tail * swelling, 0.01)
}

fn Pose.color_at(self, skin: Skin, night: Night) -> Rgba {
  radius = @radius_at(skin.from_head)
  slope = skin.offset / radius
  normal = Vec3.of(slope, sqrt(saturate(1 - slope.length_squared()))).normalize_or_zero()
  flesh = rgb(0.5, 0.12, 0.13)
    .mix(rgb(0.72, 0.3, 0.24), smoothstep(0, 75, skin.from_head))
    .mix(rgb(1.35, 1.15, 1.1), @paleness)
  saddle = @saddle(skin.from_head)

  // The rings fade out when they're too fine for the pixels.
  groove =
    smoothstep(0.2, 1, cos(skin.from_head * 2.3)) * (1 - saddle) * smoothstep(1.4, 0.6, night.pixel)
  shade = (0.25 + 0.8 * saturate(normal.dot(vec3(-0.25, -0.33, 0.91)))) * (1 - groove * 0.28)
  gleam = saturate(normal.dot(vec3(-0.2, -0.26, 0.945))).powi(60) * (1.1 - groove * 0.9)
  emergence = smoothstep(-2, 13, @length - skin.from_head)
  color = (flesh.mix(rgb(0.95, 0.52, 0.3), saddle) * shade + gleam) * emergence
  color.with_alpha(night.coverage(skin.offset.length() - radius))
}

fn Pose.shadow_at(self, skin: Skin) -> F32 {
  smoothstep(1.55, 0.6, skin.offset.length() / @radius_at(skin.from_head)) * 0.75
}

// A worm whose hole is covered stays under the leaves until it first comes to open ground.
pub fn slip_under(poses: [Pose], cover_map: Texture, night: Night) -> gpu.Buffer<Pose> {
  mapped = night.surroundings()
  var buffer = gpu.Buffer.of(poses)
  buffer.each((_, edit pose) => {
    for segment in 0..=segments {
      at = pose.spine(F32(segment) / segments)
      if cover_map.sample((at - mapped.top_left) / mapped.size).r < 0.1 { break }
      pose.covered = F32(segment + 1) / segments
    }
  })

  buffer
}

// From 0 where it's still under the leaves to 1 where it has come out, and may cross over them.
fn Pose.openness(self, skin: Skin) -> F32 {
  if @covered == 0 { 1 } else { smoothstep(0, 4, @length * (1 - @covered) - skin.from_head) }
}

// Paints a ribbon for each worm that has any part in this layer, `shift` away from where it lies.
fn draw_ribbons(
  edit pass: RenderPass,
  poses: gpu.Buffer<Pose>,
  layer: Layer,
  night: Night,
  paint: pure fn(Pose, Skin) -> Rgba,
  shift: Vec2 = Vec2.zero(),
  blend: Blend = :alpha,
) {
  pass.draw(
    :triangle_strip,
    2 * segments + 2,
    poses.size,
    blend,
    (number, worm) => poses.items()[worm].corner(number, shift, layer, night),
    (_, skin, worm) => paint(poses.items()[worm], skin),
  )
}

pub fn draw(edit pass: RenderPass, poses: gpu.Buffer<Pose>, layer: Layer, night: Night) {
  draw_ribbons(edit pass, poses, layer, night, shift: shadow_slant * 2.5, (pose, skin) => {
    share = if layer == :over_leaves { pose.openness(skin) } else { 1 - pose.openness(skin) }
    black.with_alpha(pose.shadow_at(skin) * share)
  })

  draw_ribbons(edit pass, poses, layer, night, (pose, skin) => {
    color = pose.color_at(skin, night)
    color.rgb().with_alpha(color.a * (if layer == :over_leaves { pose.openness(skin) } else { 1 }))
  })
}

// Under the leaves it's a dusky shape with no gleam, on which their veins still show, and a broken
// line tells it from a dark leaf. The rest is painted again in its own colors, which only shows
// where a tuft or a falling leaf has covered it.
fn Pose.color_through_leaves(self, skin: Skin, night: Night) -> Rgba {
  outside = skin.offset.length() - @radius_at(skin.from_head)
  dusk = rgb(0.07, 0.018, 0.09).mix(rgb(0.2, 0.17, 0.25), @paleness) * (1 + @saddle(skin.from_head))
  dashes = night.coverage(abs(outside) - max(0.3, night.pixel * 0.5))
    * smoothstep(-0.5, 0.1, cos(skin.from_head * 1.3))
  under =
    (dusk.opaque() * (night.coverage(outside) * 0.78)).mix(rgb(1, 0.75, 0.8).opaque(), dashes * 0.8)
  open = @color_at(skin, night)
  under.mix(open.rgb().opaque() * (open.a * 0.65), @openness(skin))
}

// Shows worms through all that has been drawn over them.
pub fn draw_through(edit pass: RenderPass, poses: gpu.Buffer<Pose>, night: Night) {
  draw_ribbons(edit pass, poses, :over_leaves, night, blend: :premultiplied, (pose, skin) => {
    pose.color_through_leaves(skin, night)
  })
}
