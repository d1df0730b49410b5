// The soil, and the grass that grows in it. Whatever stands up is drawn leaning up the screen.
import gpu
import graphics { Fragment, RenderPass, Texture }
import shading {
  Camera2d, Quad, Rgb, Rgba, Vec2, abs, direction, floor, fract, mix, noise, random, rgb, rgba, sin,
  smoothstep, step, vec2,
}
import ./night { Night }

const clump_spacing: F32 = 22
const blades_per_clump = 5

// Each runs from 0 on poor turf to about 1 where many leaves have been eaten, lately or long ago.
data Richness { recent: F32, older: F32 }

// The noise roughens its edges.
fn richness_at(at: Vec2, richness_map: Texture, view: Camera2d) -> Richness {
  both = richness_map.sample((at - view.top_left) / view.size).rg() * (0.7 + noise(at / 23) * 0.6)
  Richness { recent: both.x, older: both.y }
}

fn soil_color(at: Vec2, richness: Richness) -> Rgb {
  tilted = at.rotate(direction(0.6))
  grit = noise(tilted / 2.6)
  moss = smoothstep(0.25, 0.65, noise(at / 130) * 0.7 + noise(at / 17) * 0.3)
  poor = rgb(0.05, 0.085, 0.05).mix(rgb(0.02, 0.075, 0.04), moss)
  sward = poor.mix(rgb(0.025, 0.12, 0.025), smoothstep(0.05, 0.8, richness.older))

  // The slope of the noise toward the moon lights the earth as if it were in clods.
  relief = noise((tilted + vec2(0.5, 2)) / 6) - noise(tilted / 6)
  rich = rgb(0.034, 0.025, 0.014) * (1 + relief * 1.6)
  sward.mix(rich, smoothstep(0.16, 0.4, richness.recent + (grit - 0.5) * 0.14)) * (0.7 + grit * 0.6)
}

// `span` goes from its root to its tip, and `quirk` is a random number from 0 to 1.
data Blade { root: Vec2, span: Vec2, quirk: F32, color: Rgb }

// The blades that are in view, from the top down, so that nearer ones are drawn over farther ones.
fn grass_in(view: Camera2d, richness_map: Texture) -> gpu.Buffer<Blade> {
  first = (view.top_left / clump_spacing).map(floor) - 2
  columns = (view.size.x / clump_spacing + 5).to_int_clamped(1, 1000)
  rows = (view.size.y / clump_spacing + 5).to_int_clamped(1, 1000)
  gpu.Buffer.filled_by(columns * rows * blades_per_clump, number => {
    (clump, blade) = (u32.wrap(number) / blades_per_clump, u32.wrap(number) % blades_per_clump)
    sown = sow_blade(first + vec2(F32(clump % u32(columns)), F32(clump / u32(columns))), blade)
    sown.fed(richness_at(sown.root, richness_map, view))
  })
}

fn sow_blade(cell: Vec2, blade: u32) -> Blade {
  clump_seed = (cell.x + cell.y * 300 + 1000).to_int_clamped(0, 100_000) * 64
  seed = clump_seed + Int(blade % blades_per_clump) * 4
  root = (cell + vec2(random(clump_seed + 62), random(clump_seed + 63))) * clump_spacing
  lean = (random(seed) - 0.5) * 1.8
  length = mix(14, 36, random(seed + 1)) * (0.6 + noise(root / 130) * 0.8)
  Blade {
    root: root + vec2(lean * 7, 0),
    span: direction(lean - 1.5) * length,
    quirk: random(seed + 2),
    color: rgb(0.04, 0.2, 0.11).mix(rgb(0.17, 0.3, 0.14), random(seed + 3).powi(2)),
  }
}

// Recent castings bury most of the grass, and what's left grows taller and greener. Over older ones
// it all grows so, and taller still.
fn Blade.fed(self, richness: Richness) -> Blade {
  regrowth = smoothstep(0.05, 0.8, richness.older)
  lushness = max(smoothstep(0.05, 0.5, richness.recent), regrowth)
  survival = if @quirk > 0.93 {
    1
  } else {
    smoothstep(0.1, 0, richness.recent - 0.15 - @quirk * 0.3)
  }

  Blade {
    ..self,
    span: @span * (survival * (1 + lushness * 0.3 + regrowth * 0.15)),
    color: @color.mix(rgb(0.09, 0.36, 0.06), lushness * 0.8),
  }
}

const half_room: F32 = 5
const dew = rgba(1.3, 1.6, 1.6, 1)

fn Blade.quad(self, night: Night) -> Quad {
  breeze = sin(night.time * 1.3 - @root.x / 170 - @root.y / 260 + @quirk * 1.5) * 0.09
  span = @span.rotate(direction(breeze))
  down = span.normalize_or_zero().perpendicular() * half_room
  Quad { center: @root + span / 2, across: span / 2, down }
}

fn Blade.color_at(self, pixel: Fragment, night: Night) -> Rgba {
  height = pixel.uv.x
  arch = (height * (1 - height) * 4 - 0.5) * -@span.x * 0.17
  across = (pixel.uv.y * 2 - 1) * half_room - arch
  outside = abs(across) - 1.5 * (1 - height * height * height)
  green = @color * (0.25 + height * 0.85 - across * 0.08)
  from_drop = vec2((height - 0.8) * @span.length(), across).length()
  green.with_alpha(night.coverage(outside) * smoothstep(0, 0.15, height))
    .mix(dew, @dewiness(from_drop, night))
}

// A few blades carry a drop of dew, which twinkles as they sway and as the lantern moves.
fn Blade.dewiness(self, from_drop: F32, night: Night) -> F32 {
  twinkle = smoothstep(
    0.2,
    1,
    sin(night.time * 0.8 + @quirk * 900 + (night.lantern.x + night.lantern.y) / 70),
  )
  step(0.9, fract(@quirk * 53)) * night.coverage(from_drop - 1.4) * (0.12 + twinkle * 0.88)
    / max(night.pixel, 1)
}

pub fn draw(edit pass: RenderPass, richness_map: Texture, night: Night) {
  pass.fill(pixel => {
    at = pixel.position_2d()
    soil_color(at, richness_at(at, richness_map, night.view))
  })

  pass.draw_quads(
    grass_in(night.view, richness_map),
    :alpha,
    blade => blade.quad(night),
    (pixel, blade) => blade.color_at(pixel, night),
  )
}
