// The moon and the gardener's lantern. Everything is painted in its own colors first and lit
// afterward, so that it all shares one light.
import shading { Camera2d, Rgb, Vec2, exp, noise, rgb, saturate, sin, smoothstep, vec2 }

const moonlight = rgb(0.22, 0.4, 0.95)
const flame = rgb(2.1, 1.35, 0.62)

// Where the moon throws the shadow of something that's one millimeter high.
pub const shadow_slant: Vec2 = vec2(0.6, 0.8)

// `pixel` is the width of one, in millimeters.
pub data Night { view: Camera2d, pixel: F32, time: F32, lantern: Vec2, lantern_radius: F32 }

// Nothing reaches into the picture from farther outside it than this.
const margin: F32 = 200

pub fn Night.surroundings(self) -> Camera2d {
  Camera2d { top_left: @view.top_left - margin, size: @view.size + margin * 2 }
}

// Whether something that's centered here might reach into the picture.
pub fn Night.shows(self, at: Vec2) -> Bool {
  inside = at - @view.top_left
  -margin < inside.x < @view.size.x + margin and -margin < inside.y < @view.size.y + margin
}

// How much of a pixel a shape covers, given how many millimeters outside it the pixel is.
pub fn Night.coverage(self, outside: F32) -> F32 { saturate(0.5 - outside / @pixel) }

pub fn Night.lantern_glow(self, at: Vec2) -> F32 {
  falloff = 1 + (at - @lantern).length_squared() / (@lantern_radius * @lantern_radius)
  1 / (falloff * falloff)
}

// The moon shines through the trees, which sway, and through clouds that drift by.
fn Night.moon_glow(self, at: Vec2) -> F32 {
  clouds = noise(at / 900 + vec2(0.03, 0.011) * @time)
  boughs =
    noise(at.rotate(shadow_slant) / vec2(330, 150) + vec2(0, 0.14) * sin(@time * 0.6 + at.x / 500))
  0.4 + 0.9 * smoothstep(0.38, 0.62, boughs * 0.6 + clouds * 0.4)
}

// The paint for something that shines by itself, and has this color however it's lit.
pub fn Night.shining(self, color: Rgb, at: Vec2) -> Rgb {
  color / (moonlight * @moon_glow(at) + flame * @lantern_glow(at))
}

// The color on the screen of something that was painted at `uv`.
pub fn Night.light(self, paint: Rgb, uv: Vec2) -> Rgb {
  at = @view.top_left + @view.size * uv
  flicker = 0.94 + 0.12 * noise(vec2(@time * 3, 0))
  vignette = 1.15 - (uv - 0.5).length_squared() * 0.9
  lit = paint * (moonlight * @moon_glow(at) + flame * (@lantern_glow(at) * flicker)) * vignette

  // Bright colors fade gently toward white, as they do on film.
  lit.map(amount => max(1 - exp(amount * -1.5), 0).pow(1.3))
}
