// Which part of the lawn is in the window. The lawn always fills it.
import shading { Camera2d, Vec2, clamp, sqrt, vec2 }
import ./garden/plot

const close_span: F32 = 480
const closest_span: F32 = 300

// On a sideways phone, style.css leaves this share of the width clear, between the panels.
const clear_share: F32 = 0.44

// This many millimeters are kept clear beyond a worm's reach, for its girth and the camera's lag.
const reach_margin: F32 = 15

// `window` is in pixels. `span` is the side of a square with the same area as what shows, in
// millimeters, so that a tall window and a wide one show as much as each other.
pub type Camera {
  pub readonly center: Vec2 = plot.middle,
  pub readonly span: F32 = 1050,
  pub readonly window: Vec2 = vec2(960, 600),
}

pub fn Camera.new() -> Camera { Camera {} }

pub fn Camera.millimeters_per_pixel(self) -> F32 { @span / sqrt(@window.x * @window.y) }

pub fn Camera.view(self) -> Camera2d {
  size = @window * @millimeters_per_pixel()
  Camera2d { top_left: @center - size / 2, size }
}

pub fn Camera.place_under(self, pixel: Vec2) -> Vec2 {
  @view().top_left + pixel * @millimeters_per_pixel()
}

pub fn Camera.resize(edit self, window: Vec2) {
  @window = window.max(vec2(1, 1))
  @zoom(1, @window / 2)
}

// Slides the lawn by so many pixels.
pub fn Camera.pan(edit self, pixels: Vec2) {
  half = @view().size / 2
  @center = (@center - pixels * @millimeters_per_pixel()).max(half).min(plot.size - half)
}

// Magnifies the lawn about one pixel of the window.
pub fn Camera.zoom(edit self, scale: F32, pixel: Vec2) {
  held = @place_under(pixel)
  widest_span = sqrt(@window.x * @window.y) * min(plot.size.x / @window.x, plot.size.y / @window.y)
  @span = min(max(@span / scale, closest_span), widest_span)
  @pan((@place_under(pixel) - held) / @millimeters_per_pixel())
}

// style.css puts the panels at the sides of such a window.
fn Camera.is_sideways(self) -> Bool {
  @window.x >= 480 and @window.x > @window.y and @window.y <= 500
}

// Goes a fraction of the way toward a close view of a worm. A sideways phone has no room to trail
// its head, so there the view holds all that it can reach.
pub fn Camera.close_in(edit self, hole: Vec2, head: Vec2, reach: F32, fraction: F32) {
  var place = hole.mix(head, 0.7), span = close_span
  if @is_sideways() {
    clear_pixels = min(@window.x * clear_share, @window.y)
    place = hole
    span = max(span, 2 * (reach + reach_margin) / clear_pixels * sqrt(@window.x * @window.y))
  }

  @zoom((@span / span).pow(fraction), @window / 2)
  @pan((@center - place) * (fraction / @millimeters_per_pixel()))
}
