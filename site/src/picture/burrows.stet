// Paints the burrows, the heaps of castings beside them, and the rich earth that spreads from
// those.
import gpu
import graphics { RenderPass }
import shading {
  Quad, Rgb, Rgba, Vec2, black, direction, exp, floor, noise, random, rgb, saturate, smoothstep,
  sqrt, vec2, white,
}
import ../garden/litter { Litter }
import ../garden/worm { Worm }
import ./night { Night, shadow_slant }

// `richness` starts at 0, and gets nearer to 1 with each milligram of castings.
pub data Burrow { at: Vec2, radius: F32, richness: F32, quirk: F32 }

pub fn burrow_of(worm: Worm, litter: Litter) -> Burrow {
  Burrow {
    at: worm.burrow(),
    radius: F32(worm.hole) / 20,
    richness: 1 - exp(F32(litter.ledger.castings[worm.id]) / -1300),
    quirk: random(worm.id),
  }
}

fn Burrow.earth_radius(self) -> F32 { 102 * sqrt(@richness) }

// Makes a map whose red says how rich the earth is, for the turf to read.
pub fn draw_richness(edit pass: RenderPass, burrows: [Burrow]) {
  pass.draw_quads(
    gpu.Buffer.of(burrows),
    :add,
    burrow => Quad.square(burrow.at, burrow.earth_radius()),
    (pixel, burrow) => white.with_alpha(
      smoothstep(0.5, 0, (pixel.uv - 0.5).length()) * (0.45 + burrow.richness * 0.55)
    ),
  )
}

fn Burrow.heap_radius(self) -> F32 { 24 * sqrt(@richness) }

pub fn Burrow.heap(self) -> Vec2 {
  @at + direction(@quirk * 3.6 - 0.2) * (@radius + @heap_radius() * 0.7)
}

// How thickly crumbs lie at a place: 1 at the top of the heap, and 0 at its foot or by the hole's
// rim.
fn Burrow.depth_at(self, at: Vec2) -> F32 {
  on_heap = 1 - ((at - @heap()) * vec2(1, 1.2)).length() / (@heap_radius() + 0.01)
  max(on_heap, (@radius + 5 - (at - @at).length()) * 0.06)
}

fn over(top: Rgba, bottom: Rgba) -> Rgba { top + bottom * (1 - top.a) }

// Each layer of the heap is a tilted grid, with one round crumb in each square that's deep enough.
fn Burrow.crumb_at(self, at: Vec2, layer: F32, night: Night) -> Rgba {
  (tilt, spacing) = (direction(layer * 1.1 + @quirk * 9), 4.6 + layer * 0.5)
  on_grid = (at - @at).rotate(tilt) / spacing + layer * 0.37
  square = on_grid.map(floor)
  offset = (on_grid - square - 0.5).rotate(tilt * vec2(1, -1)) * spacing
  luck = random((square.x * 7 + square.y * 131).to_int_clamped(-9999, 9999))
  growth = smoothstep(0, 0.12, @depth_at(at - offset) - layer * 0.1 + (luck - 0.5) * 0.12)
  radius = spacing * (0.36 + luck * 0.12) * growth
  lit = smoothstep(1.5, 0, (offset / (radius + 0.01) + shadow_slant * 0.5).length())
  color = rgb(0.12, 0.083, 0.042) * (0.12 + lit * (0.5 + layer * 0.17)) + lit.powi(14) * 0.05
  color.opaque() * (night.coverage(offset.length() - radius) * saturate(growth * 4))
}

fn Burrow.color_at(self, at: Vec2, night: Night) -> Rgba? {
  if @depth_at(at) < -0.6 { return none }

  var color = black.with_alpha(smoothstep(-0.3, 0.15, @depth_at(at - shadow_slant * 2)) * 0.8)
  for layer in 0..6 { color = over(@crumb_at(at, F32(layer), night), color) }
  over(black.with_alpha(smoothstep(1.5, -0.5, (at - @at).length() - @radius)), color)
}

pub fn draw(edit pass: RenderPass, burrows: [Burrow], night: Night) {
  pass.draw_quads(
    gpu.Buffer.of(burrows),
    :premultiplied,
    burrow => Quad.square(burrow.heap(), burrow.heap_radius() * 0.7 + 26),
    (pixel, burrow) => burrow.color_at(pixel.position_2d(), night),
  )
}
