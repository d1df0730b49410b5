// Paints the burrows, the heaps of castings beside them, and the rich earth that spreads from
// those.
import gpu
import graphics { RenderPass }
import shading {
  Quad, Rgb, Rgba, Vec2, black, direction, exp, floor, noise, random, rgb, saturate, smoothstep,
  sqrt, vec2,
}
import ../garden/lawn { Lawn }
import ../garden/plot
import ../garden/soil { Heap, Soil }
import ./night { Night, shadow_slant }

// A burrow that has closed has no `radius`. `richness` is that of its recent castings, and
// `fertility` that of them all.
pub data Burrow { at: Vec2, radius: F32, richness: F32, fertility: F32, quirk: F32 }

// This starts at 0, and gets nearer to 1 with each milligram of castings.
fn richness_of(milligrams: F32) -> F32 { 1 - exp(milligrams / -1300) }

pub fn burrow_of(heap: Heap, lawn: Lawn) -> Burrow {
  recent = lawn.soil.recent_castings(heap, lawn.litter.ledger)
  hole = lawn.worms.get(heap.burrow)?.hole

  // What grew beside a closed burrow withers with the last of its heap.
  upkeep = if hole is none { saturate(recent / 100) } else { 1 }
  Burrow {
    at: heap.at,
    radius: F32(hole else 0) / 20,
    richness: richness_of(recent),
    fertility: richness_of(F32(lawn.litter.ledger.castings[heap.burrow])) * upkeep,
    quirk: random(heap.burrow),
  }
}

fn Burrow.earth_radius(self) -> F32 { 102 * sqrt(@richness) }

// Makes a map whose red says how rich the earth is in recent castings, for the turf to read.
pub fn draw_richness(edit pass: RenderPass, burrows: [Burrow]) {
  pass.draw_quads(
    gpu.Buffer.of(burrows),
    :add,
    burrow => Quad.square(burrow.at, burrow.earth_radius()),
    (pixel, burrow) => rgb(1, 0, 0)
      .with_alpha(smoothstep(0.5, 0, (pixel.uv - 0.5).length()) * (0.45 + burrow.richness * 0.55)),
  )
}

data Patch { at: Vec2, lushness: F32 }

// Adds green to that map, which says how rich it is in older ones.
pub fn draw_lushness(edit pass: RenderPass, soil: Soil, night: Night) {
  var patches = List<Patch>()
  for cell, milligrams in soil.old_castings_by_cell() {
    at = plot.center_of(cell)
    if milligrams > 0 and night.shows(at) {
      patches.push(Patch { at, lushness: richness_of(milligrams) })
    }
  }

  pass.draw_quads(
    gpu.Buffer.of(patches),
    :add,
    patch => Quad.square(patch.at, plot.cell_size * 1.3),
    (pixel, patch) => rgb(0, 1, 0)
      .with_alpha(smoothstep(0.5, 0, (pixel.uv - 0.5).length()) * patch.lushness * 0.63),
  )
}

fn Burrow.heap_radius(self) -> F32 { 24 * sqrt(@richness) }

pub fn Burrow.heap(self) -> Vec2 {
  @at + direction(@quirk * 3.6 - 0.2) * (5 + @heap_radius() * 0.7)
}

// How thickly crumbs lie at a place: 1 at the top of the heap, and 0 at its foot or by the hole's
// rim.
fn Burrow.depth_at(self, at: Vec2) -> F32 {
  on_heap = 1 - ((at - @heap()) * vec2(1, 1.2)).length() / (@heap_radius() + 0.01)
  if @radius == 0 { return on_heap }
  max(on_heap, (@radius + 5 - (at - @at).length()) * 0.06)
}

fn over(top: Rgba, bottom: Rgba) -> Rgba { top + bottom * (1 - top.a) }

// Each layer of the heap is a tilted grid, with one round crumb in each square that's deep enough.
fn Burrow.crumb_at(self, at: Vec2, layer: F32, night: Night) -> Rgba {
  (tilt, spacing) = (direction(layer * 1.1 + @quirk * 9), 4.6 + layer * 0.5)
  on_grid = (at - @at).rotate(tilt) / spacing + layer * 0.37
  square = on_grid.map(floor)
  offset = (on_grid - square - 0.5).rotate(tilt * vec2(1, -1)) * spacing
  luck = random((square.x * 7 + square.y * 131).to_int_clamped(-9999, 9999))
  growth = smoothstep(0, 0.12, @depth_at(at - offset) - layer * 0.1 + (luck - 0.5) * 0.12)
  radius = spacing * (0.36 + luck * 0.12) * growth
  lit = smoothstep(1.5, 0, (offset / (radius + 0.01) + shadow_slant * 0.5).length())
  color = rgb(0.12, 0.083, 0.042) * (0.12 + lit * (0.5 + layer * 0.17)) + lit.powi(14) * 0.05
  color.opaque() * (night.coverage(offset.length() - radius) * saturate(growth * 4))
}

fn Burrow.color_at(self, at: Vec2, night: Night) -> Rgba? {
  if @depth_at(at) < -0.6 { return none }

  var color = black.with_alpha(smoothstep(-0.3, 0.15, @depth_at(at - shadow_slant * 2)) * 0.8)
  for layer in 0..6 { color = over(@crumb_at(at, F32(layer), night), color) }
  if @radius == 0 { return color }
  over(black.with_alpha(smoothstep(1.5, -0.5, (at - @at).length() - @radius)), color)
}

pub fn draw(edit pass: RenderPass, burrows: [Burrow], night: Night) {
  pass.draw_quads(
    gpu.Buffer.of(burrows),
    :premultiplied,
    burrow => Quad.square(burrow.heap(), burrow.heap_radius() * 0.7 + 26),
    (pixel, burrow) => burrow.color_at(pixel.position_2d(), night),
  )
}
