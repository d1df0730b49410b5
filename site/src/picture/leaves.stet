// Paints leaves, whether they're falling or lying on the grass.
import gpu
import graphics { Fragment, RenderPass }
import shading {
  Quad, Rgb, Rgba, Vec2, abs, black, direction, fract, noise, rgb, saturate, sign, smoothstep, vec2,
  white,
}
import ../garden/leaf { Leaf, seconds_to_appear }
import ../garden/species { LobePlace, Species }
import ./night { Night, shadow_slant }

// Each leaf is turning from the first of its colors to the second.
fn colors_of(species: Species) -> (Rgb, Rgb) {
  match species {
    :maple => (rgb(0.95, 0.36, 0.025), rgb(0.72, 0.055, 0.015))
    :sweetgum => (rgb(0.75, 0.06, 0.025), rgb(0.3, 0.018, 0.04))
    :oak => (rgb(0.62, 0.3, 0.05), rgb(0.36, 0.12, 0.03))
    :birch => (rgb(1.0, 0.7, 0.06), rgb(0.9, 0.44, 0.025))
    :cherry => (rgb(1.0, 0.45, 0.035), rgb(0.8, 0.14, 0.025))
    :willow => (rgb(0.6, 0.6, 0.08), rgb(0.95, 0.6, 0.07))
  }
}

fn veins(place: LobePlace, blur: F32) -> F32 {
  rib = smoothstep(blur, -blur, abs(place.across) - 0.016 * (1.1 - place.along / place.length))
  to_branch = abs(fract((place.along - abs(place.across) * 0.9) * 5) - 0.5) / 5
  max(rib, smoothstep(blur, -blur, to_branch - 0.007) * 0.55)
}

// The color at a place in the leaf's own coordinates, in which a pixel is `blur` wide.
pub fn paint(leaf: Leaf, at: Vec2, blur: F32) -> Rgba? {
  shape = leaf.species.shape()
  place = shape.place_on_lobe(at)
  outside_blade = shape.outside_blade(place)
  outside = min(outside_blade, shape.outside_stalk(at))
  if outside > blur { return none }

  (early, late) = colors_of(leaf.species)
  grain = at + leaf.quirk * 200
  turned = leaf.quirk + (noise(grain * 2.2) - 0.5) * 0.8 + smoothstep(-0.15, 0, outside_blade) * 0.3
  freckle = smoothstep(0.8, 0.92, noise(grain * 11)) * fract(leaf.quirk * 7)

  // The blade is creased along each rib, so the side that faces the moon is the brighter.
  crease = sign(place.across) * direction(leaf.angle).cross(shadow_slant) * 0.13
  rim = smoothstep(-0.035, 0, outside_blade) * 0.3
  blade = early.mix(late, saturate(turned)) * (0.92 + crease - rim - freckle * 0.45)
  veined = blade.mix(early * 0.8 + rgb(0.15, 0.16, 0.04), veins(place, blur) * 0.6)
  veined.mix(early * 0.55, saturate(outside_blade / blur))
    .with_alpha(saturate(0.5 - outside / blur))
}

// The quads have this much room around a leaf, for the soft edge of its shadow.
const margin: F32 = 1.15

fn quad(leaf: Leaf) -> Quad {
  (along, size) = (direction(leaf.angle), leaf.magnification() * (leaf.radius * margin))
  Quad { center: leaf.at, across: along * size.x, down: along.perpendicular() * size.y }
}

fn place_of(pixel: Fragment) -> Vec2 { (pixel.uv * 2 - 1) * margin }

// A new leaf fades in, as it comes down into the light.
fn presence(leaf: Leaf) -> F32 {
  if leaf.is_airborne() { saturate(leaf.age / seconds_to_appear) } else { 1 }
}

fn color_at(pixel: Fragment, leaf: Leaf, night: Night) -> Rgba? {
  color = try paint(leaf, place_of(pixel), night.pixel * 1.2 / leaf.radius)
  (color.rgb() * (1 + leaf.height / 900)).with_alpha(color.a * presence(leaf))
}

fn shadow_quad(leaf: Leaf) -> Quad {
  Quad { ..quad(leaf), center: leaf.at + shadow_slant * (3.5 + leaf.height * 0.25) }
}

fn shadow_at(pixel: Fragment, leaf: Leaf) -> Rgba? {
  shape = leaf.species.shape()
  outside = shape.outside_blade(shape.place_on_lobe(place_of(pixel)))
  black.with_alpha(
    smoothstep(0.13, -0.06, outside) * presence(leaf) * 0.7 / (1 + leaf.height / 200)
  )
}

// Each leaf is drawn just after its own shadow, so that it shades the leaves under it.
data Layer { leaf: Leaf, is_shadow: Bool }

pub fn draw(edit pass: RenderPass, leaves: [Leaf], night: Night) {
  var layers = List<Layer>()
  for leaf in leaves {
    layers.push(Layer { leaf, is_shadow: true })
    layers.push(Layer { leaf, is_shadow: false })
  }

  pass.draw_quads(
    gpu.Buffer.of(layers),
    :alpha,
    layer => if layer.is_shadow { shadow_quad(layer.leaf) } else { quad(layer.leaf) },
    (pixel, layer) => if layer.is_shadow {
      shadow_at(pixel, layer.leaf)
    } else {
      color_at(pixel, layer.leaf, night)
    },
  )
}

// Makes a map that's white wherever there's a leaf, for the worms to read.
pub fn draw_cover(edit pass: RenderPass, leaves: [Leaf]) {
  pass.draw_quads(
    gpu.Buffer.of(leaves),
    :alpha,
    leaf => quad(leaf),
    (pixel, leaf) => {
      shape = leaf.species.shape()
      outside = shape.outside_blade(shape.place_on_lobe(place_of(pixel)))
      white.with_alpha(smoothstep(2, 0, outside * leaf.radius))
    },
  )
}
