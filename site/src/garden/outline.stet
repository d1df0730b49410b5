// The points around each leaf's edge that a worm can feel, and how wide the leaf is at each.
// They're measured from the leaves' shapes when the page is built.
import math { tau }
import shading { Vec2, direction }
import ./species { Shape, Species }

// `at` and `width` are in the leaf's own coordinates.
pub data EdgePoint { at: Vec2, width: F32, is_end: Bool }

// Every outline begins here, at the end of the stalk.
pub const stalk = 0

const spacing: F32 = 0.24
const mouthful: F32 = 0.13
const rays = 180
const samples = 180  // With fewer, one of a birch leaf's teeth can lie between two of them.
const finest_arc: F32 = 0.002

const outlines: List<List<EdgePoint>> = Species.all.map(kind => trace_edge(kind.shape()))

pub fn of(kind: Species) -> [EdgePoint] { outlines[Int(kind)] }

// Goes once around the leaf, and keeps every tip, with evenly spaced points between the tips.
fn trace_edge(shape: Shape) -> List<EdgePoint> {
  rim = List.filled_by(rays, ray => edge_toward(shape, direction(F32(ray) * tau / rays) * -1))
  var points = List<EdgePoint>()
  for ray, at in rim {
    is_due = points.last().map(last => (at - last.at).length() >= spacing) else true
    if is_due or is_tip(rim, ray) {
      points.push(EdgePoint { at, width: width_at(shape, at), is_end: shape.is_end(at) })
    }
  }

  points
}

// The last place that the leaf covers, on the way out from its middle.
fn edge_toward(shape: Shape, heading: Vec2) -> Vec2 {
  var radius: F32 = 1.1
  while radius > 0 and not shape.covers(heading * radius) { radius -= 0.04 }
  while shape.covers(heading * (radius + 0.005)) { radius += 0.005 }
  heading * radius
}

fn is_tip(rim: [Vec2], ray: Int) -> Bool {
  radius = rim[ray].length()
  for apart in 1..=6 {
    if rim[(ray + apart) % rays].length() > radius { return false }
    if rim[(ray - apart).floor_mod(rays)].length() >= radius { return false }
  }

  true
}

// How much leaf crosses a circle of one mouthful around a point. That's little at a stalk or a tip,
// half of the circle on a flat side, and more in a notch.
fn width_at(shape: Shape, at: Vec2) -> F32 {
  turn: F32 = tau / samples
  var width: F32 = 0
  for sample in 0..samples {
    width += covered_angle(shape, at, F32(sample) * turn, turn) * mouthful
  }

  width
}

// How much of a short arc of that circle is on the leaf. An arc that crosses the leaf's edge is
// halved until it's too short to matter.
fn covered_angle(shape: Shape, at: Vec2, start: F32, arc: F32) -> F32 {
  starts_on_leaf = shape.covers(at + direction(start) * mouthful)
  if arc > finest_arc and starts_on_leaf != shape.covers(at + direction(start + arc) * mouthful) {
    half = arc / 2
    return covered_angle(shape, at, start, half) + covered_angle(shape, at, start + half, half)
  }

  if starts_on_leaf { arc } else { 0 }
}
