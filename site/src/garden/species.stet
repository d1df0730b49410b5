// The shapes of leaves. The worms feel the same formulas that the shaders draw.
//
// A leaf's own coordinates run from x = -1 at the end of its stalk to x = 1 at its tip.
import shading { Vec2, abs, clamp, cos, direction, fract, round, saturate, sqrt, vec2 }

// `length` is a typical leaf's, with its stalk, in millimeters, and `mass` is in milligrams.
pub table Species | length: F32 | mass: F32 {
  maple           | 124         | 900
  sweetgum        | 116         | 800
  oak             | 112         | 850
  birch           | 84          | 400
  cherry          | 102         | 600
  willow          | 118         | 350
}

// A blade is a fan of pointed lobes, which all start on the midrib at x = `base`.
pub data Shape {
  base: F32,
  side_lobes: F32 = 0,  // How many there are on each side of the middle one.
  spread: F32 = 1,      // The angle between neighbors.
  taper: F32 = 0,       // How much shorter the outer ones are.
  fatness: F32,         // Half of a lobe's width, over its length.
  skew: F32,            // Above 0 moves a lobe's widest part toward its tip.
  point: F32,           // How far its tip is drawn out.
  scallops: F32 = 0,
  teeth: F32 = 0,
}

pub fn Species.shape(self) -> Shape {
  match self {
    :maple => Shape {
      base: -0.3,
      side_lobes: 2,
      spread: 0.8,
      taper: 0.11,
      fatness: 0.3,
      skew: 0.2,
      point: 0.6,
      scallops: 0.16,
      teeth: 0.1,
    }
    :sweetgum => Shape {
      base: -0.2,
      side_lobes: 2,
      spread: 0.95,
      taper: 0.075,
      fatness: 0.22,
      skew: -0.3,
      point: 0.45,
      teeth: 0.05,
    }
    :oak => Shape { base: -0.76, fatness: 0.29, skew: 0.35, point: 0.1, scallops: 0.42 }
    :birch => Shape { base: -0.58, fatness: 0.37, skew: -0.65, point: 0.1, teeth: 0.1 }
    :cherry => Shape { base: -0.7, fatness: 0.29, skew: -0.1, point: 0.6, teeth: 0.045 }
    :willow => Shape { base: -0.82, fatness: 0.115, skew: -0.35, point: 0.2, teeth: 0.03 }
  }
}

const stalk_radius: F32 = 0.022

// A place as its nearest lobe sees it: how far it is along that lobe's rib, and off to the side.
pub data LobePlace { along: F32, across: F32, length: F32 }

pub fn Shape.place_on_lobe(self, at: Vec2) -> LobePlace {
  from_base = vec2(at.x - @base, at.y)
  lobe = clamp(round(from_base.y.atan2(from_base.x) / @spread), -@side_lobes, @side_lobes)
  rib = direction(lobe * @spread)
  length = (1 - @base) * (1 - @taper * lobe * lobe)
  LobePlace { along: rib.dot(from_base), across: rib.cross(from_base), length }
}

// Half of a lobe's width, over its length, as `progress` goes from 0 at its base to 1 at its tip.
fn Shape.half_width(self, progress: F32) -> F32 {
  skewed = progress - @skew * progress * (1 - progress)
  lens = 4 * skewed * (1 - skewed)
  rounded = lens * (1.35 - 0.35 * lens) * (1 - @point * progress * progress * progress)
  scallop = 1 - sqrt(saturate(0.52 + 0.48 * cos(progress * 29 + 2)))
  @fatness * rounded * (1 - @scallops * scallop) * (1 - @teeth * fract(-progress * 15))
}

// Roughly how far a place is outside the blade. It's negative inside.
pub fn Shape.outside_blade(self, place: LobePlace) -> F32 {
  beyond_ends = max(max(-place.along, place.along - place.length), 0)
  half_width = @half_width(saturate(place.along / place.length)) * place.length
  abs(place.across) - half_width + beyond_ends
}

pub fn Shape.outside_stalk(self, at: Vec2) -> F32 {
  nearest = vec2(clamp(at.x, stalk_radius - 1, @base + 0.1), 0)
  (at - nearest).length() - stalk_radius
}

// Whether a place on the edge is on the stalk, or in the last tenth of a lobe.
pub fn Shape.is_end(self, at: Vec2) -> Bool {
  place = @place_on_lobe(at)
  @outside_stalk(at) < 0 or place.along > 0.9 * place.length
}

pub fn Shape.covers(self, at: Vec2) -> Bool {
  @outside_blade(@place_on_lobe(at)) < 0 or @outside_stalk(at) < 0
}
