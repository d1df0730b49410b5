// Converts between a place, which is in millimeters, and a Spot, in the rules' whole numbers.
import shading { Vec2, vec2 }
import ../rules/body { Spot, farthest, units_per_millimeter }

pub fn spot_at(place: Vec2) -> Spot {
  Spot {
    x: (place.x * units_per_millimeter).round().to_int_clamped(-farthest, farthest),
    y: (place.y * units_per_millimeter).round().to_int_clamped(-farthest, farthest),
  }
}

pub fn place_of(spot: Spot) -> Vec2 { vec2(F32(spot.x), F32(spot.y)) / units_per_millimeter }
