// A footstep, and the tremor that spreads from it through the soil.
import shading { Vec2 }

const tremor_speed: F32 = 750
pub const tremor_range: F32 = 520

// How long a boot's print stays in the grass.
pub const seconds_to_fade: F32 = 7

pub data Footstep { at: Vec2, heading: Vec2, is_left: Bool, age: F32 = 0 }

pub fn Footstep.tremor_radius(self) -> F32 { min(@age * tremor_speed, tremor_range) }

// The soil goes on shaking for a moment after the tremor has gone as far as it can.
pub fn Footstep.is_shaking(self) -> Bool { @age < tremor_range / tremor_speed + 0.2 }
