// One leaf, and how it moves while it's loose.
import math { tau }
import shading { Vec2, cos, direction, mix, saturate, sin, vec2 }
import ../rules/ledger { Milligrams }
import ../rules/memory { Touch }
import ./dice { Dice }
import ./outline
import ./plot
import ./species { Species }

const fall_speed: F32 = 210

// How long a leaf from the trees takes to come down into the light.
pub const seconds_to_appear: F32 = 0.2

// The ledger takes a leaf that weighs nothing to have been eaten.
pub type Mass = Milligrams where it > 0

// What the worms that hold a leaf do to it in one step. The grass grips a leaf so well that it has
// no momentum, so a force is given as the speed that it causes.
pub data Tug { force: Vec2 = Vec2.zero(), twist: F32 = 0, worms: u16 = 0 }

pub data Leaf {
  species: Species,
  radius: F32,  // Half of its length.
  mass: Mass,
  quirk: F32,  // A random number from 0 to 1, which makes it look and flutter its own way.
  at: Vec2,
  angle: F32,
  height: F32 = 0,
  velocity: Vec2 = Vec2.zero(),
  age: F32 = 0,
  tug: Tug = Tug {},
  holders: u16 = 0,  // How many worms tugged it at the last step.
}

pub fn Leaf.new(species: Species, at: Vec2, edit dice: Dice) -> Leaf {
  scale = dice.between(0.72, 1.08)
  Leaf {
    species,
    radius: species.length * scale / 2,
    mass: (species.mass * scale * scale).to_int_clamped(1, 10_000),
    quirk: dice.between(0, 1),
    at: plot.keep_inside(at),
    angle: dice.between(0, tau),
  }
}

pub fn Leaf.is_airborne(self) -> Bool { @height > 0 }

// Where one of the points of its outline is on the lawn.
pub fn Leaf.place_of(self, point: u8) -> Vec2 {
  @at + outline.of(@species)[point].at.rotate(direction(@angle)) * @radius
}

// What a worm feels there.
pub fn Leaf.touch(self, point: u8) -> Touch {
  millimeters = outline.of(@species)[point].width * @radius
  Touch { point, width: u16((millimeters * 10).round().to_int_clamped(0, 9999)) }
}

pub fn Leaf.is_end(self, point: u8) -> Bool { outline.of(@species)[point].is_end }

// Whether two leaves feel the same all the way around.
pub spec fn Leaf.is_shaped_like(self, other: Leaf) -> Bool {
  @species == other.species and identical(@radius, other.radius)
}

pub spec fn Leaf.lies_like(self, other: Leaf) -> Bool {
  @is_shaped_like(other) and identical(@at, other.at) and identical(@angle, other.angle)
}

pub fn Leaf.covers(self, place: Vec2) -> Bool {
  offset = (place - @at) / @radius
  offset.length() < 1.1 and @species.shape().covers(offset.rotate(direction(-@angle)))
}

// How much larger than life it looks, along its length and across it. A leaf in the air is nearer
// to the viewer, and looks narrower as it rocks.
pub fn Leaf.magnification(self) -> Vec2 {
  rock = mix(1, 0.74 + 0.26 * cos(@age * 6 + @quirk * 70), saturate(@height / 90))
  vec2(1, rock) * (1 + @height / 700)
}

// The part of it that's seen at a place, if any, as the way there from its middle once it has
// landed.
pub fn Leaf.part_seen_at(self, place: Vec2) -> Vec2? {
  part = ((place - @at).rotate(direction(-@angle)) / @magnification()).rotate(direction(@angle))
  if @covers(@at + part) { part } else { none }
}

// A falling leaf swings from side to side, and loses the speed that it was thrown with.
pub fn Leaf.flutter(edit self, seconds: F32) {
  @age += seconds
  swing = direction(@quirk * 40) * (sin(@age * 3.4 + @quirk * 90) * min(@height, 110))
  @at = plot.keep_inside(@at + (@velocity + swing) * seconds)
  @velocity = @velocity / (1 + seconds * 1.5)
  @angle += (@quirk - 0.5) * 4 * seconds
  @height = max(@height - fall_speed * seconds, 0)
}

pub fn Leaf.tug_by(edit self, point: u8, force: Vec2) {
  @tug.force += force
  @tug.twist += (@place_of(point) - @at).cross(force)
  @tug.worms += 1
}

// Tugging a leaf by its edge also swings it around, so that the held end comes to lead.
pub fn Leaf.slide(edit self, seconds: F32) {
  @holders = @tug.worms
  if @holders == 0 { return }
  @at += @tug.force * seconds
  @angle += @tug.twist / (0.6 * @radius * @radius) * seconds
  @tug = Tug {}
}

// The gardener is stronger than any number of worms.
pub fn Leaf.stay(edit self) { (@holders, @tug) = (@tug.worms, Tug {}) }
