// How far a worm can reach. Places are whole numbers, so that no rounding can get past the rule.

// Distances here are in hundredths of a millimeter, which is fine enough for slow, smooth motion.
pub const units_per_millimeter = 100

pub const farthest = 1_000_000
pub type Coordinate = Int where -farthest <= it <= farthest
pub type Length = Int where 0 <= it <= farthest

pub data Spot { x: Coordinate, y: Coordinate }

// A worm's head is never farther from its tail than the worm is long.
pub type Body { pub readonly tail: Spot, pub readonly head: Spot, pub readonly length: Length }
  claim is_within(@tail, @head, @length)
  // Its tail stays in its burrow, and it never shrinks.
  claim every method { @tail == old @tail and @length >= old @length }

spec fn is_within(a: Spot, b: Spot, distance: Length) -> Bool {
  (a.x - b.x) * (a.x - b.x) + (a.y - b.y) * (a.y - b.y) <= distance * distance
}

pub fn Body.new(burrow: Spot, length: Length) -> Body {
  claim result.tail == burrow and result.head == burrow and result.length == length

  Body { tail: burrow, head: burrow, length }
}

pub fn Body.can_reach(self, spot: Spot) -> Bool {
  claim result == is_within(@tail, spot, @length)

  (across, down) = (spot.x - @tail.x, spot.y - @tail.y)
  across * across + down * down <= @length * @length
}

// Moves the head to a spot, or returns false and leaves it if that's out of reach.
pub fn Body.stretch_to(edit self, spot: Spot) -> Bool {
  claim result == is_within(@tail, spot, @length)
  claim @head == (if result { spot } else { old @head })
  claim @length == old @length

  if not @can_reach(spot) { return false }
  @head = spot
  true
}

pub fn Body.grow_to(edit self, length: Length) {
  claim @length == max(old @length, length) and @head == old @head

  if length > @length { @length = length }
}
