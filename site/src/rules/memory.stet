// What a worm has felt of one leaf's edge, and where it will grip.

// In tenths of a millimeter.
pub type Width = u16

// `point` counts around the leaf's outline, and `width` is how wide the leaf is there.
pub data Touch { point: u8, width: Width }

pub type Memory { pub readonly felt: List<Touch>, pub readonly narrowest: Touch }
  claim @felt.has(@narrowest)
  claim every touch in @felt { @narrowest.width <= touch.width }

pub fn Memory.new(first: Touch) -> Memory {
  claim result.felt == [first]

  Memory { felt: [first], narrowest: first }
}

// Of two points that are equally narrow, the worm prefers the later, since its head is there.
pub fn Memory.feel(edit self, touch: Touch) {
  claim @felt == old @felt + [touch]

  @felt.push(touch)
  if touch.width <= @narrowest.width { @narrowest = touch }
}

// The narrowest point that the worm has felt, unless even that wouldn't fit its hole.
pub fn Memory.handhold(self, hole: Width) -> Touch? {
  claim if result is some(grip) { @felt.has(grip) and grip.width <= hole }
  claim if result is some(grip) {
    every touch in @felt { grip.width <= touch.width }
  }

  // A worm never passes up a leaf on which it has felt something that fits.
  claim (result is none) == (every touch in @felt { touch.width > hole })

  if @narrowest.width <= hole { @narrowest } else { none }
}
