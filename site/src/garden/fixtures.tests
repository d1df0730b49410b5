// Things that several of the garden's tests start from.
import shading { Vec2, vec2 }
import ./footstep { Footstep }
import ./lawn { Lawn }
import ./leaf { Leaf }
import ./litter { Litter }

// It's 100 mm long, with its stalk to the left and its tip to the right.
pub fn cherry_leaf(at: Vec2) -> Leaf {
  Leaf { species: :cherry, radius: 50, mass: 600, quirk: 0.5, at, angle: 0 }
}

pub fn litter_of(leaves: [Leaf]) -> Litter {
  var litter = Litter()
  for leaf in leaves { litter.add(leaf) }
  litter
}

pub fn stamp_at(at: Vec2) -> Footstep { Footstep { at, heading: vec2(0, -1), is_left: true } }

pub fn run_for(edit lawn: Lawn, seconds: Int) {
  for _ in 0..seconds * 10 { lawn.step(0.1) }
}
