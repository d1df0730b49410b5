// Picks out one worm to watch, and says what it's doing.
import shading { Vec2 }
import ./garden/lawn { Lawn }
import ./garden/litter { Edge, Litter }
import ./garden/worm { Worm }
import ./rules/ledger { BurrowId }
import ./rules/memory { Width }

// The worm whose head is at this place, or nearly.
pub fn worm_at(lawn: Lawn, place: Vec2) -> BurrowId? {
  var nearest: BurrowId? = none, least_gap: F32 = 30
  for _, worm in lawn.worms {
    gap = (worm.head() - place).length()
    if worm.is_out() and gap < least_gap { (nearest, least_gap) = (worm.id, gap) }
  }

  nearest
}

// How many millimeters it's worth going to see this worm.
fn interest(worm: Worm, litter: Litter) -> F32 {
  match worm.activity {
    :tugging(hold) if litter.leaves[hold.edge.leaf].holders > 1 => 1500
    :approaching(_) | :feeling(_) => 1100
    :searching(_) | :gripping(_) | :tugging(_) => 300
    :resting | :feeding | :retreating | :snapping_back => 0
  }
}

pub fn best_near(lawn: Lawn, place: Vec2, apart_from: BurrowId?) -> BurrowId? {
  others = lawn.worms.values().filter(worm => apart_from != worm.id)
  others.max_by(
    worm => (interest(worm, lawn.litter) - (worm.head() - place).length()).to_int_clamped()
  )?.id
}

pub fn describe(worm: Worm, lawn: Lawn) -> Text {
  leaves = worm.leaves_taken.with_noun("leaf", "leaves")
  "{describe_activity(worm, lawn)} This worm is {worm.length().to_fixed(0)} mm long, and has taken {leaves} home."
}

fn describe_activity(worm: Worm, lawn: Lawn) -> Text {
  litter = lawn.litter
  match worm.activity {
    :resting => "Resting in its burrow."
    :searching(_) => "Searching for a leaf. It can reach {worm.length().to_fixed(0)} mm."
    :approaching(edge) => "It has found {name_of(edge, litter)}."
    :feeling(survey) => "Feeling {name_of(survey.next, litter)}. The narrowest point so far is {millimeters(survey.memory.narrowest.width)}, and its hole is {millimeters(worm.hole)}."
    :gripping(hold) => "Going for the narrowest point that it felt, which is {millimeters(litter.touch(hold.edge).width)}."
    :tugging(hold) => describe_tug(hold.edge, lawn)
    :feeding => "It has got its leaf home, and is eating."
    :retreating => "Giving up for now."
    :snapping_back => "Snapping back!"
  }
}

// A leaf's own count of its holders is a step old, and a pause can make that step last.
fn describe_tug(edge: Edge, lawn: Lawn) -> Text {
  holders =
    lawn.worms.count((_, worm) => worm.activity is :tugging(hold) and hold.edge.leaf == edge.leaf)
  (leaf, neighbors) = (name_of(edge, lawn.litter), (holders - 1).with_noun("neighbor"))
  match (lawn.litter.is_held(edge.leaf), holders) {
    (false, 1) => "Hauling {leaf} home."
    (false, _) => "A tug of war with {neighbors}, over {leaf}!"
    (true, 1) => "A tug of war with you, over {leaf}!"
    (true, _) => "A tug of war with you and {neighbors}, over {leaf}!"
  }
}

fn name_of(edge: Edge, litter: Litter) -> Text {
  species = litter.leaves[edge.leaf].species
  "{if species == :oak { "an" } else { "a" }} {species.name} leaf"
}

fn millimeters(width: Width) -> Text { "{width / 10}.{width % 10} mm" }
