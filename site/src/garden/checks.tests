// The tests' own checks of the rules. They keep their own numbers and records, so that a slip in
// the garden's code can't change them too.
import shading { Vec2 }
import ../rules/ledger { BurrowId, LeafId }
import ./lawn { Lawn }
import ./litter { Edge, Litter }
import ./units { place_of }
import ./worm { Worm }

// Each worm's burrow and length when it was new, so that none can pass by moving or growing more.
pub data Birth { burrow: Vec2, length: F32 }

pub fn births_on(lawn: Lawn) -> Map<BurrowId, Birth> {
  Map.of(
    lawn.worms.values(),
    worm => (worm.id, Birth { burrow: worm.burrow(), length: worm.length() }),
  )
}

pub fn check_worms(lawn: Lawn, edit births: Map<BurrowId, Birth>) {
  for id, worm in lawn.worms {
    check_worm(
      worm,
      births.get_or_insert(id, Birth { burrow: worm.burrow(), length: 100 }),
      lawn.litter,
    )
  }

  expect lawn.worms.size == 2160 + lawn.hatched - lawn.left
  expect 2160.all_below(id => lawn.worms.has(id))
}

fn check_worm(worm: Worm, birth: Birth, litter: Litter) {
  length = min(birth.length + F32(litter.ledger.castings[worm.id]) / 50, 200)
  expect worm.burrow() == birth.burrow and worm.length().is_near(length, 0.001)
  expect (worm.head() - birth.burrow).length() <= length + 0.001
  expect -0.001 <= 80 + (length - 125) * 0.6 - F32(worm.hole) < 1
  expect worm.girth.is_near(6.5 + (length - 125) * 3.5 / 75, 0.001)
  expect worm.activity is not :resting or not worm.is_out()
  :tugging(hold) = worm.activity else return

  width = litter.touch(hold.edge).width
  expect width <= worm.hole and hold.memory.felt.all(touch => width <= touch.width)
  expect hold.memory.felt.has(litter.touch(hold.edge))
  expect (worm.head() - litter.place_of(hold.edge)).length() < 0.02

  // A leaf's broad side is nearer to its middle than this.
  leaf = litter.leaves[hold.edge.leaf]
  expect (worm.head() - leaf.at).length() > 0.6 * leaf.radius
}

// The leaves that can be seen have to be the ones that the ledger knows.
pub fn check_leaves(lawn: Lawn) {
  (litter, accounts) = (lawn.litter, lawn.litter.ledger.leaves)
  for id in litter.loose {
    expect accounts[id].above == litter.leaves[id].mass and accounts[id].burrow is none
  }

  for tuft in litter.tufts {
    expect accounts[tuft.leaf].burrow == tuft.burrow and tuft.at == lawn.worms[tuft.burrow].burrow()

    // A leaf stays where it last lay, so this shows that it was hauled all the way, by an end that
    // fits.
    (handhold, worm) = (Edge { leaf: tuft.leaf, point: tuft.grip }, lawn.worms[tuft.burrow])
    expect (litter.place_of(handhold) - tuft.at).length() <= F32(worm.hole) / 20
    expect litter.touch(handhold).width <= worm.hole and litter.leaves[tuft.leaf].is_end(tuft.grip)
  }

  seen = litter.loose + litter.tufts.map(tuft => tuft.leaf)
  expect seen.size == Set.of(seen).size == accounts.count(account => not account.is_empty())
}

// This measures in millimeters, and shares nothing with the rule's whole numbers.
pub fn check_cocoons(lawn: Lawn) {
  expect lawn.worms.size + lawn.cocoons.size <= 4000
  burrows = lawn.worms.map((_, worm) => worm.burrow())
  places = lawn.cocoons.map(laid => place_of(laid.at))
  for index, at in places {
    expect 0 <= at.x <= 5400 and 0 <= at.y <= 3240
    expect burrows.all(other => (other - at).length() > 29.999)
    expect places[..index].all(other => (other - at).length() > 29.999)
  }
}

// A gardener's own record of the tufts that have come up, which is kept without the ledger.
pub data Notebook {
  standing: Map<LeafId, BurrowId> = Map(),
  ever_planted: Set<LeafId> = Set(),
  planted_again: Int = 0,
  taken_by: List<Int> = [],  // The milligrams that each burrow has had.
}

pub fn Notebook.note_tufts(edit self, litter: Litter) {
  @taken_by.grow_by(litter.ledger.castings.size - @taken_by.size, 0)
  for tuft in litter.tufts {
    if @standing.get(tuft.leaf) is some(burrow) {
      expect tuft.burrow == burrow
      continue
    }

    if @ever_planted.has(tuft.leaf) { @planted_again += 1 }
    @ever_planted.add(tuft.leaf)
    @taken_by[tuft.burrow] += litter.leaves[tuft.leaf].mass
  }

  @standing = Map.of(litter.tufts, tuft => (tuft.leaf, tuft.burrow))
}

// All that a burrow has had is still in its tufts, or else in its own castings.
pub fn Notebook.check_matter(self, litter: Litter) {
  var found: List<Int> = litter.ledger.castings.map(milligrams => Int(milligrams))
  for tuft in litter.tufts {
    account = litter.ledger.leaves[tuft.leaf]
    found[tuft.burrow] += account.above + account.below
  }

  expect found == @taken_by
  expect litter.ledger.tally().fallen
    == @taken_by.sum() + litter.loose.sum(id => litter.leaves[id].mass)
}
