// Where every milligram of leaf is, and which burrow each leaf has entered. Other modules can only
// change a Ledger through these methods, so its rules hold whatever the worms and the gardener do.

pub const first_burrows = 2160
pub const most_leaves = 9000

// Burrows are numbered as they're dug, and no number is used twice.
pub type BurrowId = Size
pub type LeafId = Int where 0 <= it < most_leaves

// Some or all of one leaf.
pub type Milligrams = Int where 0 <= it <= 10_000

// What's left of a leaf above and below the ground.
pub data Account { above: Milligrams = 0, below: Milligrams = 0, burrow: BurrowId? = none }

pub fn Account.is_empty(self) -> Bool {
  claim result == (@above + @below == 0)

  @above == 0 and @below == 0
}

pub fn Account.is_in(self, burrow: BurrowId) -> Bool { @burrow == burrow and not @is_empty() }

pub type Ledger {
  pub readonly leaves: List<Account>,
  pub readonly castings: List<Size>,  // For every burrow that there has ever been.
  pub readonly fallen: Size,
} where leaves.size == most_leaves and castings.size >= first_burrows
  // All that has ever fallen is on the surface, underground or in castings.
  claim @fallen
    == @leaves.sum(leaf => leaf.above) + @leaves.sum(leaf => leaf.below) + @castings.sum()
  // Nothing gets underground except through a burrow.
  claim every leaf in @leaves { leaf.below == 0 or leaf.burrow is not none }
  // No method, even one that's added later, forgets what has fallen or takes back any castings.
  claim every method { carries_on(old self, self) }
  // Nor does any take a leaf out of its burrow, while some of it is left.
  claim every method { keeps_burrows(old self, self) }

// What stays true of a ledger however long it's kept, and wouldn't if it were started afresh.
pub spec fn carries_on(before: Ledger, after: Ledger) -> Bool {
  after.fallen >= before.fallen
    and after.castings.size >= before.castings.size
    and (every burrow, made in before.castings { after.castings[burrow] >= made })
}

pub spec fn keeps_burrows(before: Ledger, after: Ledger) -> Bool {
  every id, leaf in before.leaves {
    leaf.burrow is none or leaf.is_empty() or after.leaves[id].burrow == leaf.burrow
  }
}

pub fn Ledger.new() -> Ledger {
  claim result.fallen == 0 and result.castings == List.filled(first_burrows, 0)
  claim every leaf in result.leaves { leaf == Account {} }

  Ledger {
    leaves: List.filled(most_leaves, Account {}),
    castings: List.filled(first_burrows, 0),
    fallen: 0,
  }
}

pub spec fn are_others_alike(before: Ledger, after: Ledger, leaf: LeafId) -> Bool {
  every other in 0..most_leaves { other == leaf or after.leaves[other] == before.leaves[other] }
}

// Records a new burrow, which has no castings.
pub fn Ledger.dig(edit self) -> BurrowId {
  claim result == old @castings.size and @castings == old @castings + [0]
  claim @leaves == old @leaves and @fallen == old @fallen

  @castings.push(0)
  @castings.size - 1
}

// Whether any of a leaf is in a burrow. Trying the `likeliest` first usually saves a search.
pub fn Ledger.has_leaf_in(self, burrow: BurrowId, likeliest: LeafId?) -> Bool {
  claim result == (any leaf in @leaves { leaf.burrow == burrow and leaf.above + leaf.below > 0 })

  (likeliest is some(id) and @leaves[id].is_in(burrow)) or @leaves.any(leaf => leaf.is_in(burrow))
}

// Records a new leaf. An id can be used again, but only once nothing is left of its last leaf.
pub fn Ledger.add(edit self, leaf: LeafId, mass: Milligrams) -> Bool {
  spec before = old @leaves[leaf]
  claim result == (before.above + before.below == 0)
  claim if result {
    @leaves[leaf] == Account { above: mass } and @fallen == old @fallen + mass
  }

  claim if not result { identical(self, old self) }
  claim are_others_alike(old self, self, leaf) and @castings == old @castings

  if not @leaves[leaf].is_empty() { return false }
  @leaves[leaf] = Account { above: mass }
  @fallen += mass
  true
}

// Pulls up to `amount` of a leaf into a burrow, unless it has already entered another.
pub fn Ledger.draw_in(edit self, leaf: LeafId, burrow: BurrowId, amount: Milligrams) -> Bool {
  spec before = old @leaves[leaf]
  claim result == (before.burrow is none or before.burrow == burrow)
  claim if result { @leaves[leaf].burrow == burrow } else { identical(self, old self) }
  claim if result { @leaves[leaf].above == max(before.above - amount, 0) }
  claim are_others_alike(old self, self, leaf) and @castings == old @castings

  // No worm can steal a leaf out of another's burrow, or lose any of it on the way down.
  claim before.burrow is none or @leaves[leaf].burrow == before.burrow
  claim @leaves[leaf].above + @leaves[leaf].below == before.above + before.below

  account = @leaves[leaf]
  if account.burrow is some(entered) and entered != burrow { return false }
  moved = min(amount, account.above)
  @leaves[leaf] = Account { above: account.above - moved, below: account.below + moved, burrow }
  true
}

// Turns up to `amount` of a leaf's buried part into castings, beside the burrow that it entered.
pub fn Ledger.digest(edit self, leaf: LeafId, amount: Milligrams) {
  spec before = old @leaves[leaf]
  claim @leaves[leaf].below == max(before.below - amount, 0)
  claim @leaves[leaf].above == before.above and @leaves[leaf].burrow == before.burrow
  claim are_others_alike(old self, self, leaf) and @fallen == old @fallen
  claim @castings.size == old @castings.size
  claim every other in 0..@castings.size {
    before.burrow == other or @castings[other] == (old @castings)[other]
  }

  account = @leaves[leaf]
  burrow = account.burrow else return
  eaten = min(amount, account.below)
  @leaves[leaf].below -= eaten
  @castings[burrow] += eaten
}

// The whole lawn's leaf matter, in milligrams.
pub data Tally { surface: Int = 0, underground: Int = 0, castings: Int = 0, fallen: Int = 0 }

pub fn Ledger.tally(self) -> Tally {
  claim result.surface + result.underground + result.castings == result.fallen == @fallen
  claim result.surface == @leaves.sum(leaf => leaf.above)
  claim result.underground == @leaves.sum(leaf => leaf.below)
  claim result.castings == @castings.sum()

  Tally {
    surface: @leaves.sum(leaf => leaf.above),
    underground: @leaves.sum(leaf => leaf.below),
    castings: @castings.sum(),
    fallen: @fallen,
  }
}
