// All the leaves on the lawn, and the ledger that accounts for them.
import ../rules/ledger { LeafId, Ledger }
import ./leaf { Leaf }

pub type Litter {
  pub readonly ledger: Ledger = Ledger(),
  pub readonly leaves: List<Leaf> = [],   // By id.
  pub readonly loose: List<LeafId> = [],  // Later ones lie on top of earlier ones.
}

pub fn Litter.new() -> Litter { Litter {} }

// Does nothing if the lawn already has as many leaves as it can hold.
pub fn Litter.add(edit self, leaf: Leaf) {
  id = LeafId.of(@leaves.size) else return
  if not @ledger.add(id, leaf.mass) { panic("a new leaf was given an id that's in use") }
  @leaves.push(leaf)
  @loose.push(id)
}

pub fn Litter.step(edit self, seconds: F32) {
  for id in @loose {
    edit leaf = @leaves[id]
    if leaf.is_airborne() { leaf.flutter(seconds) }
  }
}
