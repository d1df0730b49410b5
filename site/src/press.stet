// Whether a press that hasn't moved stamps when it's lifted. Times are in milliseconds, by the
// person's own clock, so Hurry and Pause make no difference.

const shortest_hold = 500.0

// What a press has done with a leaf.
pub type Press = empty_handed | holding(since: F64) | has_let_go(held_for: F64)

fn Press.held_for(self, now: F64) -> F64 {
  match self {
    :empty_handed => 0.0
    :holding(since) => now - since
    :has_let_go(held_for) => held_for
  }
}

// A key has taken any leaf away, though the press goes on.
pub fn Press.lose_leaf(edit self, now: F64) { self = :has_let_go(@held_for(now)) }

pub fn Press.stamps_if_lifted(self, now: F64) -> Bool { @held_for(now) < shortest_hold }
