// A leaf that has entered a burrow. It's pulled in until it stands upright, and is then slowly
// eaten from below.
import shading { Vec2, saturate, smoothstep }
import ../rules/ledger { BurrowId, LeafId, Ledger, Milligrams, are_others_alike, carries_on }

const seconds_to_rise: F32 = 4
const seconds_to_sink: F32 = 280
const seconds_to_digest: F32 = 340

// `grip` is the point of the leaf's outline that went in first.
pub data Tuft { leaf: LeafId, grip: u8, burrow: BurrowId, at: Vec2, age: F32 = 0 }

// From 0 while it's lying flat to 1 when it's rolled up and standing.
pub fn Tuft.uprightness(self) -> F32 { smoothstep(0, seconds_to_rise, @age) }

fn share_of(mass: Milligrams, share: F32) -> Milligrams {
  (F32(mass) * share).round().to_int_clamped(0, 10_000)
}

// Moves as much of the leaf underground, and on into castings, as is due by now.
pub fn Tuft.step(edit self, edit ledger: Ledger, mass: Milligrams, seconds: F32) {
  proved require ledger.leaves[@leaf].burrow == @burrow
  claim @leaf == old @leaf and @burrow == old @burrow and identical(@at, old @at)
  claim ledger.leaves[@leaf].burrow == @burrow and are_others_alike(old ledger, ledger, @leaf)
  claim carries_on(old ledger, ledger) and ledger.fallen == old ledger.fallen

  @age += seconds
  sunk = saturate(@age / seconds_to_sink)
  above = share_of(mass, (1 - 0.27 * @uprightness()) * (1 - sunk * (1 + sunk) / 2))
  uneaten = share_of(mass, 1 - @age / seconds_to_digest)

  account = ledger.leaves[@leaf]
  (to_bury, to_eat) = (account.above - above, account.above + account.below - uneaten)
  if to_bury > 0 and not ledger.draw_in(@leaf, @burrow, to_bury) {
    panic("a tuft is standing in the wrong burrow")
  }

  if to_eat > 0 { ledger.digest(@leaf, to_eat) }
}
