// The whole garden, which moves on in short steps.
import ../rules/ledger { burrow_count }
import ./autumn
import ./behavior
import ./dice { Dice }
import ./litter { Litter }
import ./worm { Worm }

pub type Lawn {
  pub readonly litter: Litter = Litter(),
  pub readonly worms: List<Worm> = [],
  dice: Dice,
}

pub fn Lawn.new(seed: u32) -> Lawn {
  var lawn = Lawn { dice: Dice(seed) }
  for id in 0..burrow_count { lawn.worms.push(Worm(id, edit lawn.dice)) }
  autumn.lay_carpet(edit lawn.litter, edit lawn.dice)
  lawn
}

pub fn Lawn.step(edit self, seconds: F32) {
  autumn.step(edit @litter, seconds, edit @dice)

  // The leaves move first, so that each step ends with the worms' mouths on their handholds.
  @litter.step(seconds)
  for edit worm in @worms { behavior.step(edit worm, edit @litter, seconds, edit @dice) }
}
