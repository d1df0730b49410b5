// The whole garden, which moves on in short steps.
import ./autumn
import ./dice { Dice }
import ./litter { Litter }

pub type Lawn { pub readonly litter: Litter = Litter(), dice: Dice }

pub fn Lawn.new(seed: u32) -> Lawn {
  var lawn = Lawn { dice: Dice(seed) }
  autumn.lay_carpet(edit lawn.litter, edit lawn.dice)
  lawn
}

pub fn Lawn.step(edit self, seconds: F32) {
  autumn.step(edit @litter, seconds, edit @dice)
  @litter.step(seconds)
}
