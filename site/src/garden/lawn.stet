// The whole garden, which moves on in short steps.
import ../rules/ledger { burrow_count }
import ./autumn
import ./behavior
import ./dice { Dice }
import ./footstep { Footstep, seconds_to_fade }
import ./litter { Litter }
import ./worm { Worm }

pub type Lawn {
  pub readonly litter: Litter = Litter(),
  pub readonly worms: List<Worm> = [],
  pub readonly footsteps: List<Footstep> = [],
  dice: Dice,
}

pub fn Lawn.new(seed: u32) -> Lawn {
  var lawn = Lawn { dice: Dice(seed) }
  for id in 0..burrow_count { lawn.worms.push(Worm(id, edit lawn.dice)) }
  autumn.lay_carpet(edit lawn.litter, edit lawn.dice)
  lawn
}

pub fn Lawn.step(edit self, seconds: F32) {
  @shake_soil(seconds)
  autumn.step(edit @litter, seconds, edit @dice)

  // The leaves move first, so that each step ends with the worms' mouths on their handholds.
  @litter.step(seconds)
  for edit worm in @worms { behavior.step(edit worm, edit @litter, seconds, edit @dice) }
}

pub fn Lawn.tread(edit self, footstep: Footstep) { @footsteps.push(footstep) }

fn Lawn.shake_soil(edit self, seconds: F32) {
  for edit step in @footsteps {
    step.age += seconds
    if not step.is_shaking() { continue }
    for edit worm in @worms {
      if (worm.burrow() - step.at).length() <= step.tremor_radius() {
        behavior.startle(edit worm, edit @dice)
      }
    }
  }

  @footsteps.retain(step => step.age < seconds_to_fade)
}
