// Whole nights on the real lawn, with and without a gardener, in which the rules have to hold.
import shading { vec2 }
import ./checks { Notebook, births_on, check_cocoons, check_leaves, check_worms }
import ./dice { Dice }
import ./fixtures { run_for, stamp_at }
import ./footstep { Footstep }
import ./lawn { Lawn }
import ./plot

test "thousands of worms come out, and each keeps its tail in its own cell of the lawn" {
  var lawn = Lawn(1), seen_out = Set<Int>()
  for _ in 0..20 {
    run_for(edit lawn, 1)
    for _, worm in lawn.worms {
      expect (worm.burrow() - plot.center_of(worm.id)).length() < 45
      expect 125 <= worm.length() <= 200
      if worm.is_out() { seen_out.add(worm.id) }
    }
  }

  expect seen_out.size == 2160 == plot.columns * plot.rows
}

test "the lawn clears itself in six minutes, and keeps every rule meanwhile" {
  set_time_limit(3m)
  var lawn = Lawn(1)
  var births = births_on(lawn)
  carpet = lawn.litter.loose.size
  for _ in 0..120 {
    run_for(edit lawn, 3)
    check_worms(lawn, edit births)
    check_leaves(lawn)
    check_cocoons(lawn)
  }

  tally = lawn.litter.ledger.tally()
  expect carpet > 4000 and lawn.litter.loose.size < carpet / 10
  expect tally.castings > tally.fallen / 2
}

fn count_out_within(lawn: Lawn, nearest: F32, farthest: F32) -> Int {
  lawn.worms.count(
    (_, worm) => worm.is_out() and nearest <= (worm.burrow() - plot.middle).length() < farthest
  )
}

test "a footstep sends every nearby worm home at once, and they come back later" {
  var lawn = Lawn(1)
  run_for(edit lawn, 15)
  expect count_out_within(lawn, 0, 520) > 40

  lawn.tread(stamp_at(plot.middle))
  for _ in 0..12 { lawn.step(0.1) }
  expect count_out_within(lawn, 0, 520) == 0 and count_out_within(lawn, 520, 700) > 30

  run_for(edit lawn, 15)
  expect count_out_within(lawn, 0, 520) > 40 and lawn.footsteps.is_empty()
}

test "a footstep anywhere sends home every worm that it shakes, whatever each is doing" {
  var lawn = Lawn(1)
  run_for(edit lawn, 15)
  at = each(vec2(0, 0), vec2(1234, 2345), plot.size + 300)
  steps_a_second = each(10, 60)
  shaken = lawn.worms.values().filter(worm => (worm.burrow() - at).length() <= 520)
  expect not shaken.is_empty()

  lawn.tread(Footstep { at, heading: vec2(0, -1), is_left: false })
  for _ in 0..steps_a_second * 3 / 2 { lawn.step(1 / F32(steps_a_second)) }
  expect shaken.all(worm => not lawn.worms[worm.id].is_out())
}

type Chore = scatter | rake(i8, i8) | tread | shake_tree

// `x` and `y` run a little past the lawn's edges.
fn do_chore(edit lawn: Lawn, chore: Chore, x: u8, y: u8) {
  at = (vec2(F32(x), F32(y)) / 220 - 0.02) * plot.size
  match chore {
    :scatter => lawn.scatter(at)
    :rake(across, down) => lawn.rake(at, vec2(F32(across), F32(down)))
    :tread => lawn.tread(stamp_at(at))
    :shake_tree => lawn.shake_tree(at, 700)
  }
}

test "no gardener can break the rules, on the lawn or off its edge" (chores: [(Chore, u8, u8); 8]) {
  set_time_limit(3m)
  var lawn = Lawn(2)
  var births = births_on(lawn)
  for (chore, x, y) in chores {
    do_chore(edit lawn, chore, x, y)
    check_worms(lawn, edit births)
    run_for(edit lawn, 2)
    check_worms(lawn, edit births)
    check_leaves(lawn)
    check_cocoons(lawn)
  }
}

fn any_byte(edit dice: Dice) -> u8 { u8(dice.between(0, 256).to_int_clamped(0, 255)) }

fn any_chore(edit dice: Dice) -> Chore {
  match any_byte(edit dice) % 4 {
    0 => :scatter
    1 => :rake(i8.wrap(any_byte(edit dice)), i8.wrap(any_byte(edit dice)))
    2 => :tread
    else => :shake_tree
  }
}

// A leaf takes six minutes to be eaten, so only a long night sees its id used again.
test "a gardener who works for eight minutes fills the lawn, and the rules hold as ids come round" {
  set_time_limit(5m)
  seed: u32 = each(3, 4, 5)
  var lawn = Lawn(seed), dice = Dice(seed + 100), notebook = Notebook {}, chores_when_full = 0
  var births = births_on(lawn)
  for _ in 0..240 {
    for _ in 0..3 {
      if lawn.litter.is_full() { chores_when_full += 1 }
      do_chore(edit lawn, any_chore(edit dice), any_byte(edit dice), any_byte(edit dice))
    }

    run_for(edit lawn, 2)
    check_worms(lawn, edit births)
    check_leaves(lawn)
    check_cocoons(lawn)
    notebook.note_tufts(lawn.litter)
    notebook.check_matter(lawn.litter)
    expect lawn.litter.is_full() == (lawn.litter.loose.size + lawn.litter.tufts.size == 9000)
  }

  expect chores_when_full > 100 and notebook.planted_again > 1000
}

fn loose_within(lawn: Lawn, radius: F32) -> Int {
  lawn.litter.loose.count(id => (lawn.litter.leaves[id].at - plot.middle).length() < radius)
}

// Draws the rake toward the middle from each leaf within a meter of it, until that's in the pile.
fn rake_up_pile(edit lawn: Lawn, radius: F32) {
  gathered =
    lawn.litter.loose.filter(id => (lawn.litter.leaves[id].at - plot.middle).length() < 1000)
  for id in gathered {
    while (lawn.litter.leaves[id].at - plot.middle).length() > radius {
      at = lawn.litter.leaves[id].at
      inward = (plot.middle - at).normalize_or_zero() * 8
      lawn.rake(at - inward * 8, inward)
    }
  }
}

fn worms_within(lawn: Lawn, radius: F32) -> Int {
  lawn.worms.count((_, worm) => (worm.burrow() - plot.middle).length() < radius)
}

test "a colony gathers at a raked pile, however tight, and has eaten half of it in 30 minutes" {
  set_time_limit(10m)
  var lawn = Lawn(1)
  var births = births_on(lawn)
  rake_up_pile(edit lawn, each(20, 120))
  (pile, neighbors) = (loose_within(lawn, 300), worms_within(lawn, 300))
  expect 1200 < pile < 1300

  var largest_colony = 0
  for _ in 0..360 {
    run_for(edit lawn, 5)
    check_worms(lawn, edit births)
    check_cocoons(lawn)
    largest_colony = max(largest_colony, worms_within(lawn, 300))
  }

  expect largest_colony > neighbors * 3 and loose_within(lawn, 300) * 2 < pile
}

test "a lawn that's kept full reaches 4,000, and falls back toward 2,160 when the feeding stops" {
  set_time_limit(10m)
  var lawn = Lawn(1), dice = Dice(7), notebook = Notebook {}, seconds_at_most = 0
  var births = births_on(lawn)
  for second in 0..1500 {
    while second < 480 and not lawn.litter.is_full() {
      lawn.scatter(vec2(dice.between(0, 1), dice.between(0, 1)) * plot.size)
    }

    run_for(edit lawn, 1)
    if lawn.worms.size + lawn.cocoons.size == 4000 { seconds_at_most += 1 }
    check_worms(lawn, edit births)
    check_leaves(lawn)
    check_cocoons(lawn)
    notebook.note_tufts(lawn.litter)
    notebook.check_matter(lawn.litter)
  }

  expect seconds_at_most > 60 and lawn.litter.loose.size < 200 and lawn.worms.size < 2600
}
