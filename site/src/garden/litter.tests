import math { tau }
import shading { direction, vec2 }
import ../rules/memory { Memory }
import ./dice { Dice }
import ./fixtures { cherry_leaf, litter_of }
import ./species { Species }

test "a leaf that's thrown off the lawn still lands on it" {
  var litter = Litter()
  litter.add(Leaf { ..cherry_leaf(vec2(100, 100)), height: 400, velocity: vec2(-900, 0) })
  for _ in 0..30 { litter.step(0.1) }
  expect litter.leaves[0].height == 0 and litter.leaves[0].at.x >= 45
}

test "a full lawn takes no more leaves, and counts none that it refused" {
  var litter = Litter()
  for _ in 0..9005 { litter.add(cherry_leaf(vec2(100, 100))) }
  expect litter.loose.size == 9000 and litter.ledger.fallen == 9000 * 600
}

test "a leaf that has been eaten makes room for another" {
  var litter = Litter()
  for _ in 0..9000 { litter.add(cherry_leaf(vec2(100, 100))) }
  litter.plant(Edge { leaf: 4, point: 0 }, 7, vec2(50, 100))
  litter.step(400)
  litter.add(cherry_leaf(vec2(300, 300)))
  expect litter.loose.last() == 4 and litter.is_lying(4) and litter.leaves[4].at == vec2(300, 300)
}

// How many millimeters of leaf cross a mouthful's circle around a place. This measures the leaf as
// it lies on the lawn, and uses none of the outline's widths.
fn width_on_lawn(leaf: Leaf, place: Vec2) -> F32 {
  mouthful = leaf.radius * 0.13
  rim = List.filled_by(720, sample => place + direction(F32(sample) * tau / 720) * mouthful)
  F32(rim.count(at => leaf.covers(at))) / 720 * tau * mouthful
}

test "a felt width is the leaf's real width there, whatever its kind, size and angle" (seed: u32) {
  var dice = Dice(seed), litter = Litter()
  for species in Species.all { litter.add(Leaf(species, vec2(500, 500), edit dice)) }
  for id in litter.loose {
    leaf = litter.leaves[id]
    for point in 0..u8(outline.of(leaf.species).size) {
      edge = Edge { leaf: id, point }
      touch = litter.touch(edge)
      expect touch.point == point

      // A felt width is rounded to a tenth of a millimeter, and each measure may be a little out.
      error = F32(touch.width) / 10 - width_on_lawn(leaf, litter.place_of(edge))
      expect error.abs() <= 0.25
    }
  }
}

test "a worm tells a maple's narrow back tip from its wider side tip" {
  leaf = Leaf { ..cherry_leaf(vec2(500, 500)), species: :maple, radius: 60 }
  (back, side) = (u8(6), u8(10))
  expect width_on_lawn(leaf, leaf.place_of(back)) < 11
  expect width_on_lawn(leaf, leaf.place_of(side)) > 11.3

  var memory = Memory(leaf.touch(back))
  memory.feel(leaf.touch(side))
  expect memory.handhold(125)?.point == back
  expect Memory(leaf.touch(side)).handhold(110) is none
}

test "a drag takes the upper of two leaves by the place pressed, and lays it over any that it meets" {
  upper = Leaf { ..cherry_leaf(vec2(510, 505)), angle: 0.5 }
  before = litter_of([cherry_leaf(vec2(500, 500)), upper, cherry_leaf(vec2(700, 500))])
  var litter = copy before
  litter.take_leaf(vec2(520, 508))
  expect before.leaves[0].covers(vec2(520, 508)) and litter.is_held(1)
  expect litter.leaves == before.leaves and litter.loose == [0, 1, 2]

  litter.drag_leaf(vec2(720, 508))
  expect (litter.leaves[1].at - vec2(710, 505)).length() < 0.001 and litter.leaves[1].angle == 0.5
  expect litter.leaves[0] == before.leaves[0] and litter.leaves[2] == before.leaves[2]
  expect litter.loose == [0, 2, 1] and litter.ledger == before.ledger
}

test "a press between the lobes of one leaf takes the leaf that shows there" {
  maple = Leaf { ..cherry_leaf(vec2(500, 500)), species: :maple, radius: 60 }
  var litter = litter_of([cherry_leaf(vec2(530, 520)), maple])
  litter.take_leaf(vec2(530, 520))
  expect litter.is_held(0)
}

test "a press on bare ground or on a tuft takes nothing, and a drag then moves nothing" {
  var litter = litter_of([cherry_leaf(vec2(500, 500)), cherry_leaf(vec2(700, 500))])
  litter.plant(Edge { leaf: 0, point: 0 }, 7, vec2(450, 500))
  before = copy litter
  litter.take_leaf(each(vec2(500, 500), vec2(600, 500)))
  litter.drag_leaf(vec2(700, 500))
  litter.drag_leaf(vec2(900, 500))
  expect litter == before
}

test "a leaf in the air is taken where it's seen, before a later one on the ground, and comes down" {
  // From this height it looks half as large again, so its tip seems to be at x = 575.
  var litter =
    litter_of([Leaf { ..cherry_leaf(vec2(500, 500)), height: 350 }, cherry_leaf(vec2(560, 500))])
  litter.take_leaf(vec2(560, 500))
  litter.drag_leaf(vec2(900, 900))
  expect litter.is_lying(0) and (litter.leaves[0].at - vec2(860, 900)).length() < 0.001
}

test "a held leaf stays on the lawn, and comes back under the pointer" {
  var litter = litter_of([cherry_leaf(vec2(500, 500))])
  litter.take_leaf(vec2(520, 500))
  (beyond, corner) = each((vec2(-300, -9000), vec2(45, 45)), (vec2(6000, 3300), vec2(5355, 3195)))
  litter.drag_leaf(beyond)
  expect litter.leaves[0].at == corner
  litter.drag_leaf(vec2(820, 600))
  expect litter.leaves[0].at == vec2(800, 600)
}

test "no worm's tug moves a held leaf, or is saved up for when it's let go" {
  var litter = litter_of([cherry_leaf(vec2(500, 500))])
  litter.take_leaf(vec2(500, 500))
  for _ in 0..10 {
    litter.tug(Edge { leaf: 0, point: 0 }, vec2(0, 20))
    litter.step(0.1)
  }

  expect litter.leaves[0] == Leaf { ..cherry_leaf(vec2(500, 500)), holders: 1 }
  litter.let_go()
  litter.tug(Edge { leaf: 0, point: 0 }, vec2(0, 20))
  litter.step(0.1)
  expect litter.leaves[0].at == vec2(500, 502)
}
