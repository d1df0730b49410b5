import ./dice { Dice }
import ./lawn { Lawn }

test "castings are recent for about six minutes, and are old ever after, even if the burrow closes" {
  var dice = Dice(1), soil = Soil(), ledger = Ledger(), worms = Map<BurrowId, Worm>()
  worms[70] = Worm(70, edit dice)
  soil.start_heap(worms[70])
  expect ledger.add(0, 600) and ledger.draw_in(0, 70, 600)
  ledger.digest(0, 600)
  is_closed = each(false, true)
  if is_closed { worms.clear() }

  var recent = List<F32>()
  for _ in 0..16 {
    for _ in 0..30 { soil.step(1, ledger, worms) }
    recent.push(soil.heaps.first().map(heap => soil.recent_castings(heap, ledger)) else 0)
    expect soil.old_castings_by_cell()[70] == 600 - recent[recent.size - 1]
  }

  expect recent == List.filled(12, F32(600)) + [300, 0, 0, 0]
  expect soil.heaps.is_empty() == is_closed
}

test "on a lawn that's left alone, a colony comes and goes, and no castings are lost" {
  set_time_limit(5m)
  var lawn = Lawn(1), most_worms = 0, castings = 0
  for _ in 0..30 * 60 {
    for _ in 0..10 { lawn.step(0.1) }
    most_worms = max(most_worms, lawn.worms.size)
    (soil, ledger) = (lawn.soil, lawn.litter.ledger)
    expect ledger.tally().castings >= castings
    castings = ledger.tally().castings

    var shown = 0.0
    for heap in soil.heaps { shown += F64(soil.recent_castings(heap, ledger)) }
    for milligrams in soil.old_castings_by_cell() { shown += F64(milligrams) }
    expect shown.is_near(F64(castings), 1.0)
    expect soil.heaps.count(heap => lawn.worms.has(heap.burrow)) == lawn.worms.size
  }

  expect lawn.worms.size < most_worms - 500 and lawn.soil.heaps.size < lawn.worms.size + 500
}
