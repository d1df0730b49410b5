// Where castings lie, and how old they are. Grass grows back over the older ones. This is only for
// the picture, and the ledger goes on counting them all.
import shading { Vec2, mix }
import ../rules/ledger { BurrowId, Ledger }
import ./cells { cell_of }
import ./plot
import ./worm { Worm }

const recent_minutes = 6

// `history` has what the burrow's castings came to as each of the last minutes began, oldest first.
pub type Heap {
  pub readonly burrow: BurrowId,
  pub readonly at: Vec2,
  history: [Size; recent_minutes + 1] = [0; recent_minutes + 1],
}

// A heap outlasts its burrow. Once grass covers all of it, it's only kept as part of its cell's
// sum.
pub type Soil {
  pub readonly heaps: List<Heap> = [],
  left_behind: List<Size> = List.filled(plot.columns * plot.rows, 0),
  seconds_into_minute: F32 = 0,
}

pub fn Soil.new() -> Soil { Soil {} }

pub fn Soil.start_heap(edit self, worm: Worm) {
  @heaps.push(Heap { burrow: worm.id, at: worm.burrow() })
}

pub fn Soil.step(edit self, seconds: F32, ledger: Ledger, worms: Map<BurrowId, Worm>) {
  @seconds_into_minute += seconds
  if @seconds_into_minute < 60 { return }
  @seconds_into_minute -= 60

  for edit heap in @heaps {
    for minute in 0..recent_minutes { heap.history[minute] = heap.history[minute + 1] }
    heap.history[recent_minutes] = ledger.castings[heap.burrow]
    if heap.is_gone(worms) { @left_behind[cell_of(heap.at)] += heap.history[0] }
  }

  @heaps.retain(heap => not heap.is_gone(worms))
}

fn Heap.is_gone(self, worms: Map<BurrowId, Worm>) -> Bool {
  @history[0] == @history[recent_minutes] and not worms.has(@burrow)
}

// These are in milligrams.
fn Soil.old_castings(self, heap: Heap) -> F32 {
  mix(F32(heap.history[0]), F32(heap.history[1]), @seconds_into_minute / 60)
}

pub fn Soil.recent_castings(self, heap: Heap, ledger: Ledger) -> F32 {
  max(F32(ledger.castings[heap.burrow]) - @old_castings(heap), 0)
}

pub fn Soil.old_castings_by_cell(self) -> List<F32> {
  var sums = @left_behind.map(milligrams => F32(milligrams))
  for heap in @heaps { sums[cell_of(heap.at)] += @old_castings(heap) }
  sums
}
