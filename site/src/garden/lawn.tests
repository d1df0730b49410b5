import ./plot

fn run_for(edit lawn: Lawn, seconds: Int) {
  for _ in 0..seconds * 10 { lawn.step(0.1) }
}

test "thousands of worms come out, and each keeps its tail in its own cell of the lawn" {
  var lawn = Lawn(1), seen_out = Set<Int>()
  for _ in 0..20 {
    run_for(edit lawn, 1)
    for worm in lawn.worms {
      expect (worm.burrow() - plot.center_of(worm.id)).length() < 45
      if worm.is_out() { seen_out.add(worm.id) }
    }
  }

  expect seen_out.size == 2160 == plot.columns * plot.rows
}
