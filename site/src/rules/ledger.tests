test "a leaf goes from the surface, through a burrow, into that burrow's castings" {
  var ledger = Ledger()
  expect ledger.add(3, 600)
  expect ledger.draw_in(3, 7, 250)
  ledger.digest(3, 100)
  expect ledger.tally() == Tally { surface: 350, underground: 150, castings: 100, fallen: 600 }
  expect ledger.castings[7] == 100
}

test "a second burrow gets none of a leaf" {
  var ledger = Ledger()
  expect ledger.add(0, 600)
  expect ledger.draw_in(0, 7, 1)
  expect not ledger.draw_in(0, 8, 300)
  expect ledger.leaves[0] == Account { above: 599, below: 1, burrow: 7 }
}

test "a leaf on the surface can't be eaten" {
  var ledger = Ledger()
  expect ledger.add(0, 600)
  ledger.digest(0, 600)
  expect ledger.tally() == Tally { surface: 600, fallen: 600 }
}

test "an id is free again only when its leaf is all eaten" {
  var ledger = Ledger()
  expect ledger.add(0, 600)
  expect ledger.draw_in(0, 7, 10_000)
  ledger.digest(0, 599)
  expect not ledger.add(0, 400)
  ledger.digest(0, 10_000)
  expect ledger.add(0, 400)
  expect ledger.tally() == Tally { surface: 400, castings: 600, fallen: 1000 }
}
