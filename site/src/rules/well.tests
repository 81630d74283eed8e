// The cells of a well that's 5 metres deep in column 40. Each gets some rain and some seawater.
fn ground(upper: (Size, Size), lower: (Size, Size)) -> Ledger {
  var ledger = Ledger()
  for (row, (rain, seawater)) in [(3, upper), (4, lower)] {
    ledger.rain_on(cell(40, row), rain)
    ledger.let_in_sea(cell(40, row), seawater)
  }

  ledger
}

fn pumped(take ledger: Ledger, rate: Rate, spared: Size = 0) -> (Int, Int, Bool) {
  var well = Well(5, rate)
  well.pump(edit ledger, 40, stores.spout(3), spared)
  (well.drawn.litres, well.drawn.salt, well.is_shut)
}

test "a well stays open at the limit, and shuts just past it" {
  expect pumped(ground((330, 20), (330, 20)), 700) == (700, 1400, false)
  expect pumped(ground((330, 20), (329, 21)), 700) == (700, 1435, true)
}

test "it's the mixture that's drawn that counts, and not the saltier cell" {
  expect pumped(ground((1000, 0), (900, 100)), 200) == (200, 350, false)
}

test "a well that draws nothing doesn't shut, even in brine" {
  expect pumped(ground((0, 500), (0, 500)), 0) == (0, 0, false)
}

test "a well takes no more than its cells have, its depth allows or its gardens lack" {
  expect pumped(ground((30, 0), (200, 0)), 1000).0 == 230
  expect pumped(ground((6000, 0), (6000, 0)), 8000).0 == 4000
  expect pumped(ground((6000, 0), (6000, 0)), 1000, spared: 301).0 == 699
  expect pumped(ground((6000, 0), (6000, 0)), 1000, spared: 2000).0 == 0
}

test "a salty draw goes to the sea, and the well waits for half the limit" {
  var ledger = ground((90, 10), (90, 10)), well = Well(5, 100)
  well.pump(edit ledger, 40, stores.spout(3), 0)
  expect (ledger.held[stores.sea].litres, ledger.held[stores.sea].salt) == (100, 350)

  // 350 grams are left, in 100 litres.
  ledger.rain_on(cell(40, 3), 249)
  well.open_if_clear(ledger, 40)
  expect well.is_shut
  ledger.rain_on(cell(40, 3), 1)
  well.open_if_clear(ledger, 40)
  expect not well.is_shut
}
