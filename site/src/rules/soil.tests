test "a shower feeds the sun first, and reaches the lens over the next weeks" {
  var ledger = Ledger()
  ledger.rain_on(stores.soil(50, 0), 770)
  soak(edit ledger, 50)
  expect ledger.held[stores.air].litres == 70
  expect ledger.held[stores.soil(50, 1)].litres == 100
  expect ledger.held[cell(50, 0)].litres == 0

  for _ in 0..90 { soak(edit ledger, 50) }
  expect ledger.held[cell(50, 0)].litres + ledger.held[stores.air].litres == 770
  expect ledger.held[cell(50, 0)].litres > 250
}

test "the sun takes no salt" (rain: u8, seawater: u8) {
  var ledger = Ledger()
  ledger.rain_on(stores.soil(50, 0), rain)
  ledger.let_in_sea(stores.soil(50, 0), seawater)
  for _ in 0..10 { soak(edit ledger, 50) }
  expect ledger.held[stores.air].salt == 0
}
