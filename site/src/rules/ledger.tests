fn amounts(water: Water) -> (Int, Int) { (water.litres, water.salt) }

// Store 0 has 100 litres, with 350 grams of salt in them.
fn brackish() -> Ledger {
  var ledger = Ledger()
  ledger.rain_on(0, 90)
  ledger.let_in_sea(0, 10)
  ledger
}

test "poured water takes its share of the salt, and the odd gram stays behind" {
  var ledger = brackish()
  expect amounts(ledger.pour(0, 1, 33)) == (33, 115)
  expect amounts(ledger.held[0]) == (67, 235)
  expect amounts(ledger.held[1]) == (33, 115)
}

test "a store gives no more than it has" {
  var ledger = brackish()
  expect amounts(ledger.pour(0, 1, 500)) == (100, 350)
  expect amounts(ledger.pour(0, 1, 500)) == (0, 0)
}

test "seeping water takes the salt that's asked for, as far as that's possible" {
  (litres, asked, taken) = each((20, 7, 7), (20, -5, 0), (2, 300, 70), (50, 999, 350), (95, 0, 175))
  var ledger = brackish()
  ledger.seep(0, 1, litres, asked)
  expect amounts(ledger.held[1]) == (litres, taken)
}
