import ./lens

// Soaks each column of land with `recharge` litres a day, and pumps from 8 metres under the middle.
fn after(days: Int, recharge: Size, pumped: Size = 0) -> Ledger {
  var ledger = lens.opening_ledger(), aquifer = Aquifer()
  for _ in 0..days {
    for column in layout.west_shore..layout.east_shore { ledger.rain_on(cell(column, 0), recharge) }
    for row in 6..8 { _ = ledger.pour(cell(52, row), stores.air, pumped / 2) }
    aquifer.flow(edit ledger)
  }

  ledger
}

test "steady rain keeps a lens that's deepest in the middle, and stands above the sea" {
  ledger = after(720, 95)
  expect 17 <= lens.sweet_depth(ledger, 52) <= 19
  expect 5 <= lens.sweet_depth(ledger, 14) <= 7
  expect lens.sweet_depth(ledger, 14) == lens.sweet_depth(ledger, 89)

  // Ghyben and Herzberg's rule is that there's forty times as much below sea level as above it.
  fresh_metres =
    ledger.held[cell(52, 0)..cell(52, rows - 1)].sum(water => 1.0 - water.salinity() / 35.0)
  expect 39.0 < fresh_metres / lens.water_table(ledger, 52) < 41.0
}

test "without rain, the lens leaks into the sea and thins" {
  ledger = after(360, 0)
  expect lens.sweet_depth(ledger, 52) <= 14
  expect lens.sweet_litres(ledger) < lens.sweet_litres(lens.opening_ledger()) * 3 / 4
}

test "hard pumping lifts a cone of brine under the well, and gentle pumping doesn't" {
  (hard, gentle) = (after(170, 40, pumped: 8000), after(170, 40, pumped: 1000))
  expect lens.sweet_depth(hard, 52) <= 7
  for column in [38, 66] { expect lens.sweet_depth(hard, column) >= 12 }
  expect lens.sweet_depth(gentle, 52) >= 15
}

test "the cells under the top row stay full, to within rounding" {
  ledger = after(60, 300, pumped: 8000)
  for column in 0..columns {
    for row in 1..rows {
      litres = ledger.held[cell(column, row)].litres
      expect if is_rock(column, row) { (litres - cell_litres).abs() <= 2 } else { litres == 0 }
    }
  }
}
