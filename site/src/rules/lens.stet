// The lens of fresh water: how it begins, and ways to measure it.
import ./aquifer { cell_litres }
import ./layout { Column, cell, columns, is_rock, rows }
import ./ledger { Ledger }

// The lens begins close to the shape that ordinary years give it, which is half an ellipse.
const opening_depth = 19.5
const opening_half_width = 41.5

pub spec fn is_all_in_rock(ledger: Ledger) -> Bool {
  every store in layout.cell_count..ledger.held.size { ledger.held[store].litres == 0 }
}

pub fn opening_ledger() -> Ledger {
  claim is_all_in_rock(result)

  var ledger = Ledger()
  for column in 0..columns {
    invariant is_all_in_rock(ledger)

    across = (F64(column - columns / 2) + 0.5) / opening_half_width
    depth = opening_depth * max(1.0 - across * across, 0.0).sqrt()
    for row in 0..rows {
      if not is_rock(column, row) { continue }
      salty_part = 0.5 + 0.5 * ((F64(row) + 0.5 - depth) / 1.0).tanh()
      seawater = (salty_part * F64(cell_litres)).round().to_int_clamped(0, cell_litres)
      ledger.let_in_sea(cell(column, row), seawater)
      ledger.rain_on(cell(column, row), cell_litres - seawater)
    }

    // Like an iceberg, it stands a little above the sea.
    ledger.rain_on(
      cell(column, 0),
      (depth / 40.0 * F64(cell_litres)).to_int_clamped(0, cell_litres),
    )
  }

  ledger
}

// In metres above the sea.
pub fn water_table(ledger: Ledger, column: Column) -> F64 {
  if is_rock(column, 0) {
    F64(ledger.held[cell(column, 0)].litres) / F64(cell_litres) - 1.0
  } else {
    0.0
  }
}

// How many metres of sweet water a column of land has below sea level, before the first that isn't.
pub fn sweet_depth(ledger: Ledger, column: Column) -> Int {
  top = cell(column, 0)
  ledger.held[top..top + rows].find_where(water => not water.is_sweet()) else rows
}

pub fn sweet_litres(ledger: Ledger) -> Int {
  ledger.held[..layout.cell_count].sum(water => if water.is_sweet() { water.litres } else { 0 })
}
