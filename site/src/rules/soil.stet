// Rain soaks down through the soil to the lens, unless the sun takes it back first.
import ./layout { Column, cell, soil_layers }
import ./ledger { Ledger }
import ./stores
import ./water

// The litres that the sun and the palms take from the top of each column in a day.
const evaporation = 70

// Each layer passes on this part of its water in a day, so a shower takes weeks to sink.
const drainage = 7

pub fn soak(edit ledger: Ledger, column: Column) {
  claim ledger.held[stores.air].salt == old ledger.held[stores.air].salt
  claim ledger.is_same_outside(old ledger, [:soil, :air, :rock])
  claim ledger.follows(old ledger) and ledger.rain == old ledger.rain

  ledger.seep(stores.soil(column, 0), stores.air, min(evaporation, fresh_part(ledger, column)), 0)
  for layer in reverse 0..soil_layers {
    invariant ledger.held[stores.air].salt == old ledger.held[stores.air].salt

    from = stores.soil(column, layer)
    below = if layer + 1 < soil_layers { stores.soil(column, layer + 1) } else { cell(column, 0) }
    _ = ledger.pour(from, below, ledger.held[from].litres.ceil_div(drainage))
  }
}

// Only fresh water evaporates, and it stops when what's left is as salty as the sea.
fn fresh_part(ledger: Ledger, column: Column) -> Size {
  topsoil = ledger.held[stores.soil(column, 0)]
  topsoil.litres - topsoil.salt.ceil_div(water.sea_salinity)
}

// How many columns a storm's waves reach, from the west shore.
pub const flood_reach = 24

// A day of waves over the land. Most of the seawater sinks in where it gathers in hollows.
pub fn flood(edit ledger: Ledger) {
  claim ledger.is_same_outside(old ledger, [:soil])
  claim ledger.follows(old ledger) and ledger.rain == old ledger.rain

  for inland in 0..flood_reach {
    litres = if inland % 7 is 1 | 2 { 420 } else { 50 }
    ledger.let_in_sea(stores.soil(layout.west_shore + inland, 0), litres)
  }
}
