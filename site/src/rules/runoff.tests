import ./plots { Plot }

// The melons want 1,000 litres a day.
fn beside_melons(west: Plot, east: Plot) -> Plots {
  var built: Plots = [Plot.empty; layout.plot_count]
  built[0] = west
  built[1] = east
  built
}

test "runoff goes to the garden, the cistern, the pond and the sea, in that order" {
  (litres, cistern, pond, sea) =
    each((5000, 4000, 0, 0), (300_000, 240_000, 56_900, 0), (400_000, 240_000, 117_900, 39_000))
  var ledger = Ledger()
  expect collect(edit ledger, beside_melons(:pond, :cistern), 0, litres) == 1000
  expect ledger.held[stores.cistern(1)].litres == cistern
  expect ledger.held[stores.pond(0)].litres == pond
  expect ledger.held[stores.sea].litres == sea
  expect ledger.rain == litres
}

test "in dry weather, a cistern gives half of the garden's water until it's empty" {
  var ledger = Ledger()
  built = beside_melons(:cistern, :empty)
  _ = collect(edit ledger, built, 0, 2200)
  for given in [500, 500, 200, 0] { expect collect(edit ledger, built, 0, 0) == given }
}

test "on any plot, a cistern or a pond fills from its own holding, and a pond soaks straight down" {
  id: PlotId = each(0..layout.plot_count)
  column = [14, 25, 30, 41, 46, 57, 62, 73, 78, 89][id]
  expect plot_column(id) == column
  for holding in 0..layout.garden_count {
    is_own = holding == id / 2
    expect (after_a_shower(id, :cistern, holding).held[stores.cistern(id)].litres > 0) == is_own
    soaked = after_a_shower(id, :pond, holding)
    for other in 0..layout.columns {
      is_under = is_own and (other - column).abs() <= 1
      expect soaked.held[stores.soil(other, 1)].litres == (if is_under { 700 } else { 0 })
    }
  }
}

fn after_a_shower(id: PlotId, plot: Plot, holding: GardenId) -> Ledger {
  var ledger = Ledger(), built = beside_melons(:empty, :empty)
  built[id] = plot
  _ = collect(edit ledger, built, holding, 7000)
  ledger
}
