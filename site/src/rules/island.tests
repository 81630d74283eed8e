fn Island.run_to(edit self, day: Int) {
  while @day < day { @pass_day() }
}

test "a dry year thins the lens, and a wet one thickens it" {
  set_time_limit(120s)
  var island = Island()
  island.run_to(2 * 360)
  before = lens.sweet_litres(island.ledger)
  island.run_to(3 * 360)
  after_dry = lens.sweet_litres(island.ledger)
  island.run_to(4 * 360)
  expect after_dry < before * 9 / 10
  expect lens.sweet_litres(island.ledger) > after_dry * 11 / 10
}

fn Island.is_shut(self, plot: PlotId) -> Bool { @plots[plot] is :well(well) and well.is_shut }

test "one deep well for the whole island turns salty, ruins the gardens, and later recovers" {
  set_time_limit(120s)
  var island = Island()
  island.sink_well(4, 12)
  while not island.is_shut(4) and island.day < 360 { island.pass_day() }
  expect 30 < island.day < 360

  island.run_to(island.day + 40)
  expect island.gardens.all(garden => garden.scorch > 0.5 and garden.vigour < 0.5)

  while island.is_shut(4) and island.day < 720 { island.pass_day() }
  expect island.day < 720
}

test "five shallow wells give the same water, and a full harvest" {
  var island = Island()
  for plot in [1, 3, 4, 6, 8] { island.sink_well(plot, 4) }
  island.run_to(360)
  expect island.harvests == [40] and island.baskets == 0
}

test "a plot that's taken can't be built on until it's cleared" {
  var island = Island()
  island.sink_well(4, 12)
  island.sink_well(4, 3)
  expect island.plots[4] == :well(Well(12, 7000))
  island.clear(4)
  island.sink_well(4, 3)
  expect island.plots[4] == :well(Well(3, 7000))
}

// The sweet water that's left after a year, with a well and one of these beside each garden.
fn lens_with(helper: Plot) -> Int {
  var island = Island()
  for plot in [1, 3, 4, 6, 8] { island.sink_well(plot, 4) }
  for plot in 0..plot_count { island.build(plot, helper) }
  island.run_to(360)
  lens.sweet_litres(island.ledger)
}

test "cisterns and ponds both leave more sweet water in the lens" {
  set_time_limit(120s)
  bare = lens_with(:empty)
  expect lens_with(:cistern) > bare + 500_000
  expect lens_with(:pond) > bare + 500_000
}

test "the water in a cistern or a pond that's removed goes to the sea" {
  (plot, store) = each((Plot.cistern, Int(stores.cistern(3))), (Plot.pond, Int(stores.pond(3))))
  var island = Island()
  island.build(3, plot)
  island.run_to(40)
  (held, sea) = (island.ledger.held[store].litres, island.ledger.held[stores.sea].litres)
  island.clear(3)
  expect held > 0 and island.ledger.held[store].litres == 0
  expect island.ledger.held[stores.sea].litres == sea + held
}

test "a storm salts the top of the lens in the west, and the rain flushes it away" {
  set_time_limit(120s)
  var island = Island()
  island.run_to(4 * 360 + 290)
  expect lens.sweet_depth(island.ledger, 27) > 10
  island.run_to(4 * 360 + 340)
  expect lens.sweet_depth(island.ledger, 27) == 0 and lens.sweet_depth(island.ledger, 76) > 10
  island.run_to(6 * 360)
  expect lens.sweet_depth(island.ledger, 27) > 5
}
