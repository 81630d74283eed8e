import ./lens
import ./plots { Plot }
import ./well { Rate, Well }

// What one well in the middle gives to each garden, and what it spills.
fn deliveries(rate: Rate, rain_on_taro: Int = 0) -> (List<Int>, Int) {
  var ledger = lens.opening_ledger()
  var built: Plots = [Plot.empty; plot_count], rations: Rations = [Ration {}; garden_count]
  built[4] = :well(Well(10, rate))
  rations[2].rainwater = rain_on_taro
  run_wells(edit ledger, edit built, edit rations)
  for id, ration in rations { expect ledger.held[stores.garden(id)] == ration.pumped }
  (rations.map(ration => ration.pumped.litres), ledger.held[stores.sea].litres)
}

test "a shortage is shared by thirst, and a surplus is spilled" {
  expect deliveries(3500) == ([500, 800, 1000, 700, 500], 0)
  expect deliveries(8000) == ([1000, 1600, 2000, 1400, 1000], 1000)
}

test "the pump eases off by what the rain has given" {
  expect deliveries(7000, rain_on_taro: 1500) == ([1000, 1600, 500, 1400, 1000], 0)
}
