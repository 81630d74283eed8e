import ./lens
import ./plots { Plot, gardens_of }
import ./well { Rate, Well }

// Each well that's shut has only just been.
pub fn rests_of(built: Plots) -> Rests {
  var rests: Rests = [0; plot_count]
  for id, plot in built {
    if plot is :well(found) and found.is_shut { rests[id] = 75 }
  }

  rests
}

const no_rain = [0, 0, 0, 0, 0]

// Runs the wells for a day, after the gardens have had this much rainwater.
fn pump_for_a_day(edit ledger: Ledger, edit built: Plots, rainwater: [Int]) -> Rations {
  var rations: Rations = [Ration(); garden_count]
  for id, litres in rainwater { rations[id].rainwater = litres }
  run_wells(edit ledger, edit built, rests_of(built), edit rations)
  rations
}

// What one well in the middle gives to each garden, and what it spills.
fn deliveries(rate: Rate, rain_on_taro: Int = 0) -> (List<Int>, Int) {
  var ledger = lens.opening_ledger()
  var built: Plots = [Plot.empty; plot_count]
  built[4] = :well(Well(10, rate))
  rations = pump_for_a_day(edit ledger, edit built, [0, 0, rain_on_taro, 0, 0])
  for id, ration in rations { expect ledger.held[stores.garden(id)] == ration.pumped }
  (rations.map(ration => ration.pumped.litres), ledger.held[stores.sea].litres)
}

test "a shortage is shared by thirst, and a surplus is spilled" {
  expect deliveries(3500) == ([500, 800, 1000, 700, 500], 0)
  expect deliveries(8000) == ([1000, 1600, 2000, 1400, 1000], 1000)
}

test "the pump eases off by what the rain has given" {
  expect deliveries(7000, rain_on_taro: 1500) == ([1000, 1600, 500, 1400, 1000], 0)
}

// Deep wells on these plots, each set to what its gardens want, as a new one is.
pub fn matched_wells(ids: [layout.PlotId]) -> Plots {
  var built: Plots = [Plot.empty; plot_count]
  for id in ids {
    if built[id] == :empty { plots.rebuild(edit built, id, :well(Well(9, 0))) }
  }

  built
}

// In litres: what each well drew, what each garden got from the wells, and what went to the sea.
pub data Flows { drawn: List<Int>, given: List<Int>, spilled: Int }

// A day's pumping from ground that has no salt, after the gardens have had this much rainwater.
pub fn flows(take built: Plots, rainwater: [Int] = no_rain) -> Flows {
  var ledger = Ledger()
  for id in 0..layout.cell_count { ledger.rain_on(id, 6000) }
  rations = pump_for_a_day(edit ledger, edit built, rainwater)
  Flows {
    drawn: built.filter_map(plot => if plot is :well(found) { found.drawn.litres } else { none }),
    given: rations.map(ration => ration.pumped.litres),
    spilled: ledger.held[stores.sea].litres,
  }
}

test "two wells that share a garden are each spared half of its rainwater" {
  expect flows(matched_wells([4, 5]), rainwater: [0, 0, 1200, 0, 0]).drawn == [3000, 2800]

  // The odd litre spares neither, so that the garden isn't left short.
  expect flows(matched_wells([4, 5]), rainwater: [0, 0, 1201, 0, 0]).drawn == [3000, 2800]
}

test "a garden that has two wells doesn't take its neighbours' water" {
  expect flows(matched_wells([4, 5]))
    == Flows { drawn: [3600, 3400], given: [1000, 1600, 2000, 1400, 1000], spilled: 0 }
}

test "a well makes up for the other that shares its garden, but not for that one's other gardens" {
  var built = matched_wells([])
  (built[4], built[5]) = (:well(Well(9, 1800)), :well(Well(9, 5000)))
  expect flows(built)
    == Flows { drawn: [1800, 5000], given: [500, 800, 2000, 1400, 1000], spilled: 1100 }
}

test "wherever the wells are, pumps that match their gardens leave none of them thirsty" {
  set_time_limit(120s)
  rainwater = each([0, 0, 0, 0, 0], [1000, 801, 1, 1399, 333])
  for chosen in 1..(1 << plot_count) {
    ids = List.filled_by(plot_count, id => PlotId(id)).filter(id => ((chosen >> id) & 1) == 1)
    found = flows(matched_wells(ids), rainwater: rainwater)
    for id, thirst in [1000, 1600, 2000, 1400, 1000] {
      expect rainwater[id] + found.given[id] == thirst
    }

    // Two wells may both draw a garden's odd litre.
    expect found.spilled <= rainwater.count(litres => litres % 2 == 1)
  }
}

test "a garden is cut off only if it has a well, and all of its wells are shut" {
  (depths, expected) = each(
    ([0, 0], [false, false, false, false, false]),
    ([22, 3], [true, true, false, false, false]),
    ([3, 22], [false, false, false, true, true]),
    ([22, 22], [true, true, true, true, true]),
  )

  // The wells are on either side of the taro. At 22 metres there's only brine, and 0 is no well.
  var ledger = lens.opening_ledger(), built = matched_wells([])
  for side, depth in depths {
    if depth > 0 { built[4 + side] = :well(Well(depth, 1000)) }
  }

  rations = pump_for_a_day(edit ledger, edit built, no_rain)
  expect rations.map(ration => ration.is_cut_off) == expected
}

pub type Rainwater = Int where 0 <= it <= 2000

test "however the pumps are set, no well spills water while one of its gardens is thirsty" (
  wells: List<(PlotId, Rate)>,
  showers: [Rainwater; garden_count],
) {
  var built = matched_wells([])
  for (id, rate) in wells { built[id] = :well(Well(9, rate)) }
  thirsts = Crop.all.map(crop => Int(crop.thirst))
  rainwater = List.filled_by(garden_count, id => min(Int(showers[id]), thirsts[id]))
  found = flows(built, rainwater: rainwater)
  expect found.drawn.sum() == found.given.sum() + found.spilled

  // A well may spill only once all of its gardens have had their fill.
  var spare = 0
  ids = List.filled_by(plot_count, id => PlotId(id)).filter(id => built[id] != :empty)
  for at, id in ids {
    if gardens_of(built, id)
        .all(garden => rainwater[garden] + found.given[garden] == thirsts[garden]) {
      spare += found.drawn[at]
    }
  }

  expect found.spilled <= spare
}

// In litres: what one well gave to each garden, and what it spilled.
pub data Traced { given: List<Int>, spilled: Int }

// Follows one well's water for a day. Only its ground has any salt, at just a gram to the litre.
pub fn traced(take built: Plots, well: PlotId, rainwater: [Int] = no_rain) -> Traced {
  var ledger = Ledger()
  for id in 0..plot_count {
    for row in 0..layout.rows {
      ledger.rain_on(layout.cell(plot_column(id), row), 6800)
      if id == well { ledger.let_in_sea(layout.cell(plot_column(id), row), 200) }
    }
  }

  rations = pump_for_a_day(edit ledger, edit built, rainwater)
  Traced { given: rations.map(ration => ration.pumped.salt), spilled: ledger.held[stores.sea].salt }
}

test "a brackish well that's pumped too hard doesn't crowd out the sweet one beside it" {
  brackish: PlotId = each(4, 5)
  var built = matched_wells([3, 4, 5, 6])
  built[brackish] = :well(Well(9, 2000))
  expect traced(built, brackish) == Traced { given: [0, 0, 1000, 0, 0], spilled: 1000 }
}

test "however the pumps are set, a well gives each garden its part before any more goes elsewhere" (
  wells: List<(PlotId, Rate)>,
  followed: (PlotId, Rate),
  showers: [Rainwater; garden_count],
) {
  var built = matched_wells([])
  for (id, rate) in wells + [followed] { built[id] = :well(Well(9, rate)) }
  thirsts = Crop.all.map(crop => Int(crop.thirst))
  rainwater = List.filled_by(garden_count, id => min(Int(showers[id]), thirsts[id]))
  found = traced(built, followed.0, rainwater: rainwater)

  // Either of two wells may give a garden's odd litre.
  var has_given_less = false, has_given_more = found.spilled > 0
  for id, given in found.given {
    (piped, need) = (wells_of(built, id), thirsts[id] - rainwater[id])
    if not piped.has(followed.0) {
      expect given == 0
    } else if given < need / piped.size {
      has_given_less = true
    } else if given > need.ceil_div(piped.size) {
      has_given_more = true
    }
  }

  expect not (has_given_less and has_given_more)
}
