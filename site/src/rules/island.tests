import ./playing { Action, ScatteredSteps, play }
import ./session { free_play_on }

fn Island.run_to(edit self, day: Int) {
  while @day < day { @pass_day() }
}

test "a dry year thins the lens, and a wet one thickens it" {
  set_time_limit(120s)
  var island = Island()
  island.run_to(2 * 360)
  before = lens.sweet_litres(island.ledger)
  island.run_to(3 * 360)
  after_dry = lens.sweet_litres(island.ledger)
  island.run_to(4 * 360)
  expect after_dry < before * 9 / 10
  expect lens.sweet_litres(island.ledger) > after_dry * 11 / 10
}

fn Island.is_shut(self, plot: PlotId) -> Bool { @plots[plot] is :well(well) and well.is_shut }

test "one deep well for the whole island turns salty, ruins the gardens, and later recovers" {
  set_time_limit(120s)
  var island = Island()
  island.sink_well(4, 12)
  while not island.is_shut(4) and island.day < 360 { island.pass_day() }
  expect 30 < island.day < 360

  island.run_to(island.day + 40)
  expect island.gardens.all(garden => garden.scorch > 0.5 and garden.vigour < 0.5)

  while island.is_shut(4) and island.day < 720 { island.pass_day() }
  expect island.day < 720
}

test "five shallow wells give the same water, and a full harvest" {
  var island = Island()
  for plot in [1, 3, 4, 6, 8] { island.sink_well(plot, 4) }
  island.run_to(360)
  expect island.harvests == [40] and island.baskets == 0
}

test "a plot that's taken can't be built on until it's cleared" {
  var island = Island()
  island.sink_well(4, 12)
  island.sink_well(4, 3)
  expect island.plots[4] == :well(Well(12, 7000))
  island.clear(4)
  island.sink_well(4, 3)
  expect island.plots[4] == :well(Well(3, 7000))
}

// The sweet water that's left after a year, with a well and one of these beside each garden.
fn lens_with(helper: Plot) -> Int {
  var island = Island()
  for plot in [1, 3, 4, 6, 8] { island.sink_well(plot, 4) }
  for plot in 0..plot_count { island.build(plot, helper) }
  island.run_to(360)
  lens.sweet_litres(island.ledger)
}

test "cisterns and ponds both leave more sweet water in the lens" {
  set_time_limit(120s)
  bare = lens_with(:empty)
  expect lens_with(:cistern) > bare + 500_000
  expect lens_with(:pond) > bare + 500_000
}

test "the water in a cistern or a pond that's removed goes to the sea" {
  (plot, store) = each((Plot.cistern, Int(stores.cistern(3))), (Plot.pond, Int(stores.pond(3))))
  var island = Island()
  island.build(3, plot)
  island.run_to(40)
  (held, sea) = (island.ledger.held[store].litres, island.ledger.held[stores.sea].litres)
  island.clear(3)
  expect held > 0 and island.ledger.held[store].litres == 0
  expect island.ledger.held[stores.sea].litres == sea + held
}

test "a storm salts the top of the lens in the west, and the rain flushes it away" {
  set_time_limit(120s)
  var island = Island()
  island.run_to(4 * 360 + 290)
  expect lens.sweet_depth(island.ledger, 27) > 10
  island.run_to(4 * 360 + 340)
  expect lens.sweet_depth(island.ledger, 27) == 0 and lens.sweet_depth(island.ledger, 76) > 10
  island.run_to(6 * 360)
  expect lens.sweet_depth(island.ledger, 27) > 5
}

test "whatever the player does, all of the rain is counted and the spouts are left empty" (
  steps: ScatteredSteps,
) {
  set_time_limit(240s)

  // It's pouring on day 30, and dry three weeks later.
  var played = free_play_on(Island { ..Island(), day: 30 }), fallen = played.island.ledger.rain
  for (plot, step) in steps {
    if step == :wait {
      played = free_play_on(Island { ..played.island, day: played.island.day + 10 })
    } else {
      play(edit played, plot, step)
    }

    // The land is 320 metres by 10.
    fallen += weather.rainfall(played.island.day) * 3200
    played.pass_day()
    expect played.island.ledger.rain == fallen
    for id in 0..plot_count {
      expect played.island.ledger.held[stores.spout(id)].litres == 0
    }
  }
}

test "ten wells at full rate cost some of the harvest, but never outrun the cells" {
  set_time_limit(120s)
  var island = Island()
  depth: Depth = each(2, 9, 22)
  for id in 0..plot_count { island.build(id, :well(Well(depth, 8000))) }
  for _ in 0..3 * 360 {
    island.pass_day()
    for flows in [island.aquifer.eastward, island.aquifer.downward] {
      expect flows.all(litres => litres.abs() < F64(aquifer.cell_litres))
    }
  }

  expect island.harvests[2] < full_harvest
}

test "a well whose pump is off stays open in brine, and shuts on the day that it's turned on" {
  var island = Island()
  island.sink_well(4, 22)
  island.set_rate(4, 0)
  island.run_to(3)
  expect island.plots[4] == :well(Well(22, 0))

  island.set_rate(4, 100)
  island.pass_day()
  expect island.is_shut(4)
}

test "a shut well has its whole rest, even if it's raised, eased and given a neighbour" {
  var island = Island()
  island.sink_well(4, 22)
  island.pass_day()
  island.set_depth(4, 3)
  island.set_rate(4, 500)
  island.sink_well(5, 3)
  island.clear(5)
  island.run_to(75)
  expect island.plots[4] is :well(well) and well.is_shut and (well.depth, well.rate) == (3, 500)
  island.pass_day()
  expect not island.is_shut(4)
}

test "a shut well rests for 75 days, however soon its water clears" {
  var island = Island()
  island.sink_well(4, 22)
  island.pass_day()
  island.set_depth(4, 2)
  for left in reverse 1..=75 {
    expect island.is_shut(4) and island.rests == [0, 0, 0, 0, left, 0, 0, 0, 0, 0]
    island.pass_day()
  }

  expect not island.is_shut(4) and island.rests[4] == 0
}

test "a well that starts shut waits for its water to clear, and one after the rest starts open" {
  var island = Island()
  island.sink_well(4, 22)
  for day in [1, 80] {
    island.run_to(day)
    expect island.is_shut(4)
    island.clear(4)
    island.sink_well(4, 22)
  }

  expect not island.is_shut(4)
}

test "a well that's sunk in place of a shut one serves the rest of its 75 days" {
  var island = Island()
  island.sink_well(4, 22)
  island.run_to(12)
  island.clear(4)
  island.sink_well(4, 6)
  island.run_to(75)
  expect island.plots[4] is :well(well) and well.is_shut and well.drawn.litres == 0
  island.pass_day()
  expect not island.is_shut(4)
}

// A well of 22 metres draws brine, and one of 3 has sweet water at its foot all year.
type Tenant = nothing | cistern | pond | deep_well | shallow_well
type Stay = Int where 0 <= it <= 40
type Tenancies = List<(Bool, Tenant, Stay)> where it.size <= 7

test "whatever comes and goes on a plot, no well draws there for just 75 days after a shut-off" (
  tenancies: Tenancies,
) {
  set_time_limit(240s)
  var island = Island(), free_on = [0; plot_count]
  for (is_east, tenant, days) in [(false, Tenant.deep_well, Stay(1))] + tenancies {
    id: PlotId = if is_east { 5 } else { 4 }
    island.clear(id)
    island.build(id, match tenant {
      :nothing => :empty
      :cistern => :cistern
      :pond => :pond
      :deep_well => :well(Well(22, 100))
      :shallow_well => :well(Well(3, 100))
    })

    if island.plots[id] is :well(sunk) { expect sunk.is_shut == (island.day < free_on[id]) }
    for _ in 0..days {
      island.pass_day()
      for at, plot in island.plots {
        :well(well) = plot else continue
        if island.day < free_on[at] {
          expect well.is_shut and well.drawn.litres == 0
        } else if well.depth == 3 {
          expect not well.is_shut
        }

        if well.drawn.salt > 2 * well.drawn.litres { free_on[at] = island.day + 75 }
      }
    }
  }
}

test "rain soaks evenly into the land, and into nothing beyond its shores" {
  var island = Island { ..Island(), day: 30 }
  island.pass_day()
  topsoil =
    List.filled_by(layout.columns, column => island.ledger.held[stores.soil(column, 0)].litres)
  expect topsoil[12] > 0
  for column, litres in topsoil {
    expect litres == (if 12 <= column < 92 { topsoil[12] } else { 0 })
  }
}

test "an island that's saved and brought back goes on exactly as it would have" (
  before: ScatteredSteps,
  after: ScatteredSteps,
) {
  set_time_limit(600s)
  var earlier = free_play_on(Island { ..Island(), day: 350 })
  for (plot, step) in before { play(edit earlier, plot, step) }
  found = Island.from_save(earlier.island.to_save()) else panic("its own save was refused")

  // Undo isn't saved, so neither of these begins with any.
  var kept = free_play_on(earlier.island), back = free_play_on(found.0)
  for (plot, step) in after + [(PlotId(0), Action.wait)] {
    play(edit kept, plot, step)
    play(edit back, plot, step)
  }

  expect back == kept
}

// On day 361, with a well on plot 4 that shut on day 360, and a pond and a cistern that hold water.
fn busy_island() -> Island {
  var island = Island { ..Island(), day: 330 }
  island.build(2, :pond)
  island.build(1, :cistern)
  island.run_to(359)
  island.build(4, :well(Well(22, 8000)))
  island.run_to(361)
  expect island.rests[4] == 74
  island
}

// Puts other text in place of the value of the first field that has this name.
fn with_value(save: Str, name: Str, value: Str) -> Text {
  (before, some(rest)) = save.cut_text("\"{name}\":") else panic("there's no such field")
  end = rest.bytes.find_in(ascii_set(",}")) else panic("the value has no end")
  "{before}\"{name}\":{value}{rest[end..]}"
}

test "a save that breaks a rule is refused" {
  set_time_limit(120s)
  save = busy_island().to_save()
  expect Island.from_save(with_value(save, "depth", "21")) is not none
  for (name, value) in [
    ("litres", "1"), ("rain", "0"), ("seawater", "9223372036854775807"), ("day", "359"),
    ("day", "720"), ("depth", "23"), ("rate", "-1"), ("is_shut", "false"), ("crop", `"taro"`),
    ("vigour", "1.5"), ("scorch", `"NaN"`), ("ripeness", "-0.1"), ("rainwater", "1001"),
    ("harvests", "[-1]"), ("baskets", "-1"), ("baskets", `0,"gold":1`),
  ] {
    expect (name, Island.from_save(with_value(save, name, value)) is none) == (name, true)
  }

  for (was, now) in [
    (",74,", ",76,"),
    (",74,", ",-1,"),
    (",74,", ","),
    (`"pond"`, `"empty"`),
    (`"cistern"`, `"pond"`),
    (`"salt":210000`, `"salt":209999`),
    (`{"litres":0,"salt":0},`, ""),
  ] {
    expect (now, Island.from_save(save.replace(was, now)) is none) == (now, true)
  }
}

test "a save that's cut short, or that lacks a field, is refused and not filled in" {
  set_time_limit(120s)
  save = busy_island().to_save()
  for size in [0, 1, save.size / 2, save.size - 1] {
    expect Island.from_save(save.first_bytes(size)) is none
  }

  for name in [
    "day", "litres", "rain", "depth", "rate", "is_shut", "vigour", "scorch", "rainwater",
  ] {
    lacking = with_value(save, name, "?").replace("\"{name}\":?,", "")
    _ = json.parse(lacking)
    expect (name, Island.from_save(lacking) is none) == (name, true)
  }
}
