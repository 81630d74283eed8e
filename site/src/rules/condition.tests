import ./garden { Crop }
import ./layout { cell }
import ./pipes { Rainwater, flows, matched_wells, rests_of, traced }
import ./well { Depth, Rate, max_depth }
import ./stores

// A well on plot 0, after it has drawn 1,000 litres.
fn after_pumping(depth: Depth, take ledger: Ledger) -> Well {
  var pumped = Well(depth, 1000)
  pumped.pump(edit ledger, layout.plot_column(0), stores.spout(0), 0)
  pumped
}

// Each cell under plot 0 has 1,000 litres, of which this many are seawater.
fn ground(seawater: fn(Int) -> Int) -> Ledger {
  var ledger = Ledger()
  for row in 0..max_depth {
    ledger.let_in_sea(cell(layout.plot_column(0), row), seawater(row))
    ledger.rain_on(cell(layout.plot_column(0), row), 1000 - seawater(row))
  }

  ledger
}

type Setting = matched | set(Depth, Rate) | shut

test "however the wells are set, what's said of one is what a day's pumping does" (
  others: List<(PlotId, Setting)>,
  id: PlotId,
  setting: Setting,
  showers: [Rainwater; garden_count],
) {
  wells = others + [(id, setting)]
  var built = matched_wells(wells.map(entry => entry.0))
  for (plot, chosen) in wells {
    match chosen {
      :matched => {}
      :set(depth, rate) => built[plot] = :well(Well(depth, rate))
      :shut => built[plot] = :well(after_pumping(9, ground(_ => 1000)))
    }
  }

  :well(subject) = built[id] else panic("it was just built")
  thirsts = Crop.all.map(crop => Int(crop.thirst))
  rainwater = List.filled_by(garden_count, at => min(Int(showers[at]), thirsts[at]))
  (today, dry) = (traced(built, id, rainwater: rainwater), traced(built, id))
  (drawn, drawn_dry) = (today.given.sum() + today.spilled, dry.given.sum() + dry.spilled)
  watered = flows(built).given
  lack = plots.gardens_of(built, id).sum(at => thirsts[at] - watered[at])

  var rations: Rations = [Ration(); garden_count]
  for at, litres in rainwater { rations[at].rainwater = litres }
  found = condition_of(subject, id, rests_of(built)[id], built, Ledger(), rations)
  expect match found {
    :resting(days) => days == 75 and drawn == 0
    :spilling(litres) => litres == today.spilled
    :too_shallow(litres) => drawn_dry <= litres < demand_on(built, id)
    :short(litres) => litres == lack and lack > 0
    :helped => lack == 0 and drawn_dry < demand_on(built, id)
    :eased(litres) => lack == 0 and litres == drawn and drawn < drawn_dry
    :enough => lack == 0 and drawn == drawn_dry and drawn >= demand_on(built, id)
    :shut(_) | :brackish(_) => false
  }

  // Two wells may both draw a garden's odd litre, and a well shares at most two gardens.
  expect (found is :spilling(_)) == (today.spilled > 2)
}

test "raising a salty well is advised just when a shallower one would draw less salt" (
  depth: Depth,
  salt: [u8; max_depth],
) {
  // Every cell is brackish, and an even amount of seawater is drawn with no rounding.
  ledger = ground(row => 30 + Int(salt[row]) / 8 * 2)
  var salted = after_pumping(depth, ledger), would_help = false
  salted.open_if_clear(ledger, layout.plot_column(0))
  for higher in min_depth..depth {
    if after_pumping(higher, ledger).drawn.salt < salted.drawn.salt { would_help = true }
  }

  var built = matched_wells([])
  built[0] = :well(salted)
  expect condition_of(salted, 0, 0, built, ledger, [Ration(); garden_count])
    == (if salted.is_shut { Condition.shut(would_help) } else { Condition.brackish(would_help) })
}

// Up to 57 litres of seawater in 1,000 leave a well open, and 15 make it brackish.
type Seawater = Int where 0 <= it <= 57

test "no advice depends on what a well drew before it was set" (
  drew: Seawater,
  now: [Seawater; max_depth],
  depth: Depth,
  rate: Rate,
) {
  var used = after_pumping(9, ground(_ => drew))
  (used.depth, used.rate) = (depth, rate)
  ledger = ground(row => now[row])
  advice = [used, Well(depth, rate)].map(subject => {
    var built = matched_wells([])
    built[0] = :well(subject)
    condition_of(subject, 0, 0, built, ledger, [Ration(); garden_count])
  })

  expect advice[0] == advice[1]
}
