// The rain that doesn't soak in. It waters a holding's garden first, and then fills its cisterns
// and its ponds. What they can't hold is lost to the sea.
import ./garden { Crop }
import ./layout { GardenId, PlotId, plot_column }
import ./ledger { Ledger }
import ./plots { Plots }
import ./stores { Store }

pub const cistern_litres = 240_000
pub const pond_litres = 120_000

// A pond soaks into three columns, each of which takes up to this many litres a day.
const seepage = 700

// No cistern or pond holds more than its size, and no water is kept where there isn't one.
pub spec fn tanks_fit(ledger: Ledger, plots: Plots) -> Bool {
  every id, plot in plots {
    ledger.held[stores.cistern(id)].litres <= (if plot == :cistern { 240_000 } else { 0 })
      and ledger.held[stores.pond(id)].litres <= (if plot == :pond { 120_000 } else { 0 })
  }
}

// Says that one garden has had this much rainwater since an earlier ledger, and the others nothing.
pub spec fn has_watered(ledger: Ledger, earlier: Ledger, garden: GardenId, litres: Int) -> Bool {
  every id in 0..layout.garden_count {
    ledger.litres_given(id, earlier) == (if id == garden { litres } else { 0 })
      and ledger.salt_given(id, earlier) == 0
  }
}

// Deals with a day's runoff, and returns the litres of rainwater that the garden got.
pub fn collect(edit ledger: Ledger, plots: Plots, holding: GardenId, litres: Size) -> Int {
  proved require tanks_fit(ledger, plots)
  claim tanks_fit(ledger, plots)
  claim ledger.is_same_outside(old ledger, [:gardens, :cisterns, :ponds, :soil, :sea])
  claim has_watered(ledger, old ledger, holding, result)
  claim min(litres, Crop.all[holding].thirst) <= result <= Crop.all[holding].thirst
  claim ledger.follows(old ledger) and ledger.rain == old ledger.rain + litres

  thirst = Crop.all[holding].thirst
  var watered = min(litres, thirst), rest: Size = litres - watered
  ledger.rain_on(stores.garden(holding), watered)

  own_plots: [PlotId; 2] = [2 * holding, 2 * holding + 1]
  for id in own_plots.filter(id => plots[id] == :cistern) {
    invariant ledger.is_same_outside(old ledger, [:gardens, :cisterns, :ponds, :soil, :sea])
    invariant tanks_fit(ledger, plots) and min(litres, thirst) <= watered <= thirst

    // `rest` is the rain that hasn't been entered yet.
    invariant ledger.follows(old ledger) and ledger.rain == old ledger.rain + litres - rest

    rest -= top_up(edit ledger, stores.cistern(id), cistern_litres, rest)

    // A cistern gives no more than half of what the garden wants, so that it lasts the dry season.
    watered += ledger.irrigate(
      stores.cistern(id),
      holding,
      min(thirst - watered, thirst / 2),
    ).litres
  }

  for id in own_plots.filter(id => plots[id] == :pond) {
    invariant ledger.is_same_outside(old ledger, [:gardens, :cisterns, :ponds, :soil, :sea])
    invariant tanks_fit(ledger, plots)

    rest -= top_up(edit ledger, stores.pond(id), pond_litres, rest)
    soak_away(edit ledger, id)
  }

  ledger.rain_on(stores.sea, rest)
  watered
}

// Returns how much of what's offered there was room for.
fn top_up(edit ledger: Ledger, store: Store, capacity: Size, offered: Size) -> Size {
  proved require ledger.held[store].litres <= capacity

  litres = min(offered, capacity - ledger.held[store].litres)
  ledger.rain_on(store, litres)
  litres
}

// A pond's floor is under the topsoil, where the sun can't reach.
fn soak_away(edit ledger: Ledger, pond: PlotId) {
  claim ledger.is_same_outside(old ledger, [:ponds, :soil])
  claim every id in 0..layout.plot_count {
    ledger.held[stores.pond(id)].litres <= (old ledger).held[stores.pond(id)].litres
  }

  claim ledger.follows(old ledger) and ledger.rain == old ledger.rain

  for column in plot_column(pond) - 1..=plot_column(pond) + 1 {
    _ = ledger.pour(stores.pond(pond), stores.soil(column, 1), seepage)
  }
}
