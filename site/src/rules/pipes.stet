// Carries each day's water from the wells to the gardens.
import ./garden { Crop, Ration }
import ./layout { GardenId, PlotId, garden_count, plot_column, plot_count }
import ./ledger { Ledger }
import ./plots { Plot, Plots, Rest, Rests, part_of, share_of, wells_of }
import ./shares { ByGarden, ByWell, Shares }
import ./stores { spout }
import ./water { Water }

pub type Rations = [Ration; garden_count]

pub spec fn are_within_thirst(rations: Rations) -> Bool {
  every id, ration in rations { ration.is_within_thirst(Crop.all[id]) }
}

// Says that each ration's pumped water has grown by just what its garden's line in the ledger has.
pub spec fn are_in_step(rations: Rations, were: Rations, ledger: Ledger, earlier: Ledger) -> Bool {
  every id in 0..garden_count {
    rations[id].rainwater == were[id].rainwater
      and rations[id].pumped.litres - were[id].pumped.litres == ledger.litres_given(id, earlier)
      and rations[id].pumped.salt - were[id].pumped.salt == ledger.salt_given(id, earlier)
  }
}

pub spec fn are_spouts_empty(ledger: Ledger) -> Bool {
  every store in stores.first_spout..stores.sea { ledger.held[store].litres == 0 }
}

spec fn are_spouts_sweet(ledger: Ledger) -> Bool {
  every store in stores.first_spout..stores.sea { ledger.held[store].is_sweet() }
}

spec fn spared_by_rain(plots: Plots, well: PlotId, rations: Rations) -> Int {
  opaque

  range_list(0, garden_count).sum(id => part_of(plots, well, id, rations[id].rainwater))
}

// Says that any well on this plot has been run just once, on the cells of its own column.
spec fn has_run(
  plot: Plot,
  was: Plot,
  id: PlotId,
  rest: Int,
  spared: Int,
  ledger: Ledger,
  earlier: Ledger,
) -> Bool {
  :well(before) = was else return plot == was
  column = plot_column(id)
  plot is :well(well)
    and well.has_run(
      before,
      rest > 0,
      spared,
      before.intake(earlier, column),
      before.intake(ledger, column),
    )
}

spec fn draws_from(plot: Plot, id: PlotId, cell: Int) -> Bool {
  plot is :well(well) and well.foot(plot_column(id)) - 1 <= cell <= well.foot(plot_column(id))
}

// Each pump eases off by as much as rainwater has already given its gardens.
pub fn run_wells(edit ledger: Ledger, edit plots: Plots, rests: Rests, edit rations: Rations) {
  proved require are_spouts_empty(ledger)
  proved require are_within_thirst(rations)
  claim are_within_thirst(rations) and are_in_step(rations, old rations, ledger, old ledger)
  claim ledger.is_same_outside(old ledger, [:rock, :spouts, :gardens, :sea])
  claim ledger.follows(old ledger) and ledger.rain == old ledger.rain
  claim are_spouts_empty(ledger)

  // Each well is run once, and no other cell is touched.
  claim every id, was in old plots {
    has_run(
      plots[id],
      was,
      id,
      rests[id],
      spared_by_rain(old plots, id, old rations),
      ledger,
      old ledger,
    )
  }

  claim every cell in 0..layout.cell_count {
    ledger.held[cell] == (old ledger).held[cell]
      or any id, was in old plots { draws_from(was, id, cell) }
  }

  spared = List.filled_by(plot_count, id => rain_for(plots, id, rations))
  for id in 0..plot_count {
    invariant are_spouts_sweet(ledger)
      and ledger.is_same_outside(old ledger, [:rock, :spouts, :sea])
    invariant every later in id..plot_count { plots[later] == (old plots)[later] }
    invariant every done in 0..id {
      has_run(plots[done], (old plots)[done], done, rests[done], spared[done], ledger, old ledger)
    }

    invariant every cell in 0..layout.cell_count {
      ledger.held[cell] == (old ledger).held[cell]
        or any done in 0..id { draws_from((old plots)[done], done, cell) }
    }

    draw(edit ledger, edit plots[id], id, rests[id], spared[id])
  }

  share_out(edit ledger, plots, edit rations)
  for id in 0..garden_count { rations[id].is_cut_off = is_cut_off(plots, id) }
}

// How a day's water would be shared after these rations' rainwater, if no well shut or opened.
pub fn forecast(plots: Plots, rations: Rations) -> Shares {
  var drawn: ByWell = [0; plot_count], needs: ByGarden = [0; garden_count]
  for id in 0..plot_count {
    :well(well) = plots[id] else continue
    drawn[id] = well.would_draw(rain_for(plots, id, rations))
  }

  for id in 0..garden_count { needs[id] = Crop.all[id].thirst - rations[id].rainwater }
  Shares(plots, drawn, needs)
}

pub fn rain_for(plots: Plots, well: PlotId, rations: Rations) -> Int {
  claim result == spared_by_rain(plots, well, rations)

  share_of(plots, well, id => rations[id].rainwater)
}

// If the plot has a well, this leaves a day's water from it in its spout.
fn draw(edit ledger: Ledger, edit plot: Plot, id: PlotId, rest: Rest, spared: Size) {
  claim has_run(plot, old plot, id, rest, spared, ledger, old ledger)
  claim every store in 0..stores.count {
    store == spout(id)
      or store == stores.sea
      or draws_from(old plot, id, store)
      or ledger.held[store] == (old ledger).held[store]
  }

  claim if plot is :well(_) { ledger.held[spout(id)].is_sweet() } else { ledger == old ledger }
  claim ledger.follows(old ledger) and ledger.rain == old ledger.rain

  if edit plot is :well(well) {
    if rest == 0 { well.open_if_clear(ledger, plot_column(id)) }
    well.pump(edit ledger, plot_column(id), spout(id), spared)
  }
}

// Gives the gardens their shares of what's in the spouts, and spills the rest.
fn share_out(edit ledger: Ledger, plots: Plots, edit rations: Rations) {
  proved require are_spouts_sweet(ledger) and are_within_thirst(rations)
  claim are_within_thirst(rations) and are_in_step(rations, old rations, ledger, old ledger)
  claim ledger.is_same_outside(old ledger, [:spouts, :gardens, :sea])
  claim are_spouts_empty(ledger)
  claim ledger.follows(old ledger) and ledger.rain == old ledger.rain

  var drawn: ByWell = [0; plot_count], needs: ByGarden = [0; garden_count]
  for id in 0..plot_count { drawn[id] = ledger.held[spout(id)].litres }
  for id in 0..garden_count { needs[id] = Crop.all[id].thirst - rations[id].litres() }
  given = Shares(plots, drawn, needs).given
  for id in 0..garden_count { rations[id].pumped.add(deliver(edit ledger, id, given[id])) }

  for id in 0..plot_count { ledger.empty_into_sea(spout(id)) }
}

// Pipes this much from each spout to a garden, and returns all that it got.
fn deliver(edit ledger: Ledger, garden: GardenId, litres: ByWell) -> Water {
  proved require are_spouts_sweet(ledger)
  claim result.litres <= litres.sum() and has_delivered(ledger, old ledger, garden, result)
  claim are_spouts_sweet(ledger) and ledger.is_same_outside(old ledger, [:spouts, :gardens])
  claim ledger.follows(old ledger) and ledger.rain == old ledger.rain

  var got = Water.fresh(0)
  for well in 0..plot_count {
    invariant got.litres <= litres[..well].sum() and has_delivered(ledger, old ledger, garden, got)

    got.add(ledger.irrigate(spout(well), garden, litres[well]))
  }

  got
}

spec fn has_delivered(ledger: Ledger, earlier: Ledger, garden: GardenId, got: Water) -> Bool {
  every id in 0..garden_count {
    ledger.litres_given(id, earlier) == (if id == garden { got.litres } else { 0 })
      and ledger.salt_given(id, earlier) == (if id == garden { got.salt } else { 0 })
  }
}

fn is_cut_off(plots: Plots, garden: GardenId) -> Bool {
  wells = wells_of(plots, garden)
  not wells.is_empty() and wells.all(id => plots[id] is :well(well) and well.is_shut)
}
