// Carries each day's water from the wells to the gardens.
import ./garden { Crop, Ration }
import ./layout { GardenId, PlotId, garden_count, plot_column, plot_count }
import ./ledger { Ledger }
import ./plots { Plot, Plots, gardens_of, part_of, share_of, wells_of }
import ./stores { spout }

pub type Rations = [Ration; garden_count]

pub spec fn are_within_thirst(rations: Rations) -> Bool {
  every id, ration in rations { ration.is_within_thirst(Crop.all[id]) }
}

// Says that each ration's pumped water has grown by just what its garden's line in the ledger has.
pub spec fn are_in_step(rations: Rations, were: Rations, ledger: Ledger, earlier: Ledger) -> Bool {
  every id in 0..garden_count {
    rations[id].rainwater == were[id].rainwater
      and rations[id].pumped.litres - were[id].pumped.litres == ledger.litres_given(id, earlier)
      and rations[id].pumped.salt - were[id].pumped.salt == ledger.salt_given(id, earlier)
  }
}

spec fn spared_by_rain(plots: Plots, well: PlotId, rations: Rations) -> Int {
  opaque

  range_list(0, garden_count).sum(id => part_of(plots, well, id, rations[id].rainwater))
}

// Says that any well on this plot has been run just once, on the cells of its own column.
spec fn has_run(
  plot: Plot,
  was: Plot,
  id: PlotId,
  spared: Int,
  ledger: Ledger,
  earlier: Ledger,
) -> Bool {
  :well(before) = was else return plot == was
  column = plot_column(id)
  plot is :well(well)
    and well.has_run(before, spared, before.intake(earlier, column), before.intake(ledger, column))
}

spec fn draws_from(plot: Plot, id: PlotId, cell: Int) -> Bool {
  plot is :well(well) and well.foot(plot_column(id)) - 1 <= cell <= well.foot(plot_column(id))
}

// Each pump eases off by as much as rainwater has already given its gardens.
pub fn run_wells(edit ledger: Ledger, edit plots: Plots, edit rations: Rations) {
  proved require ledger.held[spout].litres == 0
  proved require are_within_thirst(rations)
  claim are_within_thirst(rations) and are_in_step(rations, old rations, ledger, old ledger)
  claim ledger.is_same_outside(old ledger, [:rock, :spout, :gardens, :sea])
  claim ledger.follows(old ledger) and ledger.rain == old ledger.rain
  claim ledger.held[spout].litres == 0

  // Each well is run once, and no other cell is touched.
  claim every id, was in old plots {
    has_run(plots[id], was, id, spared_by_rain(old plots, id, old rations), ledger, old ledger)
  }

  claim every cell in 0..layout.cell_count {
    ledger.held[cell] == (old ledger).held[cell]
      or any id, was in old plots { draws_from(was, id, cell) }
  }

  spared = List.filled_by(plot_count, id => rain_for(plots, id, rations))
  for id in 0..plot_count {
    invariant are_within_thirst(rations) and are_in_step(rations, old rations, ledger, old ledger)
    invariant every later in id..plot_count { plots[later] == (old plots)[later] }
    invariant every done in 0..id {
      has_run(plots[done], (old plots)[done], done, spared[done], ledger, old ledger)
    }

    invariant every cell in 0..layout.cell_count {
      ledger.held[cell] == (old ledger).held[cell]
        or any done in 0..id { draws_from((old plots)[done], done, cell) }
    }

    draw(edit ledger, edit plots[id], id, spared[id])
    if plots[id] is :well(_) { share_out(edit ledger, plots, id, edit rations) }
  }

  for id in 0..garden_count { rations[id].is_cut_off = is_cut_off(plots, id) }
}

fn rain_for(plots: Plots, well: PlotId, rations: Rations) -> Int {
  claim result == spared_by_rain(plots, well, rations)

  share_of(plots, well, id => rations[id].rainwater)
}

// If the plot has a well, this leaves a day's water from it in the spout.
fn draw(edit ledger: Ledger, edit plot: Plot, id: PlotId, spared: Size) {
  claim has_run(plot, old plot, id, spared, ledger, old ledger)
  claim every store in 0..stores.count {
    store == spout
      or store == stores.sea
      or draws_from(old plot, id, store)
      or ledger.held[store] == (old ledger).held[store]
  }

  claim if plot is :well(_) { ledger.held[spout].is_sweet() } else { ledger == old ledger }
  claim ledger.follows(old ledger) and ledger.rain == old ledger.rain

  if edit plot is :well(well) {
    well.rest(ledger, plot_column(id))
    well.pump(edit ledger, plot_column(id), spared)
  }
}

// Empties the spout. A well first gives each of its gardens its own part, or else one that has two
// wells would take its neighbours' water. Then it makes up for the other well, and spills the rest.
fn share_out(edit ledger: Ledger, plots: Plots, well: PlotId, edit rations: Rations) {
  proved require ledger.held[spout].is_sweet()
  proved require are_within_thirst(rations)
  claim are_within_thirst(rations) and are_in_step(rations, old rations, ledger, old ledger)
  claim ledger.is_same_outside(old ledger, [:spout, :gardens, :sea])
  claim ledger.held[spout].litres == 0
  claim ledger.follows(old ledger) and ledger.rain == old ledger.rain

  gardens = gardens_of(plots, well)
  deal(edit ledger, gardens, edit rations, id => wells_of(plots, id).size)
  deal(edit ledger, gardens, edit rations, _ => 1)
  ledger.empty_into_sea(spout)
}

// Gives each garden one of the parts into which its need is split, or the same fraction of each.
fn deal(
  edit ledger: Ledger,
  gardens: [GardenId],
  edit rations: Rations,
  parts: fn(GardenId) -> Size,
) {
  proved require ledger.held[spout].is_sweet()
  proved require are_within_thirst(rations)
  claim are_within_thirst(rations) and are_in_step(rations, old rations, ledger, old ledger)
  claim ledger.is_same_outside(old ledger, [:spout, :gardens])
  claim ledger.held[spout].is_sweet()
  claim ledger.follows(old ledger) and ledger.rain == old ledger.rain

  var unmet = gardens.sum(id => one_part(rations, id, parts(id)))
  for id in gardens {
    invariant are_within_thirst(rations) and are_in_step(rations, old rations, ledger, old ledger)
    invariant ledger.is_same_outside(old ledger, [:spout, :gardens])
    invariant ledger.follows(old ledger) and ledger.rain == old ledger.rain

    wanted = one_part(rations, id, parts(id))
    share = min(wanted, ledger.held[spout].litres * wanted / max(unmet, 1))
    rations[id].pumped.add(ledger.irrigate(spout, id, share))
    unmet -= wanted
  }
}

// A part of what rainwater left a garden wanting, but no more than it still lacks.
fn one_part(rations: Rations, id: GardenId, parts: Size) -> Size {
  proved require are_within_thirst(rations)

  min((Crop.all[id].thirst - rations[id].rainwater).ceil_div(parts), lack(rations, id))
}

fn lack(rations: Rations, id: GardenId) -> Size {
  proved require are_within_thirst(rations)

  Crop.all[id].thirst - rations[id].litres()
}

fn is_cut_off(plots: Plots, garden: GardenId) -> Bool {
  wells = wells_of(plots, garden)
  not wells.is_empty() and wells.all(id => plots[id] is :well(well) and well.is_shut)
}
