// Carries each day's water from the wells to the gardens.
import ./garden { Crop, Ration }
import ./layout { GardenId, PlotId, garden_count, plot_column, plot_count }
import ./ledger { Ledger }
import ./plots { Plots, gardens_of, share_of, wells_of }
import ./stores { spout }

pub type Rations = [Ration; garden_count]

pub spec fn are_within_thirst(rations: Rations) -> Bool {
  every id, ration in rations { ration.is_within_thirst(Crop.all[id]) }
}

// Says that each ration's pumped water has grown by just what its garden's line in the ledger has.
pub spec fn are_in_step(rations: Rations, were: Rations, ledger: Ledger, earlier: Ledger) -> Bool {
  every id in 0..garden_count {
    rations[id].rainwater == were[id].rainwater
      and rations[id].pumped.litres - were[id].pumped.litres == ledger.litres_given(id, earlier)
      and rations[id].pumped.salt - were[id].pumped.salt == ledger.salt_given(id, earlier)
  }
}

// Each pump eases off by as much as rainwater has already given its gardens.
pub fn run_wells(edit ledger: Ledger, edit plots: Plots, edit rations: Rations) {
  proved require are_within_thirst(rations)
  claim are_within_thirst(rations) and are_in_step(rations, old rations, ledger, old ledger)
  claim ledger.is_same_outside(old ledger, [:rock, :spout, :gardens, :sea])
  claim every id in 0..plot_count { plots[id].is_day_after((old plots)[id]) }
  claim ledger.follows(old ledger)

  for id in 0..plot_count {
    invariant are_within_thirst(rations) and are_in_step(rations, old rations, ledger, old ledger)
    invariant ledger.is_same_outside(old ledger, [:rock, :spout, :gardens, :sea])
    invariant every done in 0..id { plots[done].is_day_after((old plots)[done]) }
    invariant every later in id..plot_count { plots[later] == (old plots)[later] }
    invariant ledger.follows(old ledger)

    spared = share_of(plots, id, garden => rations[garden].rainwater)
    if edit plots[id] is :well(well) {
      well.rest(ledger, plot_column(id))
      well.pump(edit ledger, plot_column(id), spared)
      share_out(edit ledger, plots, id, edit rations)
    }
  }

  for id in 0..garden_count { rations[id].is_cut_off = is_cut_off(plots, id) }
}

// Empties the spout. A well first gives each of its gardens its own part, or else one that has two
// wells would take its neighbours' water. Then it makes up for the other well, and spills the rest.
fn share_out(edit ledger: Ledger, plots: Plots, well: PlotId, edit rations: Rations) {
  proved require ledger.held[spout].is_sweet()
  proved require are_within_thirst(rations)
  claim are_within_thirst(rations) and are_in_step(rations, old rations, ledger, old ledger)
  claim ledger.is_same_outside(old ledger, [:spout, :gardens, :sea])
  claim ledger.follows(old ledger)

  gardens = gardens_of(plots, well)
  deal(edit ledger, gardens, edit rations, id => wells_of(plots, id).size)
  deal(edit ledger, gardens, edit rations, _ => 1)
  ledger.empty_into_sea(spout)
}

// Gives each garden one of the parts into which its need is split, or the same fraction of each.
fn deal(
  edit ledger: Ledger,
  gardens: [GardenId],
  edit rations: Rations,
  parts: fn(GardenId) -> Size,
) {
  proved require ledger.held[spout].is_sweet()
  proved require are_within_thirst(rations)
  claim are_within_thirst(rations) and are_in_step(rations, old rations, ledger, old ledger)
  claim ledger.is_same_outside(old ledger, [:spout, :gardens])
  claim ledger.held[spout].is_sweet()
  claim ledger.follows(old ledger)

  var unmet = gardens.sum(id => one_part(rations, id, parts(id)))
  for id in gardens {
    invariant are_within_thirst(rations) and are_in_step(rations, old rations, ledger, old ledger)
    invariant ledger.is_same_outside(old ledger, [:spout, :gardens])
    invariant ledger.follows(old ledger)

    wanted = one_part(rations, id, parts(id))
    share = min(wanted, ledger.held[spout].litres * wanted / max(unmet, 1))
    rations[id].pumped.add(ledger.irrigate(spout, id, share))
    unmet -= wanted
  }
}

// A part of what rainwater left a garden wanting, but no more than it still lacks.
fn one_part(rations: Rations, id: GardenId, parts: Size) -> Size {
  proved require are_within_thirst(rations)

  min((Crop.all[id].thirst - rations[id].rainwater).ceil_div(parts), lack(rations, id))
}

fn lack(rations: Rations, id: GardenId) -> Size {
  proved require are_within_thirst(rations)

  Crop.all[id].thirst - rations[id].litres()
}

fn is_cut_off(plots: Plots, garden: GardenId) -> Bool {
  wells = wells_of(plots, garden)
  not wells.is_empty() and wells.all(id => plots[id] is :well(well) and well.is_shut)
}
