// Carries each day's water from the wells to the gardens.
import ./garden { Crop, Ration }
import ./layout { GardenId, garden_count, plot_column, plot_count }
import ./ledger { Ledger }
import ./plots { Plots, gardens_of, share_of, wells_of }
import ./stores { spout }

pub type Rations = [Ration; garden_count]

// Each pump eases off by as much as rainwater has already given its gardens.
pub fn run_wells(edit ledger: Ledger, edit plots: Plots, edit rations: Rations) {
  for id in 0..plot_count {
    gardens = gardens_of(plots, id)
    spared = share_of(plots, id, garden => rations[garden].rainwater)
    if edit plots[id] is :well(well) {
      well.rest(ledger, plot_column(id))
      well.pump(edit ledger, plot_column(id), spared)
      share_out(edit ledger, gardens, edit rations)
    }
  }

  for id in 0..garden_count { rations[id].is_cut_off = is_cut_off(plots, id) }
}

// Shares what's in the spout in proportion to what the gardens lack. Any more spills into the sea.
fn share_out(edit ledger: Ledger, gardens: [GardenId], edit rations: Rations) {
  proved require ledger.held[spout].is_sweet()

  var unmet = gardens.sum(id => lack(rations, id))
  for id in gardens {
    wanted = lack(rations, id)
    share = min(wanted, ledger.held[spout].litres * wanted / max(unmet, 1))
    rations[id].pumped.add(ledger.irrigate(spout, id, share))
    unmet -= wanted
  }

  ledger.empty_into_sea(spout)
}

fn lack(rations: Rations, id: GardenId) -> Size { Crop.all[id].thirst - rations[id].litres() }

fn is_cut_off(plots: Plots, garden: GardenId) -> Bool {
  wells = wells_of(plots, garden)
  not wells.is_empty() and wells.all(id => plots[id] is :well(well) and well.is_shut)
}
