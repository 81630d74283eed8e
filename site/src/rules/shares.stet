// Works out which garden gets each well's water. Nothing here moves any.
import ./layout { PlotId, garden_count, plot_count }
import ./plots { Plots, is_piped, wells_of }

// Litres, for each plot's well and for each garden.
pub type ByWell = [Size; plot_count]
pub type ByGarden = [Size; garden_count]

// What each garden is given by each well, what the wells have left, and what the gardens lack.
pub type Shares {
  pub readonly given: [ByWell; garden_count],
  pub readonly spare: ByWell,
  pub readonly lacking: ByGarden,
}

// Every well first gives each of its gardens its own part. Only when they all have does any make up
// for another that shares a garden.
pub fn Shares.new(plots: Plots, drawn: ByWell, needs: ByGarden) -> Shares {
  claim result.adds_up_to(needs) and result.follows_pipes(plots)
  claim every well in 0..plot_count { result.wastes_nothing(plots, well) }

  var shares = Shares { given: [[0; plot_count]; garden_count], spare: drawn, lacking: needs }
  parts = parts_of(plots, needs)
  for well in 0..plot_count { shares.deal(well, shares.wanted_from(plots, well, parts)) }

  for well in 0..plot_count {
    invariant every done in 0..well { shares.wastes_nothing(plots, done) }

    shares.deal(well, shares.wanted_from(plots, well, shares.lacking))
  }

  shares
}

pub spec fn Shares.adds_up_to(self, needs: ByGarden) -> Bool {
  every id in 0..garden_count { @given[id].sum() + @lacking[id] == needs[id] }
}

spec fn Shares.follows_pipes(self, plots: Plots) -> Bool {
  every id in 0..garden_count {
    every well in 0..plot_count { @given[id][well] == 0 or is_piped(plots, well, id) }
  }
}

// Says that a well has water to spare only if none of its gardens lacks any.
spec fn Shares.wastes_nothing(self, plots: Plots, well: PlotId) -> Bool {
  every id in 0..garden_count {
    if is_piped(plots, well, id) { @spare[well] == 0 or @lacking[id] == 0 }
  }
}

// The part of each garden's need that falls to each of its wells.
fn parts_of(plots: Plots, take needs: ByGarden) -> ByGarden {
  for id in 0..garden_count {
    needs[id] = needs[id].ceil_div(max(wells_of(plots, id).size, 1))
  }

  needs
}

// What each of a well's gardens lacks, up to its limit. The other gardens want nothing from it.
fn Shares.wanted_from(self, plots: Plots, well: PlotId, limits: ByGarden) -> ByGarden {
  claim every id in 0..garden_count {
    result[id] == (if is_piped(plots, well, id) { min(@lacking[id], limits[id]) } else { 0 })
  }

  var wanted: ByGarden = [0; garden_count]
  for id in 0..garden_count {
    if wells_of(plots, id).has(well) { wanted[id] = min(@lacking[id], limits[id]) }
  }

  wanted
}

// Gives each garden what it wants from a well, or else the same fraction of that.
fn Shares.deal(edit self, well: PlotId, wanted: ByGarden) {
  proved require every id in 0..garden_count { wanted[id] <= @lacking[id] }
  claim every other in 0..plot_count { other == well or @spare[other] == (old @spare)[other] }
  claim every id in 0..garden_count {
    litres = (old @lacking)[id] - @lacking[id]
    0 <= litres <= wanted[id]
      and (litres == wanted[id] or @spare[well] == 0)
      and @given[id].sum() == (old @given)[id].sum() + litres
      and every from in 0..plot_count {
        @given[id][from] == (old @given)[id][from] + (if from == well { litres } else { 0 })
      }
  }

  var unmet = wanted.sum()
  for id in 0..garden_count {
    invariant unmet == wanted[id..].sum()

    // Either the well will run out by the last garden, or every garden so far has had its fill.
    invariant @spare[well] <= unmet
      or every done in 0..id { @lacking[done] == (old @lacking)[done] - wanted[done] }

    litres = portion(@spare[well], wanted[id], unmet)
    @given[id][well] += litres
    @spare[well] -= litres
    @lacking[id] -= litres
    unmet -= wanted[id]
  }
}

// What one garden gets of a supply, when it and those after it want `unmet` litres in all.
fn portion(supply: Size, wanted: Size, unmet: Int) -> Size {
  proved require wanted <= unmet
  claim result <= min(supply, wanted)
  claim if supply >= unmet { result == wanted } else { supply - result <= unmet - wanted }

  if supply >= unmet { wanted } else { supply * wanted / unmet }
}
