// What's built on the plots, and which wells are piped to which gardens.
import ./garden { Crop }
import ./layout { GardenId, PlotId, garden_count, plot_count }
import ./well { Rate, Well }

pub type Plot = empty | well(Well) | cistern | pond

pub type Plots = [Plot; plot_count]

// Says that the same thing stands here, though a well's depth and pump may have been set.
pub spec fn Plot.is_adjusted_from(self, was: Plot) -> Bool {
  if self is :well(now) and was is :well(before) {
    now.is_adjusted_from(before)
  } else {
    self == was
  }
}

pub spec fn Plot.is_day_after(self, was: Plot) -> Bool {
  if self is :well(now) and was is :well(before) { now.is_day_after(before) } else { self == was }
}

// The two plots beside a garden are equally near to it.
fn distance(plot: PlotId, garden: GardenId) -> Int { (2 * plot - (4 * garden + 1)).abs() }

// A garden is piped to the nearest well, even if it's shut, or to both if two are equally near.
pub fn wells_of(plots: Plots, garden: GardenId) -> List<PlotId> {
  var wells = List<PlotId>()
  for id, plot in plots {
    if plot is :well(_) { wells.push(id) }
  }

  nearest = wells.map(id => distance(id, garden)).min()
  wells.filter(id => distance(id, garden) == nearest)
}

pub fn gardens_of(plots: Plots, well: PlotId) -> List<GardenId> {
  var gardens = List<GardenId>()
  for id in 0..garden_count {
    if wells_of(plots, id).has(well) { gardens.push(id) }
  }

  gardens
}

// A well's part of some amount that each garden has. Two wells that share a garden get half each.
pub fn share_of(plots: Plots, well: PlotId, amount: fn(GardenId) -> Int) -> Int {
  gardens_of(plots, well).sum(id => amount(id) / wells_of(plots, id).size)
}

// The litres that a well's gardens want from it on a day with no rainwater.
pub fn demand_on(plots: Plots, well: PlotId) -> Rate {
  share_of(plots, well, id => Crop.all[id].thirst)
}

// Changing a plot can move gardens from one well to another. A pump that was set to just what its
// gardens wanted follows them, and so does a new one. Any other stays as the player set it.
pub fn rebuild(edit plots: Plots, changed: PlotId, plot: Plot) {
  claim every id in 0..plot_count {
    plots[id].is_adjusted_from(if id == changed { plot } else { (old plots)[id] })
  }

  demands = List.filled_by(plot_count, id => demand_on(plots, id))
  plots[changed] = plot
  for id in 0..plot_count {
    demand = demand_on(plots, id)
    if edit plots[id] is :well(well) and well.rate == demands[id] { well.rate = demand }
  }
}
