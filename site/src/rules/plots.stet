// What's built on the plots, and which wells are piped to which gardens.
import json { Json }
import ./garden { Crop }
import ./layout { GardenId, PlotId, garden_count, plot_count }
import ./well { Rate, Well }

pub type Plot = empty | well(Well) | cistern | pond
pub Plot is Json

pub type Plots = [Plot; plot_count]

// The tip of a cone sinks within days, but comes back as fast. So when salt shuts a well, its plot
// rests for a season.
pub const rest_days = 75

// The days of rest that a plot has left.
pub type Rest = Int where 0 <= it <= rest_days

pub type Rests = [Rest; plot_count]

// Says that a well is shut if its plot is resting, or if it has just drawn water over the limit.
pub spec fn are_shut_when_due(plots: Plots, rests: Rests) -> Bool {
  every id, plot in plots { plot.is_shut_when_due(rests[id]) }
}

pub spec fn Plot.is_shut_when_due(self, rest: Int) -> Bool {
  if self is :well(well) and (rest > 0 or well.drawn.salt > 2 * well.drawn.litres) { well.is_shut }
}

// Says that the same thing stands here, though a well's depth and pump may have been set.
pub spec fn Plot.is_adjusted_from(self, was: Plot) -> Bool {
  if self is :well(now) and was is :well(before) {
    now.is_adjusted_from(before)
  } else {
    self == was
  }
}

// Says that the same kind of thing stands here, and at the same depth if it's a well.
pub spec fn Plot.is_built_like(self, other: Plot) -> Bool {
  if self is :well(one) and other is :well(two) { one.depth == two.depth } else { self == other }
}

pub spec fn Plot.is_day_after(self, was: Plot) -> Bool {
  if self is :well(now) and was is :well(before) { now.is_day_after(before) } else { self == was }
}

// The two plots beside a garden are equally near to it.
fn distance(plot: PlotId, garden: GardenId) -> Int { (2 * plot - (4 * garden + 1)).abs() }

spec fn plots_between(plot: Int, garden: Int) -> Int {
  if plot <= 2 * garden { 2 * garden - plot } else { plot - (2 * garden + 1) }
}

// Says that there's a well on this plot, and none that's nearer to the garden.
pub spec fn is_piped(plots: Plots, well: Int, garden: Int) -> Bool {
  opaque

  0 <= well < plot_count and plots[well] is :well(_) and every other, plot in plots {
    if plot is :well(_) { plots_between(well, garden) <= plots_between(other, garden) }
  }
}

pub spec fn wells_piped_to(plots: Plots, garden: Int) -> [Int] {
  claim every id in 0..plot_count { result.has(id) == is_piped(plots, id, garden) }

  range_list(0, plot_count).filter(id => is_piped(plots, id, garden))
}

// A garden's amount is split equally among the wells that it's piped to.
pub spec fn part_of(plots: Plots, well: Int, garden: Int, amount: Int) -> Int {
  wells = wells_piped_to(plots, garden)
  if wells.has(well) { amount / wells.size } else { 0 }
}

// A garden is piped to the nearest well, even if it's shut, or to both if two are equally near.
pub fn wells_of(plots: Plots, garden: GardenId) -> List<PlotId> {
  claim result == wells_piped_to(plots, garden)

  var wells = List<PlotId>()
  for id, plot in plots {
    invariant wells == range_list(0, id).filter(other => plots[other] is :well(_))

    if plot is :well(_) { wells.push(id) }
  }

  nearest = wells.map(id => distance(id, garden)).min()
  prove every id in 0..plot_count { wells.has(id) == (plots[id] is :well(_)) }
  prove every id in wells { nearest is some(least) and least <= distance(id, garden) }
  prove every id in wells {
    (distance(id, garden) == nearest) == is_piped(plots, id, garden)
  }

  proof picks_the_piped(plots, garden, wells, nearest, plot_count)
  wells.filter(id => distance(id, garden) == nearest)
}

// By induction on the plots before `end`, whose wells are `wells`.
proof fn picks_the_piped(plots: Plots, garden: GardenId, wells: [PlotId], nearest: Int?, end: Int) {
  require 0 <= end <= plot_count and wells == range_list(0, end).filter(id => plots[id] is :well(_))
  require every id in wells {
    (distance(id, garden) == nearest) == is_piped(plots, id, garden)
  }

  decreases end
  claim wells.filter(id => distance(id, garden) == nearest)
    == range_list(0, end).filter(id => is_piped(plots, id, garden))

  if end == 0 { return }
  earlier = if plots[end - 1] is :well(_) { wells[..wells.size - 1] } else { wells }
  picks_the_piped(plots, garden, earlier, nearest, end - 1)
}

pub fn gardens_of(plots: Plots, well: PlotId) -> List<GardenId> {
  claim result == range_list(0, garden_count).filter(id => is_piped(plots, well, id))

  var gardens = List<GardenId>()
  for id in 0..garden_count {
    if wells_of(plots, id).has(well) { gardens.push(id) }
  }

  gardens
}

// A well's part of some amount that each garden has. Two wells that share a garden get half each.
pub fn share_of(plots: Plots, well: PlotId, amount: fn(GardenId) -> Int) -> Int {
  claim result == range_list(0, garden_count).sum(id => part_of(plots, well, id, amount(id)))

  proof filter_sum(
    range_list(0, garden_count),
    id => is_piped(plots, well, id),
    id => part_of(plots, well, id, amount(id)),
  )
  gardens_of(plots, well).sum(id => amount(id) / wells_of(plots, id).size)
}

// The litres that a well's gardens want from it on a day with no rainwater.
pub fn demand_on(plots: Plots, well: PlotId) -> Rate {
  claim result
    == range_list(0, garden_count).sum(id => part_of(plots, well, id, Crop.all[id].thirst))

  share_of(plots, well, id => Crop.all[id].thirst)
}

// Changing a plot can move gardens from one well to another. A pump that was set to just what its
// gardens wanted follows them, and so does a new one. Any other stays as the player set it.
pub fn rebuild(edit plots: Plots, changed: PlotId, plot: Plot) {
  claim every id in 0..plot_count {
    meant = if id == changed { plot } else { (old plots)[id] }
    plots[id].is_adjusted_from(meant) and plots[id].is_built_like(meant)
  }

  demands = List.filled_by(plot_count, id => demand_on(plots, id))
  plots[changed] = plot
  for id in 0..plot_count {
    demand = demand_on(plots, id)
    if edit plots[id] is :well(well) and well.rate == demands[id] { well.rate = demand }
  }
}
