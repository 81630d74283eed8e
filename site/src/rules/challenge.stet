// What things cost in a challenge, and what it keeps beside its island.
import ./barn { Barn }
import ./layout { PlotId, plot_count }
import ./plots { Plot, Plots }
import ./well { Depth, max_depth }

// The deepest that a plot's well has been, or 0 if it has none.
type Hole = Int where 0 <= it <= max_depth

pub type Challenge { pub barn: Barn, pub readonly holes: [Hole; plot_count] }

// An island that's carried on in free play keeps its challenge's barn, for the Record.
pub type Mode = free | challenge(Challenge) | carried_on(Barn)

// These are in baskets. A well costs a basket more for each metre.
pub const pond_price = 4
pub const cistern_price = 10
pub const well_price = 4

pub fn price_of(plot: Plot) -> Size {
  match plot {
    :empty => 0
    :pond => pond_price
    :cistern => cistern_price
    :well(well) => well_price + well.depth
  }
}

fn depth_of(plot: Plot) -> Hole {
  if plot is :well(well) { well.depth } else { 0 }
}

// What's built already is a gift.
pub fn Challenge.new(built: Plots) -> Challenge {
  var holes: [Hole; plot_count] = [0; plot_count]
  for id, plot in built { holes[id] = depth_of(plot) }
  Challenge { barn: Barn(), holes }
}

pub fn Challenge.price_of_depth(self, id: PlotId, depth: Depth) -> Size {
  max(depth - @holes[id], 0)
}

pub fn Challenge.pay_to_build(edit self, id: PlotId, plot: Plot) {
  @barn.pay(price_of(plot))
  @holes[id] = depth_of(plot)
}

pub fn Challenge.pay_for_depth(edit self, id: PlotId, depth: Depth) {
  @barn.pay(@price_of_depth(id, depth))
  @holes[id] = max(@holes[id], depth)
}

pub fn Challenge.lose_hole(edit self, id: PlotId) { @holes[id] = 0 }
