// What things cost in a challenge, and what it keeps beside its island.
import json { Json }
import ./barn { Barn }
import ./layout { PlotId, plot_count }
import ./plots { Plot, Plots }
import ./well { Depth, max_depth }

// The deepest that a plot's well has been, or 0 if it has none.
pub type Hole = Int where 0 <= it <= max_depth

pub type Challenge { pub barn: Barn, pub readonly holes: [Hole; plot_count] }
pub Challenge is Json

// An island that's carried on in free play keeps its challenge's barn, for the Record.
pub type Mode = free | challenge(Challenge) | carried_on(Barn)
pub Mode is Json

// Says that this goes with an island that has this date, these baskets and these plots. The barn
// has had just what the gardens gave, and a challenge that has ended got no further.
pub spec fn Mode.fits(self, day: Int, harvests: [Int], baskets: Int, built: Plots) -> Bool {
  match self {
    :free => true
    :carried_on(ended) => has_picked(ended, harvests) and has_stopped(ended)
    :challenge(playing) => has_picked(playing.barn, harvests)
      and playing.barn.record.size == harvests.size
      and playing.barn.picked == baskets
      and are_in_holes(built, playing.holes)
      and (playing.barn.outcome() is none or (has_stopped(playing.barn) and day % 360 == 0))
  }
}

spec fn has_picked(counted: Barn, harvests: [Int]) -> Bool {
  counted.record.size <= harvests.size
    and every year, entry in counted.record { entry.picked == harvests[year] }
}

spec fn has_stopped(ended: Barn) -> Bool {
  ended.outcome() is not none and (ended.picked, ended.spent, ended.shut_offs) == (0, 0, 0)
}

spec fn are_in_holes(built: Plots, holes: [Hole; plot_count]) -> Bool {
  every id, plot in built {
    if plot is :well(well) { well.depth <= holes[id] } else { holes[id] == 0 }
  }
}

// Says that the barn has paid for just what's new on these plots, and that each hole is the deepest
// that its well has been.
pub spec fn Challenge.has_paid_for(self, built: Plots, was: Challenge, before: Plots) -> Bool {
  worth = range_list(0, plot_count).sum(id => worth_of(built[id], before[id], was.holes[id]))
  @barn.baskets == was.barn.baskets - worth
    and @barn.spent == was.barn.spent + worth
    and @barn.record == was.barn.record
    and @barn.shut_offs == was.barn.shut_offs
    and every id, plot in built {
      @holes[id] == (if plot is :well(well) { max(well.depth, was.holes[id]) } else { 0 })
    }
}

// The price of the change from one thing on a plot to another.
pub spec fn worth_of(now: Plot, was: Plot, deepest: Int) -> Int {
  match now {
    :well(well) => if was is :well(_) { max(well.depth - deepest, 0) } else { 4 + well.depth }
    :cistern if was != :cistern => 10
    :pond if was != :pond => 4
    else => 0
  }
}

// These are in baskets. A well costs a basket more for each metre.
pub const pond_price = 4
pub const cistern_price = 10
pub const well_price = 4

pub fn price_of(plot: Plot) -> Size {
  match plot {
    :empty => 0
    :pond => pond_price
    :cistern => cistern_price
    :well(well) => well_price + well.depth
  }
}

fn depth_of(plot: Plot) -> Hole {
  if plot is :well(well) { well.depth } else { 0 }
}

// What's built already is a gift.
pub fn Challenge.new(built: Plots) -> Challenge {
  var holes: [Hole; plot_count] = [0; plot_count]
  for id, plot in built { holes[id] = depth_of(plot) }
  Challenge { barn: Barn(), holes }
}

pub fn Challenge.price_of_depth(self, id: PlotId, depth: Depth) -> Size {
  max(depth - @holes[id], 0)
}

// Returns the baskets that it paid.
pub fn Challenge.pay_to_build(edit self, id: PlotId, plot: Plot) -> Size {
  price = price_of(plot)
  @barn.pay(price)
  @holes[id] = depth_of(plot)
  price
}

// Returns the baskets that it paid.
pub fn Challenge.pay_for_depth(edit self, id: PlotId, depth: Depth) -> Size {
  price = @price_of_depth(id, depth)
  @barn.pay(price)
  @holes[id] = max(@holes[id], depth)
  price
}

pub fn Challenge.lose_hole(edit self, id: PlotId) { @holes[id] = 0 }

pub fn Challenge.take_back(edit self, id: PlotId, hole: Hole, price: Size) {
  proved require price <= @barn.spent

  @barn.refund(price)
  @holes[id] = hole
}
