// What Undo has to remember of a building, a removal or a change of depth.
import ./challenge { Hole }
import ./layout { PlotId }
import ./plots { Plot }
import ./weather { days_a_year }
import ./well { Well }

pub const undo_days = 30

// `was` and `hole` are what the plot had before. In free play there's no hole, and no price.
pub data Move { plot: PlotId, was: Plot, hole: Hole, price: Size, day: Int }

// A feast enters what was spent in the Record, which never changes, so there's no refund after it.
pub fn Move.has_lapsed(self, today: Int) -> Bool {
  today - @day >= undo_days or (@price > 0 and today / days_a_year != @day / days_a_year)
}

// What stands on the plot again if this removal is undone today.
pub fn Move.restored(self, today: Int) -> Plot {
  if @was is :well(well) and today != @day {
    // It was out of the ground on the latest day, so it drew nothing.
    :well(Well(well.depth, well.rate, is_shut: well.is_shut))
  } else {
    @was
  }
}
