// What Undo has to remember of a building, a removal or a change of depth.
import ./challenge { Hole, Mode, worth_of }
import ./layout { PlotId }
import ./plots { Plot, Plots, Rests }
import ./weather { days_a_year }
import ./well { Well }

pub const undo_days = 30

// `was` and `hole` are what the plot had before. In free play there's no hole, and no price.
pub data Move { plot: PlotId, was: Plot, hole: Hole, price: Size, day: Int }

// Says that this move is what left its plot as it is today, and that its price is the right one,
// and is among this year's spending.
pub spec fn Move.fits(self, today: Int, built: Plots, rests: Rests, mode: Mode) -> Bool {
  now = built[@plot]
  0 <= @day <= today < @day + 30
    and (@price == 0 or @day / 360 == today / 360)
    and ((@was == :empty) != (now == :empty) or (@was is :well(_) and now is :well(_)))
    and (now != :empty or @was.is_shut_when_due(rests[@plot]))
    and if mode is :challenge(playing) {
      @price == worth_of(now, @was, @hole)
        and @price <= playing.barn.spent
        and (if @was is :well(well) { well.depth <= @hole } else { @hole == 0 })
        and playing.holes[@plot] == (if now is :well(well) { max(well.depth, @hole) } else { 0 })
    } else {
      @price == 0
    }
}

// A feast enters what was spent in the Record, which never changes, so there's no refund after it.
pub fn Move.has_lapsed(self, today: Int) -> Bool {
  today - @day >= undo_days or (@price > 0 and today / days_a_year != @day / days_a_year)
}

// What stands on the plot again if this removal is undone today.
pub fn Move.restored(self, today: Int) -> Plot {
  if @was is :well(well) and today != @day {
    // It was out of the ground on the latest day, so it drew nothing.
    :well(Well(well.depth, well.rate, is_shut: well.is_shut))
  } else {
    @was
  }
}
