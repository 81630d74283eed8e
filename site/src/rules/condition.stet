// The one thing about a well that most needs the player's attention.
import ./garden { Ration }
import ./layout { PlotId, garden_count, plot_column }
import ./ledger { Ledger }
import ./pipes { Rations }
import ./plots { Plots, Rest, demand_on, gardens_of }
import ./well { Well, min_depth }

// Amounts are in litres a day. `short` is what its gardens would lack with no rainwater.
pub type Condition =
  | resting(days: Int)
  | shut(is_sweeter_above: Bool)
  | brackish(is_sweeter_above: Bool)
  | spilling(litres: Int)
  | too_shallow(litres: Int)
  | short(litres: Int)
  | helped
  | eased(litres: Int)
  | enough

// Two wells may both draw a garden's odd litre, and a well shares at most two gardens.
const odd_litres = 2

// `well` and `rest` are this plot's, and `rations` is what each garden had on the latest day. It
// all goes by how the wells are set now, so it follows a slider even while time is stopped.
pub fn condition_of(
  well: Well,
  id: PlotId,
  rest: Rest,
  plots: Plots,
  ledger: Ledger,
  rations: Rations,
) -> Condition {
  // It warns just when an open well would draw some water, and that at its foot is over 0.5 g/L.
  spec foot = well.intake(ledger, plot_column(id))
  claim (result is :brackish(_))
    == (rest == 0
      and not well.is_shut
      and well.rate > pipes.rain_for(plots, id, rations)
      and 2 * (foot.0.salt + foot.1.salt) > foot.0.litres + foot.1.litres)

  // Nobody is told to ease a pump that's off.
  claim if well.rate == 0 { result is not :brackish(_) }

  if rest > 0 { return :resting(rest) }
  if well.is_shut { return :shut(is_sweeter_above(well, id, ledger)) }

  drawn = well.would_draw(pipes.rain_for(plots, id, rations))
  if drawn > 0 and well.water_at_foot(ledger, plot_column(id)).is_brackish() {
    return :brackish(is_sweeter_above(well, id, ledger))
  }

  spilled = pipes.forecast(plots, rations).spare[id]
  if spilled > odd_litres { return :spilling(spilled) }

  demand = demand_on(plots, id)
  if well.capacity() < demand { return :too_shallow(well.capacity()) }

  dry_day = pipes.forecast(plots, [Ration(); garden_count])
  lacking = gardens_of(plots, id).sum(garden => dry_day.lacking[garden])
  if lacking > 0 { return :short(lacking) }
  if well.rate < demand { return :helped }
  if drawn < well.would_draw(0) { :eased(drawn) } else { :enough }
}

// Raising a well doesn't always help. It may be at the top already, or under a storm's salt.
fn is_sweeter_above(well: Well, id: PlotId, ledger: Ledger) -> Bool {
  here = well.water_at_foot(ledger, plot_column(id)).salinity()
  for depth in min_depth..well.depth {
    if Well(depth, 0).water_at_foot(ledger, plot_column(id)).salinity() < here { return true }
  }

  false
}
