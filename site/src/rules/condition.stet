// The one thing about a well that most needs the player's attention.
import ./layout { PlotId }
import ./plots { Plots, demand_on }
import ./well { Well }

// Amounts are in litres a day. `short` is what its gardens would lack with no rainwater.
pub type Condition =
  | resting(days: Int)
  | shut(is_sweeter_above: Bool)
  | brackish(is_sweeter_above: Bool)
  | spilling(litres: Int)
  | too_shallow(litres: Int)
  | short(litres: Int)
  | helped
  | eased(litres: Int)
  | enough

// `well` is the one on this plot.
pub fn condition_of(well: Well, id: PlotId, plots: Plots) -> Condition {
  (gives, demand) = (min(well.rate, well.capacity()), demand_on(plots, id))
  if well.days_to_rest > 0 { return :resting(well.days_to_rest) }
  if well.is_shut { return :shut(true) }
  if well.drawn.salinity() > 0.5 { return :brackish(true) }
  if gives > demand { return :spilling(gives - demand) }
  if well.capacity() < demand { return :too_shallow(well.capacity()) }
  if gives < demand { return :short(demand - gives) }
  if well.drawn.litres < gives { :eased(well.drawn.litres) } else { :enough }
}
