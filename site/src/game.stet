// The state of the game, and all the ways in which the page changes it.
import ./rules/island { Island }
import ./rules/layout { PlotId }
import ./rules/plots { Plot }
import ./rules/well { Depth, Rate }

pub table Speed | label: Str | days_a_second: F64 {
  paused        | "Pause"    | 0.0
  steady        | "Play"     | 6.0
  fast          | "Hurry"    | 24.0
}

pub var island = opening_island()
pub var speed = Speed.steady

// How much of the next day has gone by.
var part_day = 0.0

// One well is deep and overworked, and the other is shallow and gentle, so that someone who only
// watches sees the difference within the first year.
fn opening_island() -> Island {
  var opening = Island()
  opening.sink_well(4, 11)
  opening.sink_well(8, 3)
  opening.set_rate(4, 8000)
  opening.build(7, :cistern)
  opening.build(2, :pond)
  opening
}

// The prover wants an example of an island before it takes a claim about a var that holds one.
pub spec fn example_island() -> Island { opening_island() }

// Says that the date and the water that has come in are as they were, and the ledger carries on.
spec fn is_same_day(now: Island, was: Island) -> Bool {
  (now.day, now.ledger.rain, now.ledger.seawater) == (was.day, was.ledger.rain, was.ledger.seawater)
    and now.ledger.follows(was.ledger)
}

pub fn today() -> F32 { F32(F64(@island.day) + @part_day) }

pub fn advance(seconds: F64) {
  claim @island.day >= old @island.day and @island.ledger.follows(old @island.ledger)

  @part_day += seconds * @speed.days_a_second
  days = @part_day.to_int_clamped()
  @part_day -= F64(days)
  pass_days(edit @island, days)
}

fn pass_days(edit running: Island, days: Int) {
  claim running.day >= old running.day and running.ledger.follows(old running.ledger)

  for _ in 0..days { running.pass_day() }
}

pub fn set_speed(chosen: Speed) {
  claim is_same_day(@island, old @island)

  @speed = chosen
}

pub fn build(id: PlotId, plot: Plot) {
  claim is_same_day(@island, old @island)

  @island.build(id, plot)
}

pub fn set_depth(id: PlotId, depth: Depth) {
  claim is_same_day(@island, old @island)

  @island.set_depth(id, depth)
}

pub fn set_rate(id: PlotId, rate: Rate) {
  claim is_same_day(@island, old @island)

  @island.set_rate(id, rate)
}

pub fn clear(id: PlotId) {
  claim is_same_day(@island, old @island)

  @island.clear(id)
}
