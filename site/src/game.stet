// The state of the game, and all the ways in which the page changes it.
import ./rules/island { Island }
import ./rules/layout { PlotId }
import ./rules/plots { Plot }
import ./rules/well { Depth, Rate }

pub table Speed | label: Str | days_a_second: F64 {
  paused        | "Pause"    | 0.0
  steady        | "Play"     | 6.0
  fast          | "Hurry"    | 24.0
}

pub var island = opening_island()
pub var speed = Speed.steady

// How much of the next day has gone by.
var part_day = 0.0

// One well is deep and overworked, and the other is shallow and gentle, so that someone who only
// watches sees the difference within the first year.
fn opening_island() -> Island {
  var opening = Island()
  opening.sink_well(4, 11)
  opening.sink_well(8, 3)
  opening.set_rate(4, 8000)
  opening.build(7, :cistern)
  opening.build(2, :pond)
  opening
}

pub fn today() -> F32 { F32(F64(@island.day) + @part_day) }

pub fn advance(seconds: F64) {
  @part_day += seconds * @speed.days_a_second
  while @part_day >= 1.0 {
    @part_day -= 1.0
    @island.pass_day()
  }
}

pub fn set_speed(chosen: Speed) { @speed = chosen }

pub fn build(id: PlotId, plot: Plot) { @island.build(id, plot) }

pub fn set_depth(id: PlotId, depth: Depth) { @island.set_depth(id, depth) }

pub fn set_rate(id: PlotId, rate: Rate) { @island.set_rate(id, rate) }

pub fn clear(id: PlotId) { @island.clear(id) }
