// A well, which draws from the two cells at its foot.
import ./layout { CellId, Column, cell }
import ./ledger { Ledger }
import ./stores { spout }
import ./water { Water }

pub const min_depth = 2
pub const max_depth = 22
pub const max_rate = 8000
const rest_days = 75

// In metres below sea level.
pub type Depth = Int where min_depth <= it <= max_depth

// In litres a day.
pub type Rate = Int where 0 <= it <= max_rate

// `drawn` is what it took from the ground on the latest day.
pub type Well {
  pub depth: Depth,
  pub rate: Rate,
  pub readonly is_shut: Bool = false,
  pub readonly days_to_rest: Size = 0,
  pub readonly drawn: Water = Water.fresh(0),
}

pub fn Well.new(depth: Depth, rate: Rate) -> Well { Well { depth, rate } }

// A deeper well is nearer to the salt, but it can give more.
pub fn Well.capacity(self) -> Rate { min((@depth - 1) * 1000, max_rate) }

fn Well.cells(self, column: Column) -> (CellId, CellId) {
  (cell(column, @depth - 2), cell(column, @depth - 1))
}

// All the water that's in its two cells.
pub fn Well.water_at_foot(self, ledger: Ledger, column: Column) -> Water {
  (upper, lower) = @cells(column)
  var both = copy ledger.held[upper]
  both.add(ledger.held[lower])
  both
}

// Runs the pump for a day, less the litres that it's `spared`, and leaves the water in the spout.
// If that water is over the limit, the well shuts off, and it goes to the sea instead.
pub fn Well.pump(edit self, edit ledger: Ledger, column: Column, spared: Size) {
  spec upper = old @cells(column).0
  spec lower = old @cells(column).1
  spec before = (old ledger).held
  spec wanted = min(max(old @rate - spared, 0), old @capacity())

  // It shuts off just when the water that it drew is too salty, and draws nothing while it's shut.
  claim @is_shut == (old @is_shut or @drawn.salt > 2 * @drawn.litres)
  claim if old @is_shut { @drawn.litres == 0 }

  // What it drew is exactly what its own cells lost, and never more than they had.
  claim @drawn.litres + ledger.held[upper].litres + ledger.held[lower].litres
    == before[upper].litres + before[lower].litres
  claim @drawn.salt + ledger.held[upper].salt + ledger.held[lower].salt
    == before[upper].salt + before[lower].salt
  claim @drawn.litres <= before[upper].litres + before[lower].litres
  claim every id in 0..layout.cell_count {
    id == upper or id == lower or ledger.held[id] == before[id]
  }

  // It draws no more than it's set to, and no less if each cell has its half.
  claim @drawn.litres <= wanted
  claim if not old @is_shut and 2 * min(before[upper].litres, before[lower].litres) >= wanted {
    @drawn.litres == wanted
  }

  // It never hands on salty water.
  claim ledger.held[spout].is_sweet()
  claim ledger.held[spout].litres == (if @is_shut { 0 } else { @drawn.litres })

  ledger.empty_into_sea(spout)
  litres = if @is_shut { 0 } else { (@rate - spared).clamp(0, @capacity()) }
  cells = @cells(column)
  _ = ledger.pour(cells.0, spout, litres - litres / 2)
  _ = ledger.pour(cells.1, spout, litres / 2)
  @drawn = ledger.held[spout]
  if not @drawn.is_sweet() {
    (@is_shut, @days_to_rest) = (true, rest_days)
    ledger.empty_into_sea(spout)
  }
}

// The tip of a cone sinks within days, but comes back as fast. So a shut well rests for a season,
// and then waits until its water is down to half the limit.
pub fn Well.rest(edit self, ledger: Ledger, column: Column) {
  @days_to_rest = max(@days_to_rest - 1, 0)
  foot = @water_at_foot(ledger, column)
  if @days_to_rest == 0 and 2 * foot.salt <= water.salt_limit * foot.litres { @is_shut = false }
}
