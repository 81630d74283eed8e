// A well, which draws from the two cells at its foot.
import json { Json }
import ./layout { CellId, Column, cell }
import ./ledger { Ledger }
import ./stores { Spout }
import ./water { Water }

pub const min_depth = 2
pub const max_depth = 22
pub const max_rate = 8000

// In metres below sea level.
pub type Depth = Int where min_depth <= it <= max_depth

// In litres a day.
pub type Rate = Int where 0 <= it <= max_rate

// `drawn` is what it took from the ground on the latest day.
pub type Well {
  pub depth: Depth,
  pub rate: Rate,
  pub readonly is_shut: Bool,
  pub readonly drawn: Water,
}

pub Well is Json

// Says that this is the same well, though its depth and its pump may have been set.
pub spec fn Well.is_adjusted_from(self, was: Well) -> Bool {
  @is_shut == was.is_shut and @drawn == was.drawn
}

// All that a day may do to a well. A draw that's over the limit shuts it, and nothing else does. A
// shut well draws nothing.
pub spec fn Well.is_day_after(self, was: Well) -> Bool {
  @depth == was.depth
    and @rate == was.rate
    and @drawn.litres <= min(@rate, 1000 * (@depth - 1))
    and if @drawn.salt > 2 * @drawn.litres {
      @is_shut
    } else {
      if @is_shut { was.is_shut and @drawn.litres == 0 }
    }
}

pub fn Well.new(depth: Depth, rate: Rate, is_shut: Bool = false) -> Well {
  Well { depth, rate, is_shut, drawn: Water.fresh(0) }
}

// A deeper well is nearer to the salt, but it can give more.
pub fn Well.capacity(self) -> Rate {
  claim result == min(1000 * (@depth - 1), 8000)

  min((@depth - 1) * 1000, max_rate)
}

// The litres that it would draw in a day, if its cells had plenty.
pub fn Well.would_draw(self, spared: Size) -> Rate {
  if @is_shut { 0 } else { (@rate - spared).clamp(0, @capacity()) }
}

// The lower of its two cells. The other is the one before it, which is just above.
pub spec fn Well.foot(self, column: Column) -> CellId { column * layout.rows + @depth - 1 }

fn Well.cells(self, column: Column) -> (CellId, CellId) {
  claim result.0 == @foot(column) - 1 and result.1 == @foot(column)

  (cell(column, @depth - 2), cell(column, @depth - 1))
}

pub spec fn Well.intake(self, ledger: Ledger, column: Column) -> (Water, Water) {
  (ledger.held[@foot(column) - 1], ledger.held[@foot(column)])
}

// Says that this well has been run for just one day, given its two cells before and after.
pub spec fn Well.has_run(
  self,
  was: Well,
  is_resting: Bool,
  spared: Int,
  before: (Water, Water),
  left: (Water, Water),
) -> Bool {
  (litres, salt) = (before.0.litres + before.1.litres, before.0.salt + before.1.salt)
  is_open = not was.is_shut or (not is_resting and salt <= litres)
  wanted = if is_open { min(max(was.rate - spared, 0), was.capacity()) } else { 0 }
  @is_day_after(was)
    and @is_shut == (not is_open or @drawn.salt > 2 * @drawn.litres)
    and @drawn.litres + left.0.litres + left.1.litres == litres
    and @drawn.salt + left.0.salt + left.1.salt == salt
    and @drawn.litres <= wanted
    and if 2 * min(before.0.litres, before.1.litres) >= wanted { @drawn.litres == wanted }
}

// All the water that's in its two cells.
pub fn Well.water_at_foot(self, ledger: Ledger, column: Column) -> Water {
  (upper, lower) = @cells(column)
  var both = copy ledger.held[upper]
  both.add(ledger.held[lower])
  both
}

// Runs the pump for a day, less the litres that it's `spared`, and leaves the water in its spout.
// If that water is over the limit, the well shuts off, and it goes to the sea instead.
pub fn Well.pump(edit self, edit ledger: Ledger, column: Column, spout: Spout, spared: Size) {
  spec upper = old @cells(column).0
  spec lower = old @cells(column).1
  spec before = (old ledger).held
  spec wanted = min(max(old @rate - spared, 0), old @capacity())

  // It shuts off just when the water that it drew is too salty, and draws nothing while it's shut.
  claim @is_shut == (old @is_shut or @drawn.salt > 2 * @drawn.litres)
  claim if old @is_shut { @drawn.litres == 0 }

  // What it drew is exactly what its own cells lost, and never more than they had.
  claim @drawn.litres + ledger.held[upper].litres + ledger.held[lower].litres
    == before[upper].litres + before[lower].litres
  claim @drawn.salt + ledger.held[upper].salt + ledger.held[lower].salt
    == before[upper].salt + before[lower].salt
  claim @drawn.litres <= before[upper].litres + before[lower].litres
  claim every id in 0..layout.cell_count {
    id == upper or id == lower or ledger.held[id] == before[id]
  }

  // It can't skim: the water from each cell brings its share of that cell's salt.
  claim every id in [upper, lower] {
    before[id].salt - ledger.held[id].salt
      == before[id].salt * (before[id].litres - ledger.held[id].litres) / max(before[id].litres, 1)
  }

  // It draws no more than it's set to, and no less if each cell has its half.
  claim @drawn.litres <= wanted
  claim if not old @is_shut and 2 * min(before[upper].litres, before[lower].litres) >= wanted {
    @drawn.litres == wanted
  }

  // It never hands on salty water, and hands on all of any that's sweet.
  claim ledger.held[spout].is_sweet()
  claim if @is_shut { ledger.held[spout].litres == 0 } else { ledger.held[spout] == @drawn }

  ledger.empty_into_sea(spout)
  litres = @would_draw(spared)
  cells = @cells(column)
  _ = ledger.pour(cells.0, spout, litres - litres / 2)
  _ = ledger.pour(cells.1, spout, litres / 2)
  @drawn = ledger.held[spout]
  if not @drawn.is_sweet() {
    @is_shut = true
    ledger.empty_into_sea(spout)
  }
}

// Once its plot's rest is over, a shut well waits until its water is down to half the limit.
pub fn Well.open_if_clear(edit self, ledger: Ledger, column: Column) {
  spec upper = ledger.held[old @foot(column) - 1]
  spec lower = ledger.held[old @foot(column)]
  spec is_clear = upper.salt + lower.salt <= upper.litres + lower.litres

  claim @is_shut == (old @is_shut and not is_clear)
  claim @depth == old @depth and @rate == old @rate and @drawn == old @drawn

  foot = @water_at_foot(ledger, column)
  if 2 * foot.salt <= water.salt_limit * foot.litres { @is_shut = false }
}
