// Where things are. The island is a slice of ground ten metres thick, cut into cells that are four
// metres wide and one deep. Row 0 begins at sea level.

pub const columns = 104
pub const rows = 27
pub const cell_count = columns * rows

// The dry land is five holdings side by side. Each is a garden, with a plot on either side of it.
pub const garden_count = 5
pub const plot_count = 2 * garden_count
pub const holding_width = 16
pub const west_shore = 12
pub const east_shore = west_shore + garden_count * holding_width

// The soil lies between the grass and the water table.
pub const soil_layers = 3

pub type Column = Int where 0 <= it < columns
pub type Row = Int where 0 <= it < rows
pub type CellId = Int where 0 <= it < cell_count
pub type Layer = Int where 0 <= it < soil_layers
pub type GardenId = Int where 0 <= it < garden_count
pub type PlotId = Int where 0 <= it < plot_count

// Cells are numbered down each column, so no two neighbours are more than `rows` apart.
pub fn cell(column: Column, row: Row) -> CellId { column * rows + row }

// Past an edge, this is the nearest cell inside.
pub fn nearest_cell(column: Int, row: Int) -> CellId {
  cell(column.clamp(0, columns - 1), row.clamp(0, rows - 1))
}

// How many columns lie between this one and the land, counting itself. It's 0 or less on land.
fn columns_offshore(column: Int) -> Int { max(west_shore - column, column + 1 - east_shore) }

// The sea floor falls away ever more steeply from each shore, and what's under it is rock. The
// bottom row isn't, because the old reef down there is so full of caves that it's open to the sea.
pub fn is_rock(column: Column, row: Row) -> Bool {
  out = max(columns_offshore(column), 0)
  0 < column < columns - 1 and row < rows - 1 and row * 12 >= out * (out + 6)
}

pub fn garden_column(garden: GardenId) -> Column {
  west_shore + garden * holding_width + holding_width / 2
}

pub fn garden_beside(plot: PlotId) -> GardenId { plot / 2 }

pub fn plot_column(plot: PlotId) -> Column {
  garden_column(garden_beside(plot)) + (if plot % 2 == 0 { -6 } else { 5 })
}
