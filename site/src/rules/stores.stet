// Every place that water can be has a number, which is its line in the ledger.
import ./layout { Column, GardenId, Layer, PlotId }

// The cells of rock come first, so a cell's id is its store too.
pub const first_soil = layout.cell_count
pub const first_pond = first_soil + layout.columns * layout.soil_layers

// What a well has just drawn waits in its spout until it's shared out or thrown away.
pub const first_spout = first_pond + layout.plot_count

// The sea, the air and the gardens keep all that has ever gone to them.
pub const sea = first_spout + layout.plot_count
pub const air = sea + 1
pub const first_cistern = air + 1
pub const first_garden = first_cistern + layout.plot_count
pub const count = first_garden + layout.garden_count

pub type Store = Int where 0 <= it < count

// Any water may enter an open store. Cisterns and gardens aren't open.
pub type OpenStore = Int where 0 <= it < first_cistern

pub type Spout = Int where first_spout <= it < sea

pub type Place = rock | soil | ponds | spouts | sea | air | cisterns | gardens

pub spec fn place_of(store: Int) -> Place {
  if store < first_soil { return :rock }
  if store < first_pond { return :soil }
  if store < first_spout { return :ponds }
  if store < sea { return :spouts }
  if store == sea { return :sea }
  if store == air { return :air }
  if store < first_garden { :cisterns } else { :gardens }
}

// Water may be taken from anywhere but the sea, the air and the gardens.
pub spec fn is_source(store: Int) -> Bool { place_of(store) is not :sea | :air | :gardens }

pub fn soil(column: Column, layer: Layer) -> OpenStore {
  first_soil + column * layout.soil_layers + layer
}

pub fn pond(plot: PlotId) -> OpenStore { first_pond + plot }

pub fn spout(plot: PlotId) -> Spout { first_spout + plot }

pub fn cistern(plot: PlotId) -> Store { first_cistern + plot }

pub fn garden(id: GardenId) -> Store { first_garden + id }
