// The whole island, a day at a time.
import ./aquifer { Aquifer }
import ./layout { GardenId, garden_count, holding_width }
import ./ledger { Ledger }
import ./lens
import ./soil
import ./stores
import ./weather { Millimetres }

// A column has 40 square metres of ground, so it gets 40 litres for each millimetre of rain.
const soaking_litres = 24
const running_litres = 16

pub type Island {
  pub readonly day: Int = 0,
  pub readonly ledger: Ledger,
  pub readonly aquifer: Aquifer,
}

// An island on which nothing has been built.
pub fn Island.new() -> Island { Island { ledger: lens.opening_ledger(), aquifer: Aquifer() } }

pub fn Island.pass_day(edit self) {
  rain = weather.rainfall(@day)
  for holding in 0..garden_count { @rain_on(holding, rain) }
  @aquifer.flow(edit @ledger)
  @day += 1
}

fn Island.rain_on(edit self, holding: GardenId, rain: Millimetres) {
  first = layout.west_shore + holding * holding_width
  for column in first..first + holding_width {
    @ledger.rain_on(stores.soil(column, 0), rain * soaking_litres)
    soil.soak(edit @ledger, column)
  }

  @ledger.rain_on(stores.sea, rain * running_litres * holding_width)
}
