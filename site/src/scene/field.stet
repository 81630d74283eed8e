// The ledger's groundwater, as numbers that a shader can read. The ledger changes once a day, and
// these ease toward it, so that the picture moves smoothly.
import gpu
import shading { Vec2, Vec3, floor, fract, mix, vec3 }
import ../rules/island { Island }
import ../rules/layout { Column, cell, columns, is_rock, rows }
import ../rules/lens
import ../rules/stores
import ./stage { metre }

// `table` is the water table's y, and `damp` is how wet each layer of soil is, from 0 to 1.
pub data Soil { table: F32, damp: Vec3 }

// `salinity` is in grams to the litre.
pub type Field { salinity: List<F32>, soil: List<Soil> }

pub fn Field.new(island: Island) -> Field {
  var salinity = island.aquifer.salinities(island.ledger).map(grams => F32(grams))

  // The beaches are drawn a little wider than the rock's cells, so each row is carried out to sea.
  for out in 0..layout.west_shore {
    (west, east) = (layout.west_shore - 1 - out, layout.east_shore + out)
    for row in 0..rows {
      if not is_rock(west, row) { salinity[cell(west, row)] = salinity[cell(west + 1, row)] }
      if not is_rock(east, row) { salinity[cell(east, row)] = salinity[cell(east - 1, row)] }
    }
  }

  Field { salinity, soil: List.filled_by(columns, column => soil_of(island, column)) }
}

fn soil_of(island: Island, column: Column) -> Soil {
  damp = List.filled_by(layout.soil_layers, layer => {
    1 - (F32(island.ledger.held[stores.soil(column, layer)].litres) / -2500).exp()
  })

  Soil {
    table: F32(lens.water_table(island.ledger, column)) * -stage.water_table_metre,
    damp: vec3(damp[0], damp[1], damp[2]),
  }
}

pub fn Field.ease_toward(edit self, goal: Field, part: F32) {
  for id, grams in goal.salinity { @salinity[id] = mix(@salinity[id], grams, part) }
  for column, soil in goal.soil {
    edit shown = @soil[column]
    shown = Soil {
      table: mix(shown.table, soil.table, part),
      damp: shown.damp.mix(soil.damp, part),
    }
  }
}

pub type GpuField { salinity: gpu.Buffer<F32>, soil: gpu.Buffer<Soil> }

pub fn Field.upload(self) -> GpuField {
  GpuField { salinity: gpu.Buffer.of(@salinity), soil: gpu.Buffer.of(@soil) }
}

// Blends the nine nearest cells, so that no corner of a cell shows.
pub fn GpuField.salinity_at(self, at: Vec2) -> F32 {
  (across, down) = (spline_weights(fract(at.x)), spline_weights(fract(at.y / metre)))
  var sum: F32 = 0
  for i in 0..3 {
    column = (floor(at.x) + F32(i - 1)).to_int_clamped(0, columns - 1)
    for j in 0..3 {
      row = (floor(at.y / metre) + F32(j - 1)).to_int_clamped(0, rows - 1)
      sum += @salinity.items()[cell(column, row)] * across.component(i) * down.component(j)
    }
  }

  sum
}

fn spline_weights(t: F32) -> Vec3 { vec3((1 - t) * (1 - t) / 2, 0.5 + t * (1 - t), t * t / 2) }

pub fn GpuField.soil_at(self, x: F32) -> Soil {
  west = @soil.items()[(x - 0.5).to_int_clamped(0, columns - 1)]
  east = @soil.items()[(x + 0.5).to_int_clamped(0, columns - 1)]
  Soil {
    table: mix(west.table, east.table, fract(x - 0.5)),
    damp: west.damp.mix(east.damp, fract(x - 0.5)),
  }
}
