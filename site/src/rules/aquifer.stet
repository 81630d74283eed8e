// How water moves through the rock, by Darcy's law. Nothing here knows about lenses or cones. They
// form because fresh water is lighter than salt water.
//
// The flows are worked out in floats, but they're only proposals. The ledger carries them out in
// whole litres and grams, and whatever rounding leaves in a cell is pushed out on the next day.
import ./banded { Matrix, Solver }
import ./layout { CellId, Column, Row, cell, cell_count, columns, is_rock, rows }
import ./ledger { Ledger }
import ./stores
import ./water { sea_salinity }

// The pores of a cell hold this much. One in the top row holds more as the water table rises.
pub const cell_litres = 6000

// The litres that pass between two cells in a day, for each metre of difference in their heads.
const sideways_conductance = 17_000.0
const downward_conductance = 110_000.0

// Fresh water is a fortieth lighter than the sea.
const buoyancy = 1.0 / 40.0

// Where a cell meets the one to its east or below it. `before` and `after` carry on in the same
// line.
data Face { before: CellId, first: CellId, second: CellId, after: CellId, is_floor: Bool }

fn Face.conductance(self) -> F64 {
  if @is_floor { downward_conductance } else { sideways_conductance }
}

// `eastward` and `downward` are the litres that left each cell by those sides on the latest day.
pub type Aquifer {
  faces: List<Face>,
  is_sea: List<Bool>,
  solver: Solver,
  pub readonly eastward: List<F64> = List.filled(cell_count, 0.0),
  pub readonly downward: List<F64> = List.filled(cell_count, 0.0),
}

pub fn Aquifer.new() -> Aquifer {
  is_sea = List.filled_by(cell_count, id => not is_rock(id / rows, id % rows))
  faces = all_faces().filter(face => not (is_sea[face.first] and is_sea[face.second]))
  Aquifer { solver: Solver(balance_of_flows(faces, is_sea)), faces, is_sea }
}

fn all_faces() -> List<Face> {
  var faces = List<Face>()
  for column in 0..columns {
    for row in 0..rows {
      if column + 1 < columns { faces.push(face_toward(column, row, 1, 0)) }
      if row + 1 < rows { faces.push(face_toward(column, row, 0, 1)) }
    }
  }

  faces
}

fn face_toward(column: Column, row: Row, east: Int, down: Int) -> Face {
  Face {
    before: layout.nearest_cell(column - east, row - down),
    first: cell(column, row),
    second: cell(column + east, row + down),
    after: layout.nearest_cell(column + 2 * east, row + 2 * down),
    is_floor: down == 1,
  }
}

// One equation for each cell, which says that its surplus either flows out or, in the top row,
// stays as a higher water table. Heads are measured from the sea's, so the sea's own are 0.
fn balance_of_flows(faces: [Face], is_sea: [Bool]) -> Matrix {
  var matrix = Matrix(cell_count, rows)
  for id in 0..cell_count {
    if is_sea[id] or id % rows == 0 { matrix.add(id, id, F64(cell_litres)) }
  }

  for face in faces {
    matrix.add(face.first, face.first, face.conductance())
    matrix.add(face.second, face.second, face.conductance())
    if not is_sea[face.first] and not is_sea[face.second] {
      matrix.add(face.second, face.first, -face.conductance())
    }
  }

  matrix
}

// Lets the groundwater flow for a day. Rain and wells take part just by leaving cells too full or
// too empty.
pub fn Aquifer.flow(edit self, edit ledger: Ledger) {
  claim ledger.is_same_outside(old ledger, [:rock, :sea])
  claim ledger.follows(old ledger) and ledger.rain == old ledger.rain

  salinity = @salinities(ledger)
  heads = @solver.solve(@surpluses(ledger, salinity))
  for face in @faces {
    litres = face.conductance() * (heads[face.first] - heads[face.second]) - face.lift(salinity)
    carry(edit ledger, face, litres, salinity, @is_sea)
    if face.is_floor { @downward[face.first] = litres } else { @eastward[face.first] = litres }
  }
}

// The litres that would float up through a face in a day, if the heads on both sides were equal.
fn Face.lift(self, salinity: [F64]) -> F64 {
  freshness = 1.0 - (salinity[@first] + salinity[@second]) / F64(2 * sea_salinity)
  if @is_floor { downward_conductance * buoyancy * freshness } else { 0.0 }
}

// How much too full each cell would be after that lift. The heads have to push this much out of it.
fn Aquifer.surpluses(self, ledger: Ledger, salinity: [F64]) -> List<F64> {
  var surplus = List.filled_by(cell_count, id => F64(ledger.held[id].litres - cell_litres))
  for face in @faces {
    lift = face.lift(salinity)
    surplus[face.first] += lift
    surplus[face.second] -= lift
  }

  for id, is_sea in @is_sea {
    if is_sea { surplus[id] = 0.0 }
  }

  surplus
}

// The grams of salt in each litre of each cell.
pub fn Aquifer.salinities(self, ledger: Ledger) -> List<F64> {
  List.filled_by(cell_count, id => if @is_sea[id] {
    F64(sea_salinity)
  } else {
    ledger.held[id].salinity()
  })
}

// A negative flow runs from the second cell to the first.
fn carry(edit ledger: Ledger, face: Face, flow: F64, salinity: [F64], is_sea: [Bool]) {
  claim ledger.is_same_outside(old ledger, [:rock, :sea])
  claim ledger.follows(old ledger) and ledger.rain == old ledger.rain

  (behind, from, to) = if flow > 0.0 {
    (face.before, face.first, face.second)
  } else {
    (face.after, face.second, face.first)
  }

  litres = (flow.abs() + 0.5).to_int_clamped(0, cell_litres)
  if is_sea[from] {
    ledger.let_in_sea(to, litres)
  } else if is_sea[to] {
    _ = ledger.pour(from, stores.sea, litres)
  } else {
    // The water that crosses comes from the near side of its cell. Taking the cell's average
    // instead would soon blur the edge of the lens.
    offset = 0.5 - 0.5 * F64(litres) / F64(cell_litres)
    near_side = salinity[from] + offset * slope(salinity[behind], salinity[from], salinity[to])
    ledger.seep(
      from,
      to,
      litres,
      (near_side * F64(litres) + 0.5).to_int_clamped(0, cell_litres * sea_salinity),
    )
  }
}

// Van Leer's slope through three cells, which is gentle enough never to make a new peak or trough.
fn slope(behind: F64, here: F64, ahead: F64) -> F64 {
  (back, front) = (here - behind, ahead - here)
  if back * front > 0.0 { 2.0 * back * front / (back + front) } else { 0.0 }
}
