// The count of all the island's water and salt. Other modules decide what should move, by any means
// that they like, but only these methods can move it.
import ./layout { GardenId }
import ./stores { OpenStore, Store }
import ./water { Water, sea_salinity }

// `rain` and `seawater` are all the litres that have ever come in.
pub type Ledger {
  pub readonly held: List<Water>,
  pub readonly rain: Int,
  pub readonly seawater: Int,
} where held.size == stores.count
  // Every litre came from the rain or the sea, and is still counted somewhere.
  claim @held.sum(water => water.litres) == @rain + @seawater
  // Every gram of salt came from the sea, and is still counted somewhere.
  claim @held.sum(water => water.salt) == sea_salinity * @seawater
  // No salt ever gets into a cistern.
  claim every store in stores.first_cistern..stores.first_garden { @held[store].salt == 0 }

pub fn Ledger.new() -> Ledger {
  Ledger { held: List.filled(stores.count, Water.fresh(0)), rain: 0, seawater: 0 }
}

pub fn Ledger.rain_on(edit self, to: Store, litres: Size) {
  claim @rain == old @rain + litres and @seawater == old @seawater
  claim @held[to].litres == old @held[to].litres + litres

  @held[to].add(Water.fresh(litres))
  @rain += litres
}

pub fn Ledger.let_in_sea(edit self, to: OpenStore, litres: Size) {
  claim @seawater == old @seawater + litres and @rain == old @rain
  claim @held[to].litres == old @held[to].litres + litres

  @held[to].add(Water.from_sea(litres))
  @seawater += litres
}

// Moves well-mixed water, and returns what moved.
pub fn Ledger.pour(edit self, from: Store, to: OpenStore, litres: Size) -> Water {
  claim result.litres == min(litres, old @held[from].litres)
  claim @rain == old @rain and @seawater == old @seawater

  moved = @held[from].scoop(litres)
  @held[to].add(moved)
  moved
}

pub fn Ledger.empty_into_sea(edit self, from: Store) {
  _ = @pour(from, stores.sea, @held[from].litres)
}

// Moves water from one side of a store, which may be fresher or saltier than the store as a whole.
pub fn Ledger.seep(edit self, from: OpenStore, to: OpenStore, litres: Size, salt: Int) {
  claim @rain == old @rain and @seawater == old @seawater

  moved = @held[from].split(litres, salt)
  @held[to].add(moved)
}

// Apart from rain, this is the only way into a garden, so no garden is ever given salty water.
pub fn Ledger.irrigate(edit self, from: Store, garden: GardenId, litres: Size) -> Water {
  proved require @held[from].is_sweet()
  claim result.is_sweet() and @held[from].is_sweet()
  claim result.litres == min(litres, old @held[from].litres)
  claim @rain == old @rain and @seawater == old @seawater

  moved = @held[from].scoop(litres)
  @held[stores.garden(garden)].add(moved)
  moved
}
