// The count of all the island's water and salt. Other modules decide what should move, by any means
// that they like, but only these methods can move it.
import json { Json }
import ./layout { GardenId }
import ./stores { OpenStore, Place, Store }
import ./water { Water, sea_salinity }

// `rain` and `seawater` are all the litres that have ever come in.
pub type Ledger {
  pub readonly held: List<Water>,
  pub readonly rain: Int,
  pub readonly seawater: Int,
} where held.size == stores.count
  // Every litre came from the rain or the sea, and is still counted somewhere.
  claim @held.sum(water => water.litres) == @rain + @seawater
  // Every gram of salt came from the sea, and is still counted somewhere.
  claim @held.sum(water => water.salt) == sea_salinity * @seawater
  // No salt ever gets into a cistern.
  claim every store in stores.first_cistern..stores.first_garden { @held[store].salt == 0 }
  // All that a garden has had is within the limit.
  claim every store in stores.first_garden..stores.count {
    @held[store].salt <= 2 * @held[store].litres
  }
  // Nothing that has been entered is ever taken back.
  claim every method { @follows(old self) }

pub Ledger is Json

// Says that this ledger carries on from an earlier one. What had come in, or gone to the sea, the
// air or a garden, is still entered there, and what a garden has had since is within the limit.
pub spec fn Ledger.follows(self, earlier: Ledger) -> Bool {
  @rain >= earlier.rain
    and @seawater >= earlier.seawater
    and has_all_of(@held[stores.sea], earlier.held[stores.sea])
    and has_all_of(@held[stores.air], earlier.held[stores.air])
    and every store in stores.first_garden..stores.count {
      (now, was) = (@held[store], earlier.held[store])
      0 <= now.salt - was.salt <= 2 * (now.litres - was.litres)
    }
}

spec fn has_all_of(now: Water, was: Water) -> Bool {
  now.litres >= was.litres and now.salt >= was.salt
}

// Says that this much has left one store and reached another, and that nothing else has changed.
spec fn Ledger.has_moved(self, earlier: Ledger, from: Int, to: Int, moved: Water) -> Bool {
  @rain == earlier.rain and @seawater == earlier.seawater and every store in 0..stores.count {
    (now, was) = (@held[store], earlier.held[store])
    if (store == from) == (store == to) {
      now == was
    } else if store == to {
      now.litres == was.litres + moved.litres and now.salt == was.salt + moved.salt
    } else {
      now.litres == was.litres - moved.litres and now.salt == was.salt - moved.salt
    }
  }
}

pub spec fn Ledger.litres_given(self, garden: GardenId, since: Ledger) -> Int {
  @held[stores.garden(garden)].litres - since.held[stores.garden(garden)].litres
}

pub spec fn Ledger.salt_given(self, garden: GardenId, since: Ledger) -> Int {
  @held[stores.garden(garden)].salt - since.held[stores.garden(garden)].salt
}

pub spec fn Ledger.is_same_outside(self, earlier: Ledger, changed: [Place]) -> Bool {
  every store in 0..stores.count {
    changed.has(stores.place_of(store)) or @held[store] == earlier.held[store]
  }
}

spec fn Ledger.differs_only_in(self, earlier: Ledger, changed: Int) -> Bool {
  every store in 0..stores.count { store == changed or @held[store] == earlier.held[store] }
}

pub fn Ledger.new() -> Ledger {
  Ledger { held: List.filled(stores.count, Water.fresh(0)), rain: 0, seawater: 0 }
}

pub fn Ledger.rain_on(edit self, to: Store, litres: Size) {
  claim @rain == old @rain + litres and @seawater == old @seawater
  claim @held[to].litres == old @held[to].litres + litres
  claim @held[to].salt == old @held[to].salt and @differs_only_in(old self, to)

  @held[to].add(Water.fresh(litres))
  @rain += litres
}

pub fn Ledger.let_in_sea(edit self, to: OpenStore, litres: Size) {
  claim @seawater == old @seawater + litres and @rain == old @rain
  claim @held[to].litres == old @held[to].litres + litres
  claim @held[to].salt == old @held[to].salt + 35 * litres and @differs_only_in(old self, to)

  @held[to].add(Water.from_sea(litres))
  @seawater += litres
}

// Moves well-mixed water, and returns what moved.
pub fn Ledger.pour(edit self, from: Store, to: OpenStore, litres: Size) -> Water {
  proved require stores.is_source(from)
  claim result.litres == min(litres, old @held[from].litres)
  claim result.salt == old @held[from].salt * result.litres / max(old @held[from].litres, 1)
  claim @has_moved(old self, from, to, result)

  moved = @held[from].scoop(litres)
  @held[to].add(moved)
  moved
}

pub fn Ledger.empty_into_sea(edit self, from: Store) {
  proved require stores.is_source(from)
  claim @has_moved(old self, from, stores.sea, old @held[from])

  _ = @pour(from, stores.sea, @held[from].litres)
}

// Moves water from one side of a store, which may be fresher or saltier than the store as a whole.
pub fn Ledger.seep(edit self, from: OpenStore, to: OpenStore, litres: Size, salt: Int) {
  proved require stores.is_source(from)
  claim @rain == old @rain and @seawater == old @seawater
  claim every store in 0..stores.count {
    store == from or store == to or @held[store] == (old self).held[store]
  }

  moved = @held[from].split(litres, salt)
  @held[to].add(moved)
}

// Apart from rain, this is the only way into a garden, so no garden is ever given salty water.
pub fn Ledger.irrigate(edit self, from: Store, garden: GardenId, litres: Size) -> Water {
  proved require stores.is_source(from)
  proved require @held[from].is_sweet()
  claim result.is_sweet() and @held[from].is_sweet()
  claim result.litres == min(litres, old @held[from].litres)
  claim result.salt == old @held[from].salt * result.litres / max(old @held[from].litres, 1)
  claim @has_moved(old self, from, stores.garden(garden), result)

  moved = @held[from].scoop(litres)
  @held[stores.garden(garden)].add(moved)
  moved
}
