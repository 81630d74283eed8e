// An amount of water, in whole litres, and the salt in it, in whole grams.
import json { Json }

// Both of these are in grams to the litre.
pub const sea_salinity = 35
pub const salt_limit = 2

// No amount is ever negative, or saltier than the sea.
pub type Water { pub readonly litres: Int, pub readonly salt: Int }
  claim 0 <= @salt <= sea_salinity * @litres

pub Water is Json

pub fn Water.fresh(litres: Size) -> Water { Water { litres, salt: 0 } }

pub fn Water.from_sea(litres: Size) -> Water { Water { litres, salt: litres * sea_salinity } }

// Sweet water is fit for a garden. Water that's exactly at the limit hasn't passed it.
pub fn Water.is_sweet(self) -> Bool {
  claim result == (@salt <= 2 * @litres)

  @salt <= salt_limit * @litres
}

// It has over half a gram to the litre, which is worth a warning.
pub fn Water.is_brackish(self) -> Bool { 2 * @salt > @litres }

// In grams to the litre.
pub fn Water.salinity(self) -> F64 { F64(@salt) / F64(max(@litres, 1)) }

pub fn Water.add(edit self, other: Water) {
  claim @litres == old @litres + other.litres and @salt == old @salt + other.salt

  @litres += other.litres
  @salt += other.salt
}

// Takes the litres that are wanted, or all that there are. The salt that goes with them is as near
// to `wanted_salt` as it can be without leaving either part saltier than the sea.
pub fn Water.split(edit self, wanted: Size, wanted_salt: Int) -> Water {
  claim result.litres == min(wanted, old @litres)
  claim @litres + result.litres == old @litres and @salt + result.salt == old @salt

  litres = min(wanted, @litres)
  least = max(@salt - (@litres - litres) * sea_salinity, 0)
  most = min(@salt, litres * sea_salinity)
  salt = max(least, min(wanted_salt, most))
  @litres -= litres
  @salt -= salt
  Water { litres, salt }
}

// Takes well-mixed water, whose share of the salt is rounded down to a gram.
pub fn Water.scoop(edit self, wanted: Size) -> Water {
  claim result.litres == min(wanted, old @litres)
  claim @litres + result.litres == old @litres and @salt + result.salt == old @salt
  claim result.salt == old @salt * result.litres / max(old @litres, 1)
  claim if (old self).is_sweet() { @is_sweet() and result.is_sweet() }

  @split(wanted, @salt * min(wanted, @litres) / max(@litres, 1))
}
