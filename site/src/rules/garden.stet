// A garden, which flourishes, wilts or is scorched by salt according to what it's given.
import ./water { Water, salt_limit }

// From west to east. `thirst` is in litres a day.
pub table Crop | label: Str | thirst: Size {
  melon        | "melons"   | 1000
  banana       | "bananas"  | 1600
  taro         | "taro"     | 2000
  maize        | "maize"    | 1400
  papaya       | "papayas"  | 1000
}

pub const days_to_ripen = 45

// `vigour`, `scorch` and `ripeness` all run from 0 to 1.
pub type Garden {
  pub readonly crop: Crop,
  pub readonly vigour: F64 = 0.9,
  pub readonly scorch: F64 = 0.0,
  pub readonly ripeness: F64,
}

// The crops begin out of step, so that they aren't all picked on the same day.
pub fn Garden.new(crop: Crop) -> Garden {
  Garden { crop, ripeness: F64(Int(crop) * 2 % 5 + 1) / 6.0 }
}

// What a garden got on one day. `is_cut_off` says that all of its wells are shut by salt.
pub data Ration { rainwater: Int = 0, pumped: Water = Water.fresh(0), is_cut_off: Bool = false }

pub fn Ration.litres(self) -> Int { @rainwater + @pumped.litres }

pub spec fn Ration.is_within_thirst(self, crop: Crop) -> Bool {
  0 <= @rainwater and @rainwater + @pumped.litres <= crop.thirst
}

// Grows for a day, and returns whether a basket was picked.
pub fn Garden.grow(edit self, ration: Ration) -> Bool {
  proved require ration.is_within_thirst(@crop)

  thirst = F64(@crop.thirst)

  // Salt shows in the leaves well before the limit. The crust that's left when a well shuts stays
  // until rainwater washes it out.
  saltiness = if ration.is_cut_off {
    1.0 - F64(ration.rainwater) / thirst
  } else {
    F64(ration.pumped.salt) / (F64(salt_limit) * thirst)
  }

  @scorch += (saltiness - @scorch) / 10.0
  @vigour += (F64(ration.litres()) / thirst * (1.0 - 0.4 * @scorch) - @vigour) / 20.0
  @ripeness += @vigour * @vigour / F64(days_to_ripen)
  if @ripeness < 1.0 { return false }
  @ripeness -= 1.0
  true
}

pub spec fn Garden.grown_on(self, ration: Ration) -> Garden {
  require ration.is_within_thirst(@crop)

  var garden = self
  _ = garden.grow(ration)
  garden
}
