// A garden, which flourishes, wilts or is scorched by salt according to what it's given.
import json { Json }
import ./water { Water, salt_limit }

// From west to east. `thirst` is in litres a day.
pub table Crop | label: Str | thirst: Size {
  melon        | "melons"   | 1000
  banana       | "bananas"  | 1600
  taro         | "taro"     | 2000
  maize        | "maize"    | 1400
  papaya       | "papayas"  | 1000
}

pub Crop is Json

pub const days_to_ripen = 45

pub type Garden {
  pub readonly crop: Crop,
  pub readonly vigour: F64,
  pub readonly scorch: F64,
  pub readonly ripeness: F64,
}
  claim is_fraction(@vigour) and is_fraction(@scorch) and is_fraction(@ripeness)

pub Garden is Json

spec fn is_fraction(part: F64) -> Bool { 0.0 <= part <= 1.0 }

// The crops begin out of step, so that they aren't all picked on the same day.
pub fn Garden.new(crop: Crop) -> Garden {
  Garden { crop, vigour: 0.9, scorch: 0.0, ripeness: F64(Int(crop) * 2 % 5 + 1) / 6.0 }
}

// What a garden got on one day. `is_cut_off` says that all of its wells are shut by salt.
pub data Ration is Json { rainwater: Int, pumped: Water, is_cut_off: Bool }

pub fn Ration.new() -> Ration {
  Ration { rainwater: 0, pumped: Water.fresh(0), is_cut_off: false }
}

pub fn Ration.litres(self) -> Int { @rainwater + @pumped.litres }

pub spec fn Ration.is_within_thirst(self, crop: Crop) -> Bool {
  0 <= @rainwater and @rainwater + @pumped.litres <= crop.thirst
}

// Grows for a day, and returns whether a basket was picked.
pub fn Garden.grow(edit self, ration: Ration) -> Bool {
  proved require ration.is_within_thirst(@crop) and ration.pumped.is_sweet()

  thirst = F64(@crop.thirst)

  // Salt shows in the leaves well before the limit. The crust that's left when a well shuts stays
  // until rainwater washes it out.
  saltiness = if ration.is_cut_off {
    1.0 - F64(ration.rainwater) / thirst
  } else {
    F64(ration.pumped.salt) / (F64(salt_limit) * thirst)
  }

  @scorch = eased(@scorch, saltiness, 10.0)
  @vigour = eased(@vigour, F64(ration.litres()) / thirst * (1.0 - 0.4 * @scorch), 20.0)
  @ripeness += @vigour * @vigour / F64(days_to_ripen)
  if @ripeness < 1.0 { return false }
  @ripeness -= 1.0
  true
}

// A day's step toward a goal that would take this many days at that pace.
fn eased(from: F64, goal: F64, days: F64) -> F64 {
  proved require is_fraction(from) and is_fraction(goal) and 10.0 <= days <= 20.0
  claim is_fraction(result)

  gap = goal - from
  step = gap / days
  prove min(gap, 0.0) <= step <= max(gap, 0.0)
  from + step
}

pub spec fn Garden.grown_on(self, ration: Ration) -> Garden {
  require ration.is_within_thirst(@crop) and ration.pumped.is_sweet()

  var garden = self
  _ = garden.grow(ration)
  garden
}
