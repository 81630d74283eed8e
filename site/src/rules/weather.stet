// The weather, which depends on the date alone. So it can be forecast, and the sky can be drawn for
// any moment between two days.
import math { tau }
import shading { abs, cos, mix, modulo, noise, smoothstep, vec2 }

pub const days_a_year = 360

// `dampness` makes showers likelier.
pub table Year | label: Str | dampness: F32 {
  wet          | "Wet"      | 0.06
  stormy       | "Stormy"   | 0.03
  ordinary     | "Ordinary" | 0.0
  dry          | "Dry"      | -0.08
  drought      | "Drought"  | -0.17
}

const cycle: [Year; _] = [
  :ordinary, :ordinary, :dry, :wet, :stormy, :dry, :drought, :wet, :stormy, :wet, :drought,
  :drought, :wet,
]

// Years and days are both counted from 0.
pub fn year(number: Int) -> Year { cycle[number.floor_mod(cycle.size)] }

pub fn year_of(day: F32) -> Year { year(day.to_int_clamped() / days_a_year) }

// From 1 at the height of the rains, which is at the new year, to -1 in the middle of the dry
// season.
pub fn season(day: F32) -> F32 { cos(day / F32(days_a_year) * tau) }

const storm_day = 310

// Late in a stormy year, this rises from 0 to 1 and falls again, over six weeks.
pub fn storm(day: F32) -> F32 {
  if year_of(day) != :stormy { return 0 }
  smoothstep(22, 4, abs(modulo(day, F32(days_a_year)) - storm_day))
}

// How damp the air is. It rains where this is over a half.
fn dampness(day: F32) -> F32 {
  // One year's kind fades into the next over a month.
  new_year = (day / F32(days_a_year)).round() * F32(days_a_year)
  climate = mix(
    year_of(max(new_year - 1, 0)).dampness,
    year_of(new_year).dampness,
    smoothstep(-15, 15, day - new_year),
  )

  // Showers come round every two months or so.
  spell = cos(day / 10 + 1.6 + noise(vec2(day / 45, 3.3)) * 3)
  0.42 + spell * 0.2 + season(day) * 0.15 + climate + storm(day) * 0.5
}

// These two run from 0 to 1. Clouds gather before it rains, and linger after.
pub fn cloudiness(day: F32) -> F32 { smoothstep(0.1, 0.65, dampness(day)) }

pub fn raininess(day: F32) -> F32 { smoothstep(0.48, 0.7, dampness(day)) }

const downpour = 28

pub type Millimetres = Int where 0 <= it <= downpour

pub fn rainfall(day: Int) -> Millimetres {
  (raininess(F32(day)) * downpour).round().to_int_clamped(0, downpour)
}
