// Streaks that drift with the groundwater, and show it sinking from the rain, streaming to the
// wells and leaking out at the shores.
import math { pi }
import random { Rng }
import shading { Vec2, fract, mix, sin, smoothstep, vec2, white }
import ../rules/aquifer { Aquifer, cell_litres }
import ../rules/layout { nearest_cell }
import ./sketch { Sketch }
import ./stage { metre }

const streak_count = 600
const lifetime_days = 36

// Groundwater creeps, so the streaks go this many times faster than it does.
const haste = 3

// `age` runs from 0 to 1, and `velocity` is in units a day.
data Streak { at: Vec2, velocity: Vec2 = Vec2.zero(), age: F32 }

pub type Currents { streaks: List<Streak>, luck: Rng }

pub fn Currents.new() -> Currents {
  var luck = random.new(1)
  streaks = List.filled_by(streak_count, k => Streak {
    at: anywhere(edit luck),
    age: F32(k) / streak_count,
  })

  Currents { streaks, luck }
}

fn anywhere(edit luck: Rng) -> Vec2 {
  vec2(
    mix(F32(layout.west_shore), F32(layout.east_shore), F32(luck.float())),
    F32(luck.float()) * 20 * metre,
  )
}

pub fn Currents.drift(edit self, aquifer: Aquifer, days: F32) {
  for edit streak in @streaks {
    streak.velocity =
      streak.velocity.mix(velocity_at(aquifer, streak.at) * haste, min(days * 0.7, 1))
    streak.at += streak.velocity * days
    streak.age += days / lifetime_days
    if streak.age >= 1 {
      streak = Streak { at: anywhere(edit @luck), age: fract(streak.age) }
    }
  }
}

// Blends the flows through the opposite sides of the cell that a place is in.
fn velocity_at(aquifer: Aquifer, at: Vec2) -> Vec2 {
  (column, row) =
    (at.x.to_int_clamped(0, layout.columns), (at.y / metre).to_int_clamped(0, layout.rows))
  (here, west, above) =
    (nearest_cell(column, row), nearest_cell(column - 1, row), nearest_cell(column, row - 1))
  eastward = mix(F32(aquifer.eastward[west]), F32(aquifer.eastward[here]), fract(at.x))
  downward = mix(F32(aquifer.downward[above]), F32(aquifer.downward[here]), fract(at.y / metre))
  vec2(eastward, downward * metre) / F32(cell_litres)
}

// A streak is longer and brighter the faster it goes.
pub fn Currents.sketch_all(self, edit sketch: Sketch) {
  sketch.origin = Vec2.zero()
  for streak in @streaks {
    speed = streak.velocity.length()
    in_view = smoothstep(31, 10, streak.at.y) * smoothstep(-1.5, -4, stage.offshore(streak.at.x))
    sketch.opacity = sin(streak.age * pi) * min(speed * 12, 0.75) * in_view
    sketch.limb(
      streak.at - streak.velocity * (14 / (1 + speed * 5)),
      streak.at,
      0.02,
      0.11,
      white * 1.3,
    )
  }

  sketch.opacity = 1
}
