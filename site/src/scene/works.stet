// What the player builds: wind pumps over their wells, cisterns, ponds, and the pipes between them.
import math { tau }
import shading { Rgb, Vec2, abs, direction, fract, mix, saturate, sign, sin, srgb, vec2, white }
import ../rules/island { Island }
import ../rules/layout { PlotId }
import ../rules/ledger { Ledger }
import ../rules/plots { Plot }
import ../rules/runoff { cistern_litres, pond_litres }
import ../rules/stores
import ../rules/water { salt_limit }
import ../rules/well { Well }
import ./air { Air }
import ./palette { foliage, iron, salty, stone, sweet, thatch, timber, warning }
import ./sketch { Sketch }
import ./stage { metre }

const clay = srgb(0xd9763f)
const mud = srgb(0x4d3524)

// `turns` is how far each plot's wind pump has turned.
pub fn sketch_all(edit sketch: Sketch, island: Island, turns: [F32], air: Air) {
  for id, plot in island.plots {
    :well(well) = plot else continue
    for garden in plots.gardens_of(island.plots, id) {
      pipe(edit sketch, well, stage.plot_place(id).x, F32(layout.garden_column(garden)), turns[id])
    }
  }

  for id, plot in island.plots {
    sketch_plot(edit sketch, id, plot, island.ledger, turns[id], air)
  }
}

pub fn sketch_plot(
  edit sketch: Sketch,
  id: PlotId,
  plot: Plot,
  ledger: Ledger,
  turn: F32,
  air: Air,
) {
  sketch.origin = stage.plot_place(id)
  match plot {
    :empty => {}
    :well(well) => {
      shaft(edit sketch, well, turn)
      wind_pump(edit sketch, well.is_shut, turn)
    }
    :cistern =>
      cistern(edit sketch, F32(ledger.held[stores.cistern(id)].litres) / F32(cistern_litres))
    :pond => pond(edit sketch, F32(ledger.held[stores.pond(id)].litres) / F32(pond_litres), air)
  }
}

// The water that a well draws turns from blue to pink as it nears the limit.
fn water_color(well: Well) -> Rgb {
  if well.is_shut {
    salty
  } else {
    sweet.mix(salty, saturate(F32(well.drawn.salinity()) / F32(salt_limit)))
  }
}

fn shaft(edit sketch: Sketch, well: Well, turn: F32) {
  foot = F32(well.depth) * metre - sketch.origin.y
  intake = foot - 2 * metre
  sketch.plank(Vec2.zero(), vec2(0, intake), 0.36, 0.36, iron)
  sketch.line(
    vec2(0, intake + 0.4),
    vec2(0, foot - 0.5),
    0.56,
    if well.is_shut { warning } else { iron },
  )
  for slot in 0..5 {
    y = intake + 0.45 + F32(slot) * 0.45
    sketch.line(vec2(-0.28, y), vec2(0.28, y), 0.08, water_color(well).mix(white, 0.4))
  }

  if well.drawn.litres == 0 { return }
  sketch.plank(Vec2.zero(), vec2(0, intake), 0.18, 0.18, water_color(well) * 0.7)
  for bead in 0..(intake / 1.5).to_int_clamped() {
    sketch.dot(vec2(0, intake - (F32(bead) + fract(turn * 3)) * 1.5), 0.17, white)
  }
}

fn wind_pump(edit sketch: Sketch, is_shut: Bool, turn: F32) {
  hub = vec2(0, -7.6)
  for side in [F32(-1), F32(1)] {
    leg = vec2(side * 1.15, 0.1)
    sketch.limb(leg, hub, 0.13, 0.09, timber)
    for rung in 0..3 {
      sketch.line(
        leg.mix(hub, F32(rung) / 4),
        (leg * vec2(-1, 1)).mix(hub, F32(rung + 1) / 4),
        0.05,
        timber,
      )
    }
  }

  sketch.plank(vec2(0, 0.3), vec2(0, -0.9), 0.8, 0.75, stone)
  sketch.line(vec2(-0.8, -0.95), vec2(0.8, -0.95), 0.15, stone * 0.7)
  for blade in 0..10 {
    outward = direction((fract(turn) + F32(blade) / 10) * tau)
    cloth = if is_shut { warning } else if blade % 2 == 0 { white } else { thatch * 1.3 }
    sketch.plank(hub, hub + outward * 2.15, 0.06, 0.54, iron)
    sketch.plank(hub + outward * 0.4, hub + outward * 2.09, 0.09, 0.46, cloth)
  }

  sketch.dot(hub, 0.3, iron)
}

// `fullness` runs from 0 to 1, here and for a pond.
fn cistern(edit sketch: Sketch, fullness: F32) {
  sketch.plank(vec2(0, 0.5), vec2(0, -0.4), 1.85, 1.75, stone)
  sketch.plank(vec2(0, -0.4), vec2(0, -4.2), 1.55, 1.55, clay)
  for y in [F32(-1.2), F32(-3.4)] { sketch.line(vec2(-1.55, y), vec2(1.55, y), 0.09, iron) }

  // A window shows the level, and a funnel on top catches the rain.
  sketch.plank(vec2(0, -0.65), vec2(0, -3.95), 0.9, 0.9, iron)
  if fullness > 0 {
    sketch.plank(vec2(0, -0.8), vec2(0, -0.8 - fullness * 3), 0.76, 0.76, sweet)
  }

  sketch.dome(vec2(0, -5.1), vec2(0, -4.1), 2.1, stone)
  sketch.line(vec2(-2.1, -5.1), vec2(2.1, -5.1), 0.1, iron)
}

fn pond(edit sketch: Sketch, fullness: F32, air: Air) {
  for reed in 0..6 {
    root = vec2(F32(reed) * 0.28 + (if reed < 4 { -1.7 } else { 0.2 }), 0)
    tip = root + vec2(
      sin(air.time * 1.5 + F32(reed) * 2) * 0.2 + root.x * 0.2,
      sin(F32(reed) * 5) * 0.5 - 2.3,
    )
    sketch.line(root, tip, 0.06, foliage)
    sketch.line(root.mix(tip, 0.8), tip, 0.13, timber)
  }

  sketch.dome(vec2(0, -0.6), vec2(0, 2.2), 2.45, stone)
  sketch.dome(vec2(0, -0.6), vec2(0, 1.85), 2.1, mud)
  for side in [F32(-2.25), F32(2.25)] { sketch.dot(vec2(side, -0.55), 0.36, stone) }
  if fullness == 0 { return }

  depth = fullness.sqrt() * 0.95
  level = mix(1.85, -0.6, depth)
  sketch.dome(vec2(0, level), vec2(0, 1.85), 2.1 * (depth * (2 - depth)).sqrt(), sweet)
  if fullness > 0.2 {
    duck(edit sketch, vec2(sin(air.time * 0.5) * 0.8, level - 0.15))
  }
}

fn duck(edit sketch: Sketch, at: Vec2) {
  sketch.limb(at, at + vec2(-0.5, -0.15), 0.3, 0.12, white)
  sketch.line(at + vec2(0.3, -0.42), at + vec2(0.58, -0.38), 0.06, clay)
  sketch.dot(at + vec2(0.22, -0.45), 0.19, white)
}

// A pipe runs just under the turf to the middle of a garden.
fn pipe(edit sketch: Sketch, well: Well, from: F32, to: F32, turn: F32) {
  sketch.origin = vec2(0, 1)
  lengths = (abs(to - from) / 1.5).to_int_clamped()
  stride = sign(to - from) * 1.5
  joints = List.filled_by(lengths + 1, joint => stage.ground_at(from + F32(joint) * stride))
  for joint in 0..lengths { sketch.line(joints[joint], joints[joint + 1], 0.19, iron) }
  sketch.line(joints[lengths], joints[lengths] - vec2(0, 1.5), 0.15, iron)

  // The draw that shuts a well goes to the sea.
  if well.is_shut or well.drawn.litres == 0 { return }

  for joint in 0..lengths {
    sketch.dot(joints[joint].mix(joints[joint + 1], fract(turn * 3)), 0.15, water_color(well))
  }

  for drop in 0..12 {
    age = fract(turn * 2 + F32(drop) * 0.382)
    flight = vec2((F32(drop) - 5.5) * 0.55 * age, (age * 7.5 - 7) * age - 1.6)
    sketch.dot(joints[lengths] + flight, 0.1, water_color(well).mix(white, 0.5))
  }
}
