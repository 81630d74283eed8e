// The gardens. Thirst makes their plants shrink, droop and brown. Salt bleaches them, and leaves a
// white crust on the bed.
import shading { Rgb, Vec2, cos, mix, random, sign, sin, smoothstep, srgb, vec2, white }
import ../rules/garden { Crop, Garden }
import ../rules/layout { garden_column }
import ./air { Air }
import ./palette { timber }
import ./sketch { Sketch }
import ./stage

const lush = srgb(0x6ccb3c)
const withered = srgb(0xa8702f)
const bleached = srgb(0xe9d98e)
const gold = srgb(0xffd12e)
const orange = srgb(0xff8524)
const purple = srgb(0x9b3f8e)

// How one plant is doing. `size` is 1 when it's full grown, and `fruit` is 1 when that's ripe.
data Plant { size: F32, droop: F32, fruit: F32, sway: F32, green: Rgb }

table plant_count(crop: Crop) -> Int {
  :banana or :papaya => 3
  :melon or :taro    => 4
  :maize             => 6
}

pub fn sketch_all(edit sketch: Sketch, gardens: [Garden], air: Air) {
  for id, garden in gardens {
    middle = F32(garden_column(id))
    count = plant_count(garden.crop)
    for index in 0..count {
      sketch.origin = stage.ground_at(middle - 3.5 + (F32(index) + 0.5) * 7 / F32(count))
      plant = Plant(garden, random(id * 10 + index), air)
      match garden.crop {
        :melon => melon(edit sketch, plant)
        :banana => banana(edit sketch, plant)
        :taro => taro(edit sketch, plant)
        :maize => maize(edit sketch, plant)
        :papaya => papaya(edit sketch, plant)
      }
    }

    bed(edit sketch, middle, F32(garden.scorch))
  }
}

fn Plant.new(garden: Garden, luck: F32, air: Air) -> Plant {
  vigour = F32(garden.vigour)
  green = withered.mix(lush, smoothstep(0.3, 0.95, vigour)).mix(bleached, F32(garden.scorch) * 0.3)
  Plant {
    size: mix(0.62, 1, vigour) * (0.85 + luck * 0.3),
    droop: 1 - vigour,
    fruit: F32(garden.ripeness).sqrt() * smoothstep(0.3, 0.7, vigour),
    sway: sin(air.time * 1.7 + luck * 6) * (0.04 + air.rain * 0.08),
    green: green * (0.8 + luck * 0.35),
  }
}

// The way that a stem or a leaf points. When the plant is healthy, that's `lean` radians from
// upright.
fn Plant.reach(self, lean: F32, length: F32) -> Vec2 {
  angle = mix(lean, sign(lean) * 2.7, @droop * 0.85) + @sway
  vec2(sin(angle), -cos(angle)) * (length * @size)
}

fn bed(edit sketch: Sketch, middle: F32, scorch: F32) {
  sketch.origin = Vec2.zero()
  (west, east) = (stage.ground_at(middle - 3.2), stage.ground_at(middle + 3.2))
  crust = smoothstep(0.15, 0.6, scorch)
  sketch.line(west, east, 0.42, (timber * 0.55).mix(white * 1.3, crust))
  for crystal in 0..13 {
    at = west.mix(east, F32(crystal) / 12)
    spike = vec2(random(crystal) - 0.5, -0.7 - random(crystal + 20) * 0.6)
    sketch.plank(at, at + spike * crust, 0.35 * crust, 0, white * 1.3)
  }
}

fn melon(edit sketch: Sketch, plant: Plant) {
  top = vec2(0, -3.9)
  for side in [F32(-0.8), F32(0.8)] {
    sketch.line(vec2(side, 0), top - vec2(side * 0.15, 0.4), 0.06, timber)
  }

  for leaf in 0..10 {
    lean = (1.4 - F32(leaf) * 0.08) * F32(leaf % 2 * 2 - 1)
    node = top * (F32(leaf + 1) / 12 * plant.size)
    sketch.leaf(node, node + plant.reach(lean, 1.25), 0.42 * plant.size, plant.green)
  }

  for at in [vec2(0.3, -0.9), vec2(-0.3, -2.2)] {
    sketch.dot(at, 0.55 * plant.fruit, lush.mix(gold, plant.fruit))
  }
}

fn banana(edit sketch: Sketch, plant: Plant) {
  crown = plant.reach(0, 3.6)
  sketch.limb(Vec2.zero(), crown, 0.3, 0.17, plant.green.mix(timber, 0.55))
  for lean in [F32(-1.2), 1.25, -0.65, 0.7, 0.1] {
    bend = crown + plant.reach(lean, 0.7)
    sketch.line(crown, bend, 0.08, plant.green)
    sketch.leaf(bend, bend + plant.reach(lean * 1.35, 2.5), 0.5 * plant.size, plant.green)
  }

  for finger in 0..9 {
    at = crown + vec2(0.4, 0.6 + F32(finger / 3) * 0.42 * plant.fruit)
    tip = at + vec2(F32(finger % 3 - 1) * 0.42, -0.25) * plant.fruit
    sketch.line(at, tip, 0.16 * plant.fruit, lush.mix(gold, plant.fruit))
  }
}

fn taro(edit sketch: Sketch, plant: Plant) {
  for (lean, height) in [(F32(0.1), F32(3.4)), (-0.3, 2.6), (0.4, 2), (-0.5, 1.3)] {
    tip = plant.reach(0, height) + vec2(lean, 0)
    sketch.limb(Vec2.zero(), tip, 0.11, 0.06, purple.mix(plant.green, 0.3))
    blade = plant.reach(sign(lean) * 1.9, 1.75)
    shaded = plant.green * (0.55 + height * 0.14)
    sketch.leaf(tip - blade * 0.3, tip + blade * 0.7, 0.58 * plant.size, shaded)
  }

  sketch.dot(vec2(0, -0.5), 0.5 * plant.fruit, purple)
}

fn maize(edit sketch: Sketch, plant: Plant) {
  top = plant.reach(0, 4.4)
  sketch.limb(Vec2.zero(), top, 0.12, 0.06, plant.green)
  for leaf in 1..7 {
    node = top * (F32(leaf) / 7.5)
    sketch.leaf(node, node + plant.reach(F32(leaf % 2 * 2 - 1) * 0.85, 1.5), 0.17, plant.green)
  }

  for lean in [F32(-0.5), 0.05, 0.5] {
    sketch.line(top, top + plant.reach(lean, 0.65), 0.05, bleached)
  }

  cob = vec2(0.35, -0.75) * plant.fruit
  sketch.limb(top / 2, top / 2 + cob, 0.24 * plant.fruit, 0.17 * plant.fruit, gold)
}

fn papaya(edit sketch: Sketch, plant: Plant) {
  crown = plant.reach(0, 4.3)
  sketch.limb(Vec2.zero(), crown, 0.2, 0.12, bleached.mix(timber, 0.6))
  for lean in [F32(-1.4), 1.4, -0.5, 0.5] {
    hand = crown + plant.reach(lean, 1)
    sketch.line(crown, hand, 0.04, plant.green)
    for finger in -2..=2 {
      sketch.leaf(hand, hand + plant.reach(lean + F32(finger) * 0.75, 0.85), 0.17, plant.green)
    }
  }

  skin = lush.mix(orange, plant.fruit)
  for at in [vec2(-0.3, 0.4), vec2(0.3, 0.5), vec2(0, 0.95)] {
    sketch.limb(crown + at, crown + at + vec2(0, 0.35), 0.2 * plant.fruit, 0.31 * plant.fruit, skin)
  }
}
