// Life off both shores and overhead. The time alone says where each thing is.
import shading { Rgb, Vec2, cos, direction, modulo, random, sin, srgb, vec2, white }
import ./air { Air }
import ./palette { iron, timber }
import ./sea
import ./sketch { Sketch }
import ./stage { half_width, middle }

const corals: [Rgb; _] = [srgb(0xff7d6b), srgb(0xffc45c), srgb(0xf08ad8), srgb(0x62e0b8)]
const depths = srgb(0x1a3a85)
const fish_gold = srgb(0xffd23e)
const fish_silver = srgb(0xbfe6ff)
const shell = srgb(0x4f9468)
const sail = srgb(0xf0663a)

pub fn sketch_all(edit sketch: Sketch, air: Air) {
  for side in [F32(-1), 1] {
    reef(edit sketch, side, air)
    shoal(
      edit sketch,
      vec2(middle + side * (half_width + 10.5), 3.6),
      fish_gold,
      air.time * 0.5 + side,
    )
    shoal(
      edit sketch,
      vec2(middle + side * (half_width + 17), 14),
      fish_silver,
      air.time * 0.35 - side,
    )
  }

  turtle(edit sketch, air)
  canoe(edit sketch, air)
  terns(edit sketch, air)
}

// `side` is -1 for the west shore, and 1 for the east.
fn reef(edit sketch: Sketch, side: F32, air: Air) {
  for clump in 0..17 {
    out = 3.6 + F32(clump) * 0.72
    sketch.origin = stage.ground_at(middle + side * (half_width + out))
    seed = clump + (if side > 0 { 41 } else { 0 })
    color = corals[seed % corals.size].mix(depths, min(sketch.origin.y / 19, 0.96).sqrt())
    upward = side * (0.35 + out * 0.05) - 1.57
    if seed % 3 == 0 {
      sketch.dome(direction(upward) * -0.2, direction(upward) * 0.9, 0.8, color)
    } else {
      branch(
        edit sketch,
        Vec2.zero(),
        upward + sin(air.time + out) * 0.07,
        0.6 + random(seed) * 0.35,
        color,
      )
    }
  }
}

fn branch(edit sketch: Sketch, from: Vec2, angle: F32, length: F32, color: Rgb) {
  to = from + direction(angle) * length
  sketch.limb(from, to, length * 0.2, length * 0.17, color)
  if length < 0.42 { return }
  for turn in [F32(-0.5), 0.45] {
    branch(edit sketch, to, angle + turn, length * 0.72, color * 1.1)
  }
}

// The fish swim round in a ring, so each looks shorter as it turns toward the viewer.
fn shoal(edit sketch: Sketch, center: Vec2, color: Rgb, turn: F32) {
  sketch.origin = center
  for fish in 0..13 {
    angle = turn + random(fish) * 2
    at = vec2(
      sin(angle) * (2 + random(fish + 20) * 1.6),
      (random(fish + 40) - 0.5) * 3.4 + cos(angle) * 0.4,
    )
    forward = vec2(cos(angle) * 0.55, -sin(angle) * 0.08)
    sketch.leaf(at + forward, at - forward, 0.2, color)
    sketch.plank(at - forward * 0.7, at - forward * 1.3, 0.02, 0.2, color)
  }
}

fn turtle(edit sketch: Sketch, air: Air) {
  sketch.origin = vec2(sin(air.time * 0.09 + 1) * 7 - 8.5, 8 + sin(air.time * 0.3))
  facing = vec2((cos(air.time * 0.09 + 1) * 6).tanh(), 1)
  sketch.limb(Vec2.zero(), vec2(1.5, -0.1) * facing, 0.2, 0.3, shell * 1.8)
  sketch.dome(vec2(0, 0.2), vec2(0, -0.7), 1.2, shell)
  for (x, length) in [(F32(0.7), F32(1.4)), (-0.7, 0.8)] {
    stroke = direction(2.4 + sin(air.time * 1.8 + x) * 0.5) * length
    sketch.leaf(vec2(x, 0.1) * facing, (vec2(x, 0.1) + stroke) * facing, 0.23, shell * 1.8)
  }
}

fn canoe(edit sketch: Sketch, air: Air) {
  x = middle + half_width + 8.5 + sin(air.time * 0.11) * 2
  sketch.origin = vec2(x, sea.level(x, air) * 0.6 - 0.5)
  up = direction((sea.level(x + 1, air) - sea.level(x - 1, air)) * 0.15 - 1.57)
  sketch.line(Vec2.zero(), up * 5.4, 0.07, timber)
  sketch.plank(up * 0.7, up * 5.2, 1.7, 0.05, sail)
  sketch.plank(up * 1.6, up * 2.1, 1.37, 1.19, white)
  sketch.dome(Vec2.zero(), up * -0.85, 2.7, timber)
}

fn terns(edit sketch: Sketch, air: Air) {
  for bird in 0..5 {
    x = modulo(air.time * 2.4 + 50 + F32(bird) * 3.1, 170) - 30
    sketch.origin = vec2(x, random(bird) * 4 - 23 + sin(x * 0.1) * 1.5)
    flap = sin(air.time * 5 + F32(bird) * 2) * 0.35
    for side in [F32(-1), 1] {
      elbow = vec2(side * 0.45, flap * 0.6 - 0.25)
      sketch.limb(Vec2.zero(), elbow, 0.12, 0.09, white)
      sketch.limb(elbow, vec2(side * 1.1, flap * 1.6 - 0.1), 0.09, 0.02, iron)
    }
  }
}
