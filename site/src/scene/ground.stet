// The cut through the island: turf, soil, and coral rubble whose pores are colored by their water.
import shading {
  Rgb, Vec2, abs, exp, floor, fract, mix, noise, random, saturate, smoothstep, srgb, vec2, white,
}
import ../rules/water { salt_limit }
import ./air { Air }
import ./field { GpuField, Soil }
import ./stage

const grass = srgb(0x62b043)
const straw = srgb(0xcdb25a)
const loam = srgb(0x8d5f3c)
const sand = srgb(0xf3dca6)
const wet_tint = srgb(0x9db4b8)
const shallow_sweet = srgb(0x6fe6e2)
const deep_sweet = srgb(0x16aed0)
const tainted = srgb(0xcdeadf)
const brackish = srgb(0xffb199)
const salty = srgb(0xd4549a)
const brine = srgb(0x45308c)
const abyss = srgb(0x191540)

pub fn color(at: Vec2, field: GpuField, air: Air) -> Rgb {
  soil = field.soil_at(at.x)
  under = at.y - stage.surface(at.x)
  (stone, shade) = rubble(at * vec2(0.62, 0.8))

  dry = soil_color(at, soil, air) * (1 + stone * (shade - 0.6) * 0.25 * smoothstep(1, 3, under))
  soaked = water_color(at, field, air) * (1 + stone * (shade * 0.17 - 0.2))
  var mixed = dry.mix(soaked, air.cover(soil.table - at.y))
  mixed = mixed.mix(white, air.cover(abs(at.y - soil.table) - 0.05) * 0.7)

  // A skin of sand covers the beaches, and fades into the blue as it goes down.
  skin = air.cover(under - 0.45 - noise(at * 1.3) * 0.35) * smoothstep(-2, 0, stage.offshore(at.x))
  mixed.mix(brine.mix(sand * air.light(), exp(-max(at.y, 0) / 5)), skin)
}

fn soil_color(at: Vec2, soil: Soil, air: Air) -> Rgb {
  top = stage.surface(at.x)
  inland = smoothstep(-2.8, -5, stage.offshore(at.x))
  ragged = at.y - top + (noise(at * vec2(1.1, 2)) - 0.5) * 0.6
  earth = sand.mix(loam, smoothstep(1.9, 1.0, ragged) * inland) * (0.92 + noise(at * 9) * 0.14)

  // Damp soil is darker, and threads of water run down through it.
  layer = saturate((at.y - top) / max(soil.table - top, 0.1)) * 2
  damp = mix(mix(soil.damp.x, soil.damp.y, saturate(layer)), soil.damp.z, saturate(layer - 1))
  trickle = smoothstep(0.72, 0.9, noise(vec2(at.x * 4.5, at.y * 1.2 - air.time * 1.3)))
  wetted = earth.mix(earth * wet_tint, damp).mix(shallow_sweet, trickle * damp * 0.8)

  turf = air.cover(at.y - top - (0.35 + noise(vec2(at.x * 3, 0)) * 0.35) * inland + air.pixel)
  wetted.mix(grass.mix(straw, air.parched) * air.light(), turf)
}

fn water_color(at: Vec2, field: GpuField, air: Air) -> Rgb {
  grams = field.salinity_at(at)
  shimmer = noise(at * 0.22 + vec2(air.time * 0.1, 0)) + noise(at * 0.37 - vec2(0, air.time * 0.16))
  sweet = deep_sweet.mix(shallow_sweet, exp(-max(at.y + 2, 0) / 9)) * (0.9 + shimmer * 0.13)
  tint = sweet
    .mix(tainted, smoothstep(0.05, F32(salt_limit), grams) * 0.8)
    .mix(brackish, smoothstep(F32(salt_limit) - 0.3, F32(salt_limit) + 0.6, grams))
    .mix(salty, smoothstep(2, 16, grams))
    .mix(brine.mix(abyss, smoothstep(8, 42, at.y)), smoothstep(12, 35, grams))

  // A white line marks the salt limit.
  slope = vec2(
    field.salinity_at(at + vec2(0.1, 0)) - grams,
    field.salinity_at(at + vec2(0, 0.1)) - grams,
  ) * 10
  tint.mix(white * 1.2, air.cover(abs(grams - F32(salt_limit)) / max(slope.length(), 0.01) - 0.06))
}

// Stones are the cells of a Voronoi pattern. This gives how far inside one a point is, from 0 in
// the gaps to 1, and how light the stone is there.
fn rubble(at: Vec2) -> (F32, F32) {
  var nearest: F32 = 9, crowding: F32 = 0, shade: F32 = 0
  for i in -1..=1 {
    for j in -1..=1 {
      corner = at.map(floor) + vec2(F32(i), F32(j))
      luck = random((corner.x * 57 + corner.y * 1131 + 90_000).to_int_clamped(0, 1_000_000))
      offset = corner + vec2(luck, fract(luck * 97)) * 0.8 + 0.1 - at
      distance = offset.length()
      crowding += exp(distance * -9)
      if distance < nearest {
        (nearest, shade) = (distance, fract(luck * 13) * 0.7 + offset.y * 0.6)
      }
    }
  }

  (smoothstep(0.62, 0.74, exp(nearest * -9) / crowding), shade)
}
