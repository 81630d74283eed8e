// The sea: its surface out to the horizon, and a cut through it in front.
import shading { Rgb, Rgba, Vec2, abs, exp, noise, saturate, sin, smoothstep, srgb, vec2, white }
import ../rules/layout
import ../rules/soil
import ./air { Air }
import ./sky { horizon }
import ./stage

const lagoon = srgb(0x3aa9d8)
const open_water = srgb(0x1c5fb0)
const deep = srgb(0x171f5c)

// The y of the waves.
pub fn level(x: F32, air: Air) -> F32 {
  out = stage.offshore(x)
  swell = sin(out * 0.9 + air.time * 1.6) * 0.16 + sin(out * 2.1 + air.time * 2.3) * 0.06

  // A storm heaps the sea up, and rolls it over the west end of the island.
  flood_edge = F32(layout.west_shore + soil.flood_reach)
  breakers = 1 - abs(sin(x * 0.3 - air.time * 2.2))
  surge = air.storm * smoothstep(flood_edge + 14, flood_edge - 5, x) * (5.8 + breakers * 1.8)
  swell * (1 + air.rain * 1.5) - surge
}

// The part of a storm's surge that's over the land, where what it covers shows through.
pub fn flood(at: Vec2, air: Air) -> Rgba {
  color(at, air).with_alpha(
    air.cover(level(at.x, air) - at.y) * min(air.storm * 2, 0.8) * smoothstep(2, 0, at.y)
  )
}

pub fn distant_color(at: Vec2, air: Air) -> Rgb {
  nearness = saturate(1 - at.y / horizon)
  glint = noise(vec2(at.x * 0.9 + air.time * 0.3, at.y * 7))
    * noise(vec2(at.x * 0.6 - air.time * 0.4, at.y * 5))
  open_water
      .mix(lagoon * 1.3, 0.35 + nearness * 0.65)
      .mix(white, smoothstep(0.5, 0.65, glint) * 0.6)
    * air.light()
}

pub fn color(at: Vec2, air: Air) -> Rgb {
  depth = max(at.y - level(at.x, air), 0)
  water = deep.mix(open_water, exp(-depth / 11)).mix(lagoon, exp(-depth / 4) * 0.8)
  slant = at.x + at.y * 0.3
  rays = noise(vec2(slant * 0.5, air.time * 0.3)) * noise(vec2(slant * 1.3, air.time * 0.4 + 9))
  surf = exp(-abs(stage.offshore(at.x)) * 0.5) * noise(at * 3 + air.time) * 0.6
  (water + lagoon * (rays * exp(-depth / 9) * 0.5 * (1 - air.rain))).mix(
    white,
    air.cover(depth - 0.12 - surf) * 0.8,
  ) * air.light()
}
