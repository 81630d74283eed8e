// The sky, its clouds and its rain.
import shading {
  Rgb, Rgba, Vec2, abs, cos, exp, floor, fract, noise, rgb, saturate, smoothstep, srgb, vec2, white,
}
import ./air { Air }

pub const horizon: F32 = -3

const zenith = srgb(0x2f8fdc)
const haze = srgb(0xd5f3f4)
const dust = srgb(0xffe0a3)
const storm = srgb(0x46597a)
const cloud_shade = srgb(0xb4cdea)
const far_land = srgb(0x5c9cae)
const sun = vec2(63, -22.5)

pub fn color(at: Vec2, air: Air) -> Rgb {
  low = exp((at.y - horizon) / (11 + air.parched * 12))
  var light = zenith.mix(haze.mix(dust, air.parched), saturate(low))
  from_sun = (at - sun).length()
  light += rgb(1, 0.75, 0.35) * (exp(-from_sun / (3.5 + air.parched * 4)) * 0.9)
  light = light.mix(rgb(1.2, 1.1, 0.8), smoothstep(2.4, 2.2, from_sun))
  light = light.mix(storm.mix(haze, low * 0.4), air.rain * 0.93)
  light = with_clouds(light, at, air)
  light = with_rainbow(light, at, air)

  hills = horizon + 2.6 - noise(vec2(at.x * 0.09, 7.7)) * 5 - noise(vec2(at.x * 0.4, 2)) * 0.7
  light.mix(far_land * air.light(), air.cover(hills - at.y) * 0.6)
}

// Rounded lumps upon lumps.
fn billows(at: Vec2) -> F32 {
  noise(at) * 0.62 + noise(at * 2.3 + 5) * 0.23 + noise(at * 5.1 + 9) * 0.1 + noise(at * 11) * 0.05
}

fn with_clouds(behind: Rgb, at: Vec2, air: Air) -> Rgb {
  bank = horizon - billows(vec2(at.x * 0.07 - air.time * 0.01, at.y * 0.1)) * 15 + 3
  far = behind.mix(
    white * air.light(),
    smoothstep(-0.15, 0.15, at.y - bank) * 0.45 * exp((bank - at.y) * 0.2),
  )

  drifted = vec2(at.x * 0.055 - air.time * 0.05, at.y * 0.13)
  cover = 0.33 + air.cloud * 0.14 + air.rain * 0.28 - smoothstep(-19, -8, at.y) * 0.7
  thickness = billows(drifted) + cover - 1
  sunlit = saturate(0.6 + (billows(drifted) - billows(drifted + vec2(0.08, -0.2))) * 5)
  bright = cloud_shade.mix(white, sunlit)
  dark = storm * (0.55 + sunlit * 0.9)
  far.mix(
    bright.mix(dark, saturate(air.rain * (0.8 + thickness * 2))),
    smoothstep(0, 0.035, thickness),
  )
}

fn with_rainbow(behind: Rgb, at: Vec2, air: Air) -> Rgb {
  across = ((at - vec2(36, 12)).length() - 33) / 1.7
  hue = rgb(cos(across * 2.6 - 1.9), cos(across * 2.6 - 0.2), cos(across * 2.6 + 1.7)) * 0.55 + 0.5
  behind.mix(hue, smoothstep(1.1, 0.5, abs(across)) * air.rainbow * 0.5)
}

// Slanting streaks, which are drawn over everything that stands on the land.
pub fn rain(at: Vec2, air: Air) -> Rgba {
  across = (at.x - at.y * 0.22) * 1.6
  lane = noise(vec2(floor(across) * 7, 1))
  along = at.y * 0.14 - air.time * (4 + lane * 2) + lane * 40
  is_falling = noise(vec2(floor(across) * 3, floor(along) * 3)) < air.rain * 0.8
  streak = air.cover(abs(fract(across) - 0.5) / 1.6 - 0.03) * smoothstep(0.6, 1, fract(along))
  haze.with_alpha(if is_falling { streak * 0.6 } else { 0 })
}
