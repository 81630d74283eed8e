// The moment that's being drawn. Everything is lit from it, which makes the parts look like one
// place.
import shading { Rgb, rgb, saturate, smoothstep }
import ../rules/weather

// `time` is in seconds, and `pixel` is the size of one in the picture's units. The rest run from 0
// to 1.
pub data Air {
  time: F32,
  pixel: F32,
  cloud: F32,
  rain: F32,
  storm: F32,
  parched: F32,
  rainbow: F32,
}

pub fn Air.new(day: F32, time: F32, pixel: F32) -> Air {
  // The grass remembers the last three months.
  lately = List.filled_by(18, step => weather.cloudiness(day - F32(step) * 5)).sum() / 18
  rain = weather.raininess(day)
  Air {
    time,
    pixel,
    cloud: weather.cloudiness(day),
    rain,
    storm: weather.storm(day),
    parched: smoothstep(0.5, 0.05, lately),
    rainbow: saturate(weather.raininess(day - 12) * 1.5 - rain * 2),
  }
}

pub fn Air.light(self) -> Rgb {
  rgb(1, 1, 0.98).mix(rgb(1.1, 0.99, 0.84), @parched).mix(rgb(0.56, 0.64, 0.74), @rain * 0.8)
}

// How much of a pixel a shape covers, given the distance to its edge, which is negative inside it.
pub fn Air.cover(self, distance: F32) -> F32 { saturate(0.5 - distance / @pixel) }
