// The picture's geometry. x is in columns, and y runs down from sea level in units of the same
// size.
import shading { Camera2d, Vec2, abs, noise, sin, smoothstep, vec2 }
import ../rules/layout { PlotId, columns, plot_column }
import ../rules/well { max_depth }

// A metre of depth is drawn this tall. The water table stands only a few hands above the sea, so
// its height is stretched further.
pub const metre: F32 = 1.4
pub const water_table_metre: F32 = 4

pub const middle: F32 = F32(columns / 2)

// From the middle of the island to the water's edge.
pub const half_width: F32 = 42

// A well's label is this far above the ground.
pub const label_height: F32 = 11.2

// The y of the middle of the highest label, and of the deepest foot.
const highest_label: F32 = -5.7 - label_height
const deepest_foot: F32 = F32(max_depth) * metre

// Shows the whole island on a canvas of any `size`. The picture shifts, and if need be shrinks, to
// keep every well between `top` and `bottom`, from its label to its foot. These are all in pixels.
pub fn camera(size: Vec2, top: F32, bottom: F32) -> Camera2d {
  whole = min(size.x / 112, size.y / 64)
  scale = max(min(whole, (bottom - top) / (deepest_foot - highest_label)), 1)
  sea_level = max(min(size.y * 0.43, bottom - deepest_foot * scale), top - highest_label * scale)
  Camera2d { top_left: vec2(middle - size.x / scale / 2, -sea_level / scale), size: size / scale }
}

pub fn offshore(x: F32) -> F32 { abs(x - middle) - half_width }

// The top of the ground: grass, then beach, then the sea floor.
pub fn surface(x: F32) -> F32 {
  out = offshore(x)
  if out > 0 {
    return out * (0.5 + out * 0.075) + (noise(vec2(x * 0.6, 0)) - 0.5) * min(out * 0.25, 1.5)
  }

  inland = 1 - max(1 + out / 5.5, 0).powi(2)
  -inland * (4.2 + 1.3 * smoothstep(0, -half_width, out) + 0.12 * sin(x * 0.4))
}

pub fn is_in_ground(at: Vec2) -> Bool { at.y >= surface(at.x) }

pub fn ground_at(x: F32) -> Vec2 { vec2(x, surface(x)) }

pub fn plot_place(plot: PlotId) -> Vec2 { ground_at(F32(plot_column(plot)) + 0.5) }

// The plot that's above or below a place. There's none for the open sky or the sea.
pub fn plot_near(at: Vec2) -> PlotId? {
  if at.y < -16 or offshore(at.x) > 0 { return none }
  ((at.x - F32(layout.west_shore)) / F32(layout.holding_width / 2)).to_int_clamped(
    0,
    layout.plot_count - 1,
  )
}
