// Everything that stands, swims or flies is made of four simple shapes. The CPU lists them afresh
// for each frame, and one shader cuts them all out of quads.
import gpu
import graphics { RenderPass }
import shading { Quad, Rgb, Rgba, Vec2, abs, mix, saturate, sign, smoothstep, vec2 }
import ./air { Air }

// A limb has round ends, a plank has square ones, and a leaf has points. A dome is half an ellipse.
type Form = limb | plank | leaf | dome

// `start` and `end` are half of its width at `from` and at `to`.
data Shape { form: Form, from: Vec2, to: Vec2, start: F32, end: F32, color: Rgba }

// Places are measured from `origin`. Later shapes cover earlier ones.
pub type Sketch { shapes: List<Shape> = [], pub origin: Vec2 = Vec2.zero(), pub opacity: F32 = 1 }

pub fn Sketch.new() -> Sketch { Sketch {} }

fn Sketch.add(edit self, form: Form, from: Vec2, to: Vec2, start: F32, end: F32, color: Rgb) {
  if max(start, end) <= 0 { return }
  @shapes.push(Shape {
    form,
    from: @origin + from,
    to: @origin + to,
    start,
    end,
    color: color.with_alpha(@opacity),
  })
}

pub fn Sketch.limb(edit self, from: Vec2, to: Vec2, start: F32, end: F32, color: Rgb) {
  @add(:limb, from, to, start, end, color)
}

pub fn Sketch.line(edit self, from: Vec2, to: Vec2, radius: F32, color: Rgb) {
  @add(:limb, from, to, radius, radius, color)
}

pub fn Sketch.dot(edit self, at: Vec2, radius: F32, color: Rgb) { @line(at, at, radius, color) }

pub fn Sketch.plank(edit self, from: Vec2, to: Vec2, start: F32, end: F32, color: Rgb) {
  @add(:plank, from, to, start, end, color)
}

pub fn Sketch.leaf(edit self, from: Vec2, to: Vec2, radius: F32, color: Rgb) {
  @add(:leaf, from, to, radius, radius, color)
}

pub fn Sketch.dome(edit self, base: Vec2, crown: Vec2, radius: F32, color: Rgb) {
  @add(:dome, base, crown, radius, radius, color)
}

pub fn Sketch.draw(self, edit pass: RenderPass, air: Air) {
  pass.draw_quads(
    gpu.Buffer.of(@shapes),
    :alpha,
    shape => shape.quad(air),
    (pixel, shape) => shape.color_at(pixel.position_2d(), air),
  )
}

// A dot has no direction of its own, so it's given one.
fn Shape.axis(self) -> Vec2 { (@to - @from + vec2(0.0001, 0.0001)).normalize_or_zero() }

fn Shape.quad(self, air: Air) -> Quad {
  radius = max(@start, @end)
  reach = (@to - @from).length() / 2 + (if @form == :limb { radius } else { 0 })
  Quad {
    center: (@from + @to) / 2,
    across: @axis() * (reach + air.pixel),
    down: @axis().perpendicular() * (radius + air.pixel),
  }
}

fn Shape.color_at(self, at: Vec2, air: Air) -> Rgba {
  length = max((@to - @from).length(), 0.001)
  side = @axis().perpendicular()
  (along, across) = ((at - @from).dot(@axis()), (at - @from).dot(side))
  part = saturate(along / length)
  radius = max(mix(@start, @end, part), 0.001)
  beyond = abs(along - length / 2) - length / 2
  distance = match @form {
    :limb => vec2(max(beyond, 0), across).length() - radius
    :plank => max(beyond, abs(across) - radius)
    :leaf => max(beyond, abs(across) - radius * part * (1 - part) * (5.4 - part * 3))
    :dome => max(beyond, (vec2(along / length, across / radius).length() - 1) * min(length, radius))
  }

  // The side that faces the sun is lighter, and a leaf is creased down the middle.
  softness = if @form == :leaf { air.pixel } else { radius }
  sunward = (smoothstep(-softness, softness, across) - 0.5) * sign(side.dot(vec2(0.6, -0.8)))
  (@color.rgb() * air.light() * (1 + sunward * 0.36)).with_alpha(@color.a * air.cover(distance))
}
