// Draws the island. The scene only reads the rules' state, and keeps nothing on the GPU between
// frames, so losing the GPU loses none of the game.
import browser
import graphics
import shading { Camera2d, Rgb, Rgba, Vec2, black, transparent }
import ../rules/barn { Barn }
import ../rules/island { Island }
import ../rules/layout { PlotId, plot_count }
import ../rules/plots { Plot }
import ./air { Air }
import ./crops
import ./currents { Currents }
import ./field { Field, GpuField }
import ./ground
import ./sea
import ./sketch { Sketch }
import ./sky
import ./stage
import ./village
import ./wildlife
import ./works

// `day` has a fraction, and `time` is in seconds.
pub type Scene {
  field: Field,
  currents: Currents = Currents(),
  turns: List<F32> = List.filled(plot_count, 0),
  day: F32 = 0,
  time: F64 = 0.0,
}

pub fn Scene.new(island: Island) -> Scene { Scene { field: Field(island), day: F32(island.day) } }

pub fn Scene.follow(edit self, island: Island, day: F32, seconds: F64) {
  days = day - @day
  @day = day
  @time += seconds
  @field.ease_toward(Field(island), min(days, 1))
  @currents.drift(island.aquifer, days)

  // The harder a well is pumped, the faster its sails turn.
  for id, plot in island.plots {
    if days > 0 and plot is :well(well) {
      @turns[id] += F32(well.drawn.litres).sqrt() / 110 * F32(seconds)
    }
  }
}

// `preview` is drawn faintly. It's what a click would build, or a well at the depth that it's being
// dragged or slid to. Only a challenge has a `barn`.
pub fn Scene.draw(
  self,
  canvas: HTMLCanvasElement,
  camera: Camera2d,
  island: Island,
  barn: Barn?,
  preview: (PlotId, Plot)?,
) {
  frame = graphics.Frame.new(canvas)
  air = Air(@day, F32(@time), camera.size.y / F32(frame.height))
  field = @field.upload()
  sketch = @sketch(island, barn, preview, air)
  frame.render_to_screen(black, (edit pass) => {
    pass.camera = camera
    pass.fill(pixel => backdrop(pixel.position_2d(), field, air))
    sketch.draw(edit pass, air)
    if air.rain > 0 or air.storm > 0 {
      pass.fill_with_alpha(:alpha, pixel => foul_weather(pixel.position_2d(), air))
    }
  })
}

fn Scene.sketch(self, island: Island, barn: Barn?, preview: (PlotId, Plot)?, air: Air) -> Sketch {
  var sketch = Sketch()
  @currents.sketch_all(edit sketch)
  wildlife.sketch_all(edit sketch, air)
  village.sketch_backdrop(edit sketch, air)
  mood = village.mood(barn, island.day)
  if barn is some(stocked) { village.sketch_barn(edit sketch, stocked, mood, air) }
  crops.sketch_all(edit sketch, island.gardens, air)
  works.sketch_all(edit sketch, island, @turns, air)
  village.sketch_gardeners(edit sketch, island.gardens, mood, air)
  if preview is some((id, plot)) {
    sketch.opacity = 0.45
    works.sketch_plot(edit sketch, id, plot, island.ledger, 0, air)
  }

  sketch
}

// The layers go from far to near, and each is skipped where it can't show.
fn backdrop(at: Vec2, field: GpuField, air: Air) -> Rgb {
  land = air.cover(stage.surface(at.x) - at.y)
  var color = black
  if land < 1 {
    if at.y < sky.horizon + 1 { color = sky.color(at, air) }
    (far, near) = (air.cover(sky.horizon - at.y), air.cover(sea.level(at.x, air) - at.y))
    if far > 0 and near < 1 { color = color.mix(sea.distant_color(at, air), far) }
    if near > 0 { color = color.mix(sea.color(at, air), near) }
  }

  if land > 0 { color.mix(ground.color(at, field, air), land) } else { color }
}

fn foul_weather(at: Vec2, air: Air) -> Rgba {
  if at.y > stage.surface(at.x) { return transparent }
  if at.y < sea.level(at.x, air) - air.pixel { sky.rain(at, air) } else { sea.flood(at, air) }
}
