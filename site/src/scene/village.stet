// The palms, huts and barn behind the gardens, and the people who tend them. None of it has any
// state.
import shading { Rgb, Vec2, abs, direction, random, sin, smoothstep, srgb, vec2, white }
import ../rules/barn { Barn, feast }
import ../rules/garden { Garden }
import ../rules/layout { garden_column }
import ../rules/weather { days_a_year }
import ./air { Air }
import ./palette { iron, thatch, timber }
import ./sketch { Sketch }
import ./stage { ground_at }

const forest = srgb(0x1d6b62)
const dry_forest = srgb(0x5c7048)
const haze = srgb(0x9fd3d6)
const barn_red = srgb(0xc2452d)
const skin = srgb(0xa9683f)

const clothes: [Rgb; _] = [
  srgb(0xff5d5d), srgb(0xffffff), srgb(0xffc83d), srgb(0xff8ad0), srgb(0x6fd0ff),
]

// Each palm's x, its height, and how far it leans.
const palms: [(F32, F32, F32); _] = [
  (12.6, 10, -4.5), (16, 11.5, -1.5), (23, 9, 1.5), (33, 11, -1), (40, 9.5, 1.2), (52, 11, 0.8),
  (56, 8.5, 1.6), (66, 9.5, -1.4), (70, 12, 0.8), (83, 11, 1.2), (88, 9, 2), (91.6, 9, 5),
]

// Things farther back are paler, so that the gardens stand out in front.
pub fn sketch_backdrop(edit sketch: Sketch, air: Air) {
  green = forest.mix(dry_forest, air.parched)
  thicket(edit sketch, 4.2, green.mix(haze, 0.3), 0)
  for (x, height, lean) in palms {
    sketch.origin = ground_at(x)
    palm(
      edit sketch,
      vec2(lean + sin(air.time * 0.9 + x) * 0.2 + air.rain * 1.2, -height),
      green,
      air,
    )
  }

  for x in [F32(27.5), 42.5, 59.5, 63.5] {
    sketch.origin = ground_at(x) - vec2(0, 1.9 + sin(x) * 0.4)
    hut(edit sketch)
  }

  thicket(edit sketch, 3, green, 100)
}

fn thicket(edit sketch: Sketch, height: F32, green: Rgb, seed: Int) {
  for bush in 0..42 {
    x = 16.5 + F32(bush * 11 % 42) * 1.73
    luck = random(seed + bush)
    tall = height * (0.7 + luck * 0.7) * min(stage.offshore(x) / -11, 1)
    sketch.origin = ground_at(x)
    sketch.dome(
      vec2(0, 0.15),
      vec2(0, -tall),
      1.7 + luck * 0.6,
      green * (0.85 + random(seed + bush + 50) * 0.3),
    )
  }
}

fn palm(edit sketch: Sketch, crown: Vec2, green: Rgb, air: Air) {
  var joint = Vec2.zero()
  for ring in 1..=7 {
    part = F32(ring) / 7
    next = vec2(crown.x * part * (1.7 - part * 0.7), crown.y * part)
    sketch.limb(joint, next, 0.27 - part * 0.12, 0.3 - part * 0.12, timber.mix(haze, 0.18))
    joint = next
  }

  for frond in 0..9 {
    angle = F32(frond) * 0.43 - 3.3 + sin(air.time * 1.4 + crown.y + F32(frond)) * 0.06
    bend = crown + direction(angle) * 1.6
    tip = bend + direction(angle) * 1.5 + vec2(air.rain * 0.6, 1)
    color = (green * (1.3 + F32(frond % 3) * 0.25)).mix(haze, 0.06)
    sketch.limb(crown, bend, 0.08, 0.26, color)
    sketch.leaf(bend.mix(tip, -0.2), tip, 0.32, color)
  }

  for side in [F32(-0.22), 0.22] { sketch.dot(crown + vec2(side, 0.3), 0.24, timber) }
}

fn hut(edit sketch: Sketch) {
  sketch.plank(vec2(0, 0.1), vec2(0, -2.4), 1.6, 1.6, (timber * 1.8).mix(haze, 0.15))
  sketch.dome(vec2(0.6, 0.1), vec2(0.6, -1.7), 0.5, iron)
  sketch.plank(vec2(0, -2.1), vec2(0, -3.3), 2.4, 1.3, (thatch * 0.8).mix(haze, 0.2))
  sketch.plank(vec2(0, -3.1), vec2(0, -4.7), 1.7, 0.15, thatch.mix(haze, 0.2))
}

pub type Mood = everyday | feasting | hungry

// The village shows how a year ended for this many days of the next.
const mood_days = 60

pub fn mood(barn: Barn?, day: Int) -> Mood {
  counted = barn else return :everyday
  entry = counted.record.last() else return :everyday
  if day % days_a_year >= mood_days { return :everyday }
  if entry.is_hungry { :hungry } else { :feasting }
}

// The shelves hold the 12 baskets that can be kept, and a full harvest as well.
const shelves = 6
const shelf_width = 9

// The barn stands on stilts behind the taro, with its front open. Each basket has its place on the
// shelves, and a pale dot marks each one that this year's feast still lacks.
pub fn sketch_barn(edit sketch: Sketch, barn: Barn, mood: Mood, air: Air) {
  sketch.origin = ground_at(52) - vec2(0, 4.2)
  for x in [F32(-2.7), 2.7] { sketch.line(vec2(x, 0), vec2(x * 1.1, 4.2), 0.16, timber) }
  sketch.plank(vec2(0, 0.3), vec2(0, -4.6), 3.15, 3.15, barn_red)
  sketch.plank(vec2(0, 0), vec2(0, -4.4), 2.9, 2.9, timber * 0.25)
  for place in 0..shelves * shelf_width {
    at = vec2(
      F32(place % shelf_width - shelf_width / 2) * 0.62,
      F32(place / shelf_width) * -0.7 - 0.35,
    )
    if place < barn.baskets {
      sketch.dot(at - vec2(0, 0.06), 0.24, clothes[2])
      sketch.dome(at, at + vec2(0, 0.33), 0.3, timber * 3)
    } else if place < feast(barn.year()) {
      sketch.dot(at, 0.09, haze)
    }
  }

  sketch.plank(vec2(0, -4.4), vec2(0, -6.4), 3.7, 0.3, thatch)
  if mood == :feasting { bunting(edit sketch, air) }
}

// Strings of flags run from the barn's ridge down over the village.
fn bunting(edit sketch: Sketch, air: Air) {
  for side in [F32(-1), 1] {
    var knot = vec2(0, -6.4)
    for flag in 1..=14 {
      part = F32(flag) / 14
      next = vec2(side * part * 17, part * (2 - part) * 5 - 6.4)
      sketch.line(knot, next, 0.04, white)
      sketch.plank(
        next,
        next + vec2(sin(air.time * 3 + F32(flag)) * 0.2, 1),
        0.42,
        0.02,
        clothes[flag % 5],
      )
      knot = next
    }
  }
}

// A gardener walks the rows, and carries a basket after each picking. When the garden has wilted
// there's nothing to do but sit. After a feast they all dance, and after a hungry year they sit and
// think of their empty bowls.
pub fn sketch_gardeners(edit sketch: Sketch, gardens: [Garden], mood: Mood, air: Air) {
  for id, garden in gardens {
    energy: F32 = match mood {
      :everyday => smoothstep(0.2, 0.6, F32(garden.vigour))
      :feasting => 1
      :hungry => 0
    }

    stroll = sin(air.time * 0.3 + F32(id) * 2.3) * 3 * energy
    sketch.origin = ground_at(F32(garden_column(id)) + stroll + (1 - energy) * 3.6)
    if mood == :feasting { sketch.origin.y -= abs(sin(air.time * 5 + F32(id))) * 1.1 }
    hip = vec2(0, -0.45 - energy * 0.4)
    for side in [F32(-1), 1] {
      sketch.line(hip, vec2(sin(stroll * 5) * 0.3 * side + (1 - energy) * 0.5, 0.2), 0.09, skin)
    }

    sketch.limb(hip, hip - vec2(0, 0.6), 0.32, 0.22, clothes[id])
    sketch.dot(hip - vec2(0, 1.05), 0.24, skin)
    sketch.plank(hip - vec2(0, 1.15), hip - vec2(0, 1.5), 0.55, 0.05, thatch * 1.3)
    match mood {
      :everyday => if garden.ripeness < 0.4 and energy == 1 {
        basket(edit sketch, hip - vec2(0, 1.9), clothes[2])
      }
      :feasting => {
        for side in [F32(-1), 1] {
          sketch.line(hip - vec2(0, 0.6), hip + vec2(side * 0.6, -1.9), 0.09, skin)
        }

        basket(edit sketch, hip - vec2(0, 2.3), clothes[2])
      }
      :hungry => empty_bowl(edit sketch, hip - vec2(2.4, 2.2))
    }
  }
}

// It's in a bubble of thought.
fn empty_bowl(edit sketch: Sketch, at: Vec2) {
  sketch.dot(at + vec2(1.5, 0.6), 0.2, white * 1.5)
  sketch.dot(at, 1.15, white * 1.5)
  sketch.dome(at - vec2(0, 0.15), at + vec2(0, 0.6), 0.8, timber * 2)
  sketch.line(at + vec2(-0.66, -0.17), at + vec2(0.66, -0.17), 0.15, iron)
}

fn basket(edit sketch: Sketch, at: Vec2, fruit: Rgb) {
  for x in [F32(-0.3), 0.3, 0] { sketch.dot(at + vec2(x, abs(x) * 0.4 - 0.18), 0.22, fruit) }
  sketch.dome(at, at + vec2(0, 0.5), 0.6, timber * 2)
}
