// What the player is holding, pointing at and has selected. A gesture is a press in the picture or
// a slide in a well's panel, and `Ending` lists the ways in which one ends.
import page { Rect }
import shading { Vec2, vec2 }
import ../game
import ../rules/barn { Shortfall }
import ../rules/challenge { price_of }
import ../rules/layout { PlotId }
import ../rules/plots { Plot }
import ../rules/well { Depth, Well, max_depth, min_depth }
import ../scene/stage { metre }
import ./news
import ./prices
import ./questions

pub table Tool | label: Str | purpose: Str {
  well         | "Well"     | "Pumps from the lens to the nearest gardens"
  cistern      | "Cistern"  | "Saves rain for the garden beside it, so that its pump can ease off"
  pond         | "Pond"     | "Soaks runoff into the lens before it's lost to the sea"
}

fn Tool.builds(self, depth: Depth) -> Plot {
  match self {
    :well => :well(Well(depth, 0))
    :cistern => :cistern
    :pond => :pond
  }
}

// What a press in the picture is doing. A dragged well has its foot `to_foot` below the pointer.
type Grip = open | placing(from: Vec2, at: Vec2) | dragging(well: PlotId, to_foot: F32)

// A click may slip sideways by this many columns, and still mean the plot that it began on.
const slip = 2

pub var tool = Tool.well
pub var selected: PlotId? = none
pub var camera = stage.camera(vec2(1280, 800), 0, 800)
var grip = Grip.open

// Where the pointer is while it has no grip.
var hover: Vec2? = none

// In a challenge, the depth that a well is being dragged or slid to. It's only a preview.
pub var trial: (PlotId, Depth)? = none

// The ids of the pointers that are down on the picture.
pub var pressed = Set<Int>()

// The well that a press took hold of, as it was then. A mouse and a finger can each hold one, by
// the `:grip` or by a `:slider`.
var starts = Map<Part, (PlotId, Well)>()

// What a + builds.
pub live usual = @tool.builds(4)

pub live plan = if game.is_over {
  none
} else {
  planned(@hover, @tool, @grip, game.session.island.plots)
}

// What's drawn faintly: a well at the depth that it's being tried at, or else the plan. Only a
// challenge has a `price`.
pub data Preview { id: PlotId, plot: Plot, price: Size? }

pub live preview: Preview? = if @trial is some((id, depth)) {
  Preview { id, plot: :well(Well(depth, 0)), price: game.challenge?.price_of_depth(id, depth) }
} else if @plan is some((id, plot)) {
  Preview { id, plot, price: game.challenge.map(_ => price_of(plot)) }
} else {
  none
}

// What would be built if the pointer were let go now.
fn planned(hover: Vec2?, tool: Tool, grip: Grip, built: [Plot]) -> (PlotId, Plot)? {
  if grip is :dragging(..) { return none }
  at = if grip is :placing(_, now) { now } else { try hover }
  if not stage.is_in_ground(at) { return none }
  x = if grip is :placing(from, _) and (at.x - from.x).abs() < slip { from.x } else { at.x }
  id = try stage.plot_near(vec2(x, at.y))
  if built[id] != :empty { return none }
  (id, tool.builds(depth_at(at.y)))
}

fn depth_at(y: F32) -> Depth { (y / metre).round().to_int_clamped(min_depth, max_depth) }

// Frames the picture so that the wells are in the `clearing` that the panels leave. The margins are
// for half of a label, and a little ground under a foot.
pub fn fit(canvas: Rect, clearing: Rect) {
  top = F32(clearing.y - canvas.y)
  size = vec2(F32(canvas.width), F32(canvas.height))
  @camera = stage.camera(size, top + 18, top + F32(clearing.height) - 6)
}

pub fn pick_up(chosen: Tool) { @tool = chosen }

fn select(id: PlotId?) {
  @selected = id
  end(if @grip is :dragging(..) { :selected_mid_drag } else { :selected })
}

pub fn deselect() { select(none) }

// Selects a plot, and builds on it first if it's empty. This needs no pointer.
pub fn use_on(id: PlotId) { build(id, @usual) }

fn build(id: PlotId, plot: Plot) {
  select(id)
  game.build(id, plot) catch shortfall { refuse(shortfall) }
}

pub fn try_depth(id: PlotId, depth: Depth) {
  // A slider that's held goes on sliding behind a question.
  if game.is_over or questions.is_open { return }
  if game.challenge is none { game.drag(id, depth) } else { @trial = (id, depth) }
}

// A press has begun somewhere on the page.
pub fn note_press(is_on_slider: Bool) {
  _ = @starts.swap_remove(:slider)
  if is_on_slider and @selected is some(id) and game.session.island.plots[id] is :well(well) {
    @starts[:slider] = (id, well)
  }
}

fn refuse(shortfall: Shortfall) {
  news.warn("That can't be paid for. {prices.lack(shortfall.baskets)}")
}

// ## How a gesture ends

// What becomes of the move that's under way. A change of depth is still a preview in a challenge,
// and in free play the well has already moved.
pub type Fate =
  | built      // What's planned is built.
  | made       // The preview is paid for, and the move is over.
  | stopped    // The preview goes, and the move is over, with the well wherever it is.
  | suspended  // The preview goes, but the move isn't over yet.
  | restored   // A well goes back to its start, if what was holding it is dropped.

// What an ending can drop, so that it has no more effect.
pub type Part =
  | grip     // The press in the picture, with its plan or its well's start.
  | slider   // The start of the well whose slider was pressed.
  | hover    // The preview under a mouse that's only pointing.
  | pressed  // The pointers that are down, since a dialog may keep their lifting from the picture.

// An ending keeps whatever it doesn't drop.
pub table Ending    | fate: Fate | drops: List<Part> {
  press_let_go      | :built     | [:grip]
  drag_let_go       | :made      | [:grip]
  slider_let_go     | :made      | []

  // The slider has lost the focus while a key was down, or its touch was canceled.
  slider_left       | :stopped   | []

  // The browser has taken a slider's finger to scroll, and a second finger may yet call it off.
  slider_taken      | :suspended | []

  // A slider that goes away with its panel is never heard to be let go, but a drag carries on.
  selected          | :stopped   | [:slider]
  selected_mid_drag | :suspended | [:slider]

  // The picture has lost its pointer, or has more than one.
  interrupted       | :restored  | [:grip, :hover]
  second_finger     | :restored  | [:slider, :grip, :hover]
  undo              | :stopped   | [:slider, :grip, :pressed]
  challenge_over    | :stopped   | [:grip, :hover, :pressed]
}

pub fn end(ending: Ending) {
  match ending.fate {
    :built => if @plan is some((id, plot)) { build(id, plot) }
    :made => make_move()
    :stopped => stop_move()
    :suspended => @trial = none
    :restored => for part in ending.drops { restore(part) }
  }

  for part in ending.drops { drop(part) }
}

fn make_move() {
  if @trial is some((id, depth)) {
    game.set_depth(id, depth) catch shortfall { refuse(shortfall) }
  }

  stop_move()
}

fn stop_move() {
  @trial = none
  game.let_go()
}

fn restore(holder: Part) {
  (id, start) = copy @starts.get(holder) else return
  if holder == :slider { game.set_rate(id, start.rate) }
  if game.challenge is none { game.drag(id, start.depth) }
  stop_move()
}

fn drop(part: Part) {
  _ = @starts.swap_remove(part)
  match part {
    :grip => @grip = :open
    :slider => {}
    :hover => @hover = none
    :pressed => @pressed.clear()
  }
}

task end_with_challenge {
  run while game.is_over

  end(:challenge_over)
}

// ## The pointer in the picture

// `x` and `y` are in pixels from the window's top left corner.
fn place_at(x: F64, y: F64) -> Vec2 {
  canvas = page.rect("canvas") else panic("the picture is always there")
  across = vec2(
    F32((x - canvas.x) / max(canvas.width, 1.0)),
    F32((y - canvas.y) / max(canvas.height, 1.0)),
  )
  @camera.top_left + across * @camera.size
}

fn pointed_at(event: PointerEvent) -> Vec2 { place_at(event.client_x, event.client_y) }

// The part of the picture that a click is on.
pub data Spot { plot: PlotId?, is_in_ground: Bool }

pub fn spot_at(x: F64, y: F64) -> Spot {
  at = place_at(x, y)
  Spot { plot: stage.plot_near(at), is_in_ground: stage.is_in_ground(at) }
}

pub fn note_pointer(id: Int) { @pressed.add(id) }

pub fn press(event: PointerEvent) {
  // The last press may never have been heard to end.
  drop(:grip)
  at = pointed_at(event)
  (@grip, @hover) = (:placing(at, at), none)
  near = stage.plot_near(at)
  is_open_sky =
    not stage.is_in_ground(at) and near is some(id) and game.session.island.plots[id] == :empty
  select(if is_open_sky { none } else { near })
  if @selected is some(id) and game.session.island.plots[id] is :well(well) {
    @grip = :dragging(id, F32(well.depth) * metre - at.y)
    @starts[:grip] = (id, well)
  }
}

pub fn move(event: PointerEvent) {
  // A pointer that's down without a grip will build nothing, so it gets no preview.
  if @grip == :open {
    is_hovering = @pressed.is_empty() and not event.touch and event.pressure == 0.0
    @hover = if is_hovering { pointed_at(event) } else { none }
    return
  }

  if not @pressed.has(event.id) { return }
  at = pointed_at(event)
  if @grip is :placing(from, _) { @grip = :placing(from, at) }
  if @grip is :dragging(id, to_foot) { try_depth(id, depth_at(at.y + to_foot)) }
}

// Building waits until now, so that a finger that only scrolls the picture builds nothing.
pub fn release(event: PointerEvent) {
  if not @pressed.swap_remove(event.id) or @grip == :open { return }
  at = pointed_at(event)
  if @grip is :placing(from, _) {
    @grip = :placing(from, at)
    end(:press_let_go)
  } else {
    end(:drag_let_go)
  }

  @hover = at
}

// The pointer has left the picture, or the browser has taken it, as it does to scroll.
pub fn leave(event: PointerEvent) {
  _ = @pressed.swap_remove(event.id)
  if @pressed.is_empty() { end(:interrupted) }
}
