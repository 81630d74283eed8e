// What the player is holding, pointing at and has selected.
import page { Rect }
import shading { Vec2, vec2 }
import ../game
import ../rules/barn { Shortfall }
import ../rules/layout { PlotId }
import ../rules/plots { Plot }
import ../rules/well { Depth, Well, max_depth, min_depth }
import ../scene/stage { metre }
import ./news
import ./prices
import ./questions

pub table Tool | label: Str | purpose: Str {
  well         | "Well"     | "Pumps from the lens to the nearest gardens"
  cistern      | "Cistern"  | "Saves rain for the garden beside it, so that its pump can ease off"
  pond         | "Pond"     | "Soaks runoff into the lens before it's lost to the sea"
}

fn Tool.builds(self, depth: Depth) -> Plot {
  match self {
    :well => :well(Well(depth, 0))
    :cistern => :cistern
    :pond => :pond
  }
}

// A well that's being dragged began at the depth `from`, with its foot `to_foot` below the pointer.
type Grip = open | placing(from: Vec2) | dragging(well: PlotId, from: Depth, to_foot: F32)

// A click may slip sideways by this many columns, and still mean the plot that it began on.
const slip = 2

pub var tool = Tool.well
pub var selected: PlotId? = none
pub var camera = stage.camera(vec2(1280, 800), 0, 800)
var pointer: Vec2? = none
var grip = Grip.open

// In a challenge, the depth that a well is being dragged or slid to. It's only a preview.
pub var trial: (PlotId, Depth)? = none

// The ids of the pointers that are down on the picture. Only one that's alone gets a grip.
var pressed = Set<Int>()

// If the latest press began on a slider, its well as it was then.
var slid: (PlotId, Well)? = none

// What a + builds.
pub live usual = @tool.builds(4)

pub live plan = if game.is_over {
  none
} else {
  planned(@pointer, @tool, @grip, game.session.island.plots)
}

// What's drawn faintly, with its depth and its price.
pub live preview: (PlotId, Plot)? = if @trial is some((id, depth)) {
  (id, :well(Well(depth, 0)))
} else {
  @plan
}

// What would be built if the pointer were let go now.
fn planned(pointer: Vec2?, tool: Tool, grip: Grip, built: [Plot]) -> (PlotId, Plot)? {
  at = try pointer
  if not stage.is_in_ground(at) { return none }
  x = if grip is :placing(from) and (at.x - from.x).abs() < slip { from.x } else { at.x }
  id = try stage.plot_near(vec2(x, at.y))
  if built[id] != :empty or grip is :dragging(..) { return none }
  (id, tool.builds(depth_at(at.y)))
}

fn depth_at(y: F32) -> Depth { (y / metre).round().to_int_clamped(min_depth, max_depth) }

// Frames the picture so that the wells are in the `clearing` that the panels leave. The margins are
// for half of a label, and a little ground under a foot.
pub fn fit(canvas: Rect, clearing: Rect) {
  top = F32(clearing.y - canvas.y)
  size = vec2(F32(canvas.width), F32(canvas.height))
  @camera = stage.camera(size, top + 18, top + F32(clearing.height) - 6)
}

pub fn pick_up(chosen: Tool) { @tool = chosen }

// A slider that goes away is never heard to be let go, though a drag in the picture carries on.
fn select(id: PlotId?) {
  (@selected, @trial, @slid) = (id, none, none)
  if @grip is not :dragging(..) { game.let_go() }
}

pub fn deselect() { select(none) }

// Selects a plot, and builds on it first if it's empty. This needs no pointer.
pub fn use_on(id: PlotId) { build(id, @usual) }

fn build(id: PlotId, plot: Plot) {
  select(id)
  game.build(id, plot) catch shortfall { refuse(shortfall) }
}

pub fn try_depth(id: PlotId, depth: Depth) {
  // A slider that's held goes on sliding behind a question.
  if game.is_over or questions.is_open { return }
  if game.challenge is none { game.drag(id, depth) } else { @trial = (id, depth) }
}

pub fn let_go() {
  if @trial.take() is some((id, depth)) {
    game.set_depth(id, depth) catch shortfall { refuse(shortfall) }
  }

  game.let_go()
}

// Drops any preview. In free play the well has already moved, and stays where it is.
pub fn drop_trial() {
  @trial = none
  game.let_go()
}

// The browser has taken a slider's finger. In free play that move isn't over until it's lifted,
// since a second finger may yet call it off.
pub fn drop_preview() { @trial = none }

pub fn note_press(is_on_slider: Bool) {
  @slid = none
  if is_on_slider and @selected is some(id) and game.session.island.plots[id] is :well(well) {
    @slid = (id, well)
  }
}

// Puts back any well or slider that the latest press has dragged, and leaves it nothing to build.
pub fn call_off() {
  if @slid.take() is some((id, was)) {
    game.set_rate(id, was.rate)
    put_back(id, was.depth)
  }

  give_up()
}

fn put_back(id: PlotId, depth: Depth) {
  if game.challenge is none { game.drag(id, depth) }
  drop_trial()
}

// Ends a drag or a press that's under way, so that lifting the pointer makes no move.
pub fn loosen() {
  drop_trial()
  @pressed.clear()
  if @grip != :open { @pointer = none }
  (@grip, @slid) = (:open, none)
}

fn refuse(shortfall: Shortfall) {
  news.warn("That can't be paid for. {prices.lack(shortfall.baskets)}")
}

// `x` and `y` are in pixels from the window's top left corner.
fn place_at(x: F64, y: F64) -> Vec2 {
  canvas = page.rect("canvas") else panic("the picture is always there")
  across = vec2(
    F32((x - canvas.x) / max(canvas.width, 1.0)),
    F32((y - canvas.y) / max(canvas.height, 1.0)),
  )
  @camera.top_left + across * @camera.size
}

fn place_of(event: PointerEvent) -> Vec2 { place_at(event.client_x, event.client_y) }

// The part of the picture that a click is on.
pub data Spot { plot: PlotId?, is_in_ground: Bool }

pub fn spot_at(x: F64, y: F64) -> Spot {
  at = place_at(x, y)
  Spot { plot: stage.plot_near(at), is_in_ground: stage.is_in_ground(at) }
}

pub fn press(event: PointerEvent) {
  if event.button != 0 { return }
  @pressed.add(event.id)
  if @pressed.size > 1 {
    give_up()
    return
  }

  at = place_of(event)
  (@pointer, @grip) = (at, :placing(at))
  near = stage.plot_near(at)
  is_open_sky =
    not stage.is_in_ground(at) and near is some(id) and game.session.island.plots[id] == :empty
  select(if is_open_sky { none } else { near })
  if @selected is some(id) and game.session.island.plots[id] is :well(well) {
    @grip = :dragging(id, well.depth, F32(well.depth) * metre - at.y)
  }
}

pub fn move(event: PointerEvent) {
  // A pointer that's down without a grip will build nothing, so it gets no preview.
  if @grip == :open {
    is_hovering = @pressed.is_empty() and not event.touch and event.pressure == 0.0
    @pointer = if is_hovering { place_of(event) } else { none }
    return
  }

  if not @pressed.has(event.id) { return }
  at = place_of(event)
  @pointer = at
  if @grip is :dragging(id, _, to_foot) { try_depth(id, depth_at(at.y + to_foot)) }
}

// Building waits until now, so that a finger that only scrolls the picture builds nothing.
pub fn release(event: PointerEvent) {
  if not @pressed.swap_remove(event.id) { return }
  if @grip is :placing(_) {
    @pointer = place_of(event)
    if @plan is some((id, plot)) { build(id, plot) }
  }

  if @grip is :dragging(..) { let_go() }

  @grip = :open
}

// The pointer has left the picture, or the browser has taken it, as it does to scroll.
pub fn leave(event: PointerEvent) {
  _ = @pressed.swap_remove(event.id)
  if @pressed.is_empty() { give_up() }
}

// Builds nothing, and puts back a well that was being dragged.
fn give_up() {
  if @grip is :dragging(id, from, _) { put_back(id, from) }
  (@pointer, @grip) = (none, :open)
}

// The result opens over the picture, which may then never hear that the pointer was lifted.
task drop_all_at_the_end {
  run while game.is_over

  @pressed.clear()
  (@pointer, @grip, @trial) = (none, :open, none)
}
