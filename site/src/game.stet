// The state of the game, all the ways in which the page changes it, and its save in the browser.
import ./rules/island { Island }
import ./rules/layout { PlotId }
import ./rules/plots { Plot }
import ./rules/session { Kind, Session }
import ./rules/well { Depth, Rate }

pub table Speed | label: Str | days_a_second: F64 {
  paused        | "Pause"    | 0.0
  steady        | "Play"     | 6.0
  fast          | "Hurry"    | 24.0
}

const save_key = "island"
const days_between_saves = 30

// What the page found in the browser as it opened.
type Found = nothing | unusable | saved(Session)

var found = find_save()

// Read the island through this. A live value for it would double the time that a frame takes.
pub var session = first_session(@found)
pub live challenge = if @session.mode is :challenge(playing) { some(playing) } else { none }
pub live is_over = @session.is_over()
pub var speed = if @found is :saved(_) { Speed.paused } else { Speed.steady }
pub live was_save_unusable = @found is :unusable
pub var has_save_failed = false
pub var times_started_again = 0
pub live is_first_visit = @found is not :saved(_) and @times_started_again == 0

// This tab's island as it was last loaded or saved, whatever other tabs have saved since.
var last_save: Text? = @session.to_save()

// How much of the next day has gone by.
var part_day = 0.0

fn find_save() -> Found {
  text = Storage.get(:local, save_key) else return :nothing
  if Session.from_save(text) is some(saved) { :saved(saved) } else { :unusable }
}

fn first_session(stored: Found) -> Session {
  if stored is :saved(saved) { saved } else { Session(:free_play) }
}

// A tab whose island hasn't changed leaves the save alone, since it may be another tab's.
fn save(latest: Session) {
  text = latest.to_save()
  if text == @last_save { return }
  if Storage.set(:local, save_key, text) { @last_save = text } else { @has_save_failed = true }
}

// A tab that's closed may hear either of these.
task save_on_leaving {
  loop {
    await Window.wait_for(["visibilitychange", "pagehide"])
    save(@session)
  }
}

// The prover wants an example of a session before it takes a claim about a var that holds one.
pub spec fn example_session() -> Session { Session(:free_play) }

// Says that the date, the rests and the water that has come in are as they were, and the ledger
// carries on.
spec fn is_same_day(now: Island, was: Island) -> Bool {
  (now.day, now.ledger.rain, now.ledger.seawater) == (was.day, was.ledger.rain, was.ledger.seawater)
    and now.rests == was.rests
    and now.ledger.follows(was.ledger)
}

spec fn is_later(now: Island, was: Island) -> Bool {
  now.day >= was.day and now.ledger.follows(was.ledger)
}

pub fn today() -> F32 { F32(F64(@session.island.day) + @part_day) }

pub fn advance(seconds: F64) {
  claim is_later(@session.island, old @session.island)

  @part_day += seconds * @speed.days_a_second
  days = @part_day.to_int_clamped()
  @part_day -= F64(days)
  pass_days(edit @session, days)
  if @session.is_over() { (@speed, @part_day) = (:paused, 0.0) }
}

fn pass_days(edit running: Session, days: Int) {
  claim is_later(running.island, old running.island)

  for _ in 0..days {
    running.pass_day()
    if running.island.day % days_between_saves == 0 { save(running) }
  }
}

// This is the one function that puts another island in the place of the one that's being played.
pub fn start_again(kind: Kind) {
  @session = Session(kind)
  @speed = if kind == :challenge { :paused } else { :steady }
  (@part_day, @last_save) = (0.0, none)
  @times_started_again += 1
  save(@session)
}

pub fn carry_on() {
  claim is_same_day(@session.island, old @session.island)

  @session.carry_on()
  save(@session)
}

pub fn set_speed(chosen: Speed) {
  claim is_same_day(@session.island, old @session.island)

  if @session.is_over() { return }
  @speed = chosen
  if chosen == :paused { save(@session) }
}

pub fn build(id: PlotId, plot: Plot) {
  claim is_same_day(@session.island, old @session.island)

  @session.build(id, plot)
  save(@session)
}

pub fn set_depth(id: PlotId, depth: Depth) {
  claim is_same_day(@session.island, old @session.island)

  @session.set_depth(id, depth)
  save(@session)
}

pub fn drag(id: PlotId, depth: Depth) {
  claim is_same_day(@session.island, old @session.island)

  @session.drag(id, depth)
  save(@session)
}

pub fn let_go() {
  claim is_same_day(@session.island, old @session.island)

  @session.let_go()
}

pub fn set_rate(id: PlotId, rate: Rate) {
  claim is_same_day(@session.island, old @session.island)

  @session.set_rate(id, rate)
  save(@session)
}

pub fn clear(id: PlotId) {
  claim is_same_day(@session.island, old @session.island)

  @session.clear(id)
  save(@session)
}

pub fn undo() {
  claim is_same_day(@session.island, old @session.island)

  @session.undo()
  save(@session)
}
