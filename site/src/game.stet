// The state of the game, all the ways in which the page changes it, and its save in the browser.
import ./rules/island { Island }
import ./rules/layout { PlotId }
import ./rules/plots { Plot }
import ./rules/session { opening_island }
import ./rules/well { Depth, Rate }

pub table Speed | label: Str | days_a_second: F64 {
  paused        | "Pause"    | 0.0
  steady        | "Play"     | 6.0
  fast          | "Hurry"    | 24.0
}

const save_key = "island"
const days_between_saves = 30

// What the page found in the browser as it opened.
type Found = nothing | unusable | saved(Island)

var found = find_save()
pub var island = first_island(@found)
pub var speed = if @found is :saved(_) { Speed.paused } else { Speed.steady }
pub live was_save_unusable = @found is :unusable
pub var has_save_failed = false
pub var times_started_again = 0

// This tab's island as it was last loaded or saved, whatever other tabs have saved since.
var last_save: Text? = @island.to_save()

// How much of the next day has gone by.
var part_day = 0.0

fn find_save() -> Found {
  text = Storage.get(:local, save_key) else return :nothing
  if Island.from_save(text) is some((saved, _)) { :saved(saved) } else { :unusable }
}

fn first_island(stored: Found) -> Island {
  if stored is :saved(saved) { saved } else { opening_island() }
}

// A tab whose island hasn't changed leaves the save alone, since it may be another tab's.
fn save(latest: Island) {
  text = latest.to_save()
  if text == @last_save { return }
  if Storage.set(:local, save_key, text) { @last_save = text } else { @has_save_failed = true }
}

// A tab that's closed may hear either of these.
task save_on_leaving {
  loop {
    await Window.wait_for(["visibilitychange", "pagehide"])
    save(@island)
  }
}

// The prover wants an example of an island before it takes a claim about a var that holds one.
pub spec fn example_island() -> Island { opening_island() }

// Says that the date, the rests and the water that has come in are as they were, and the ledger
// carries on.
spec fn is_same_day(now: Island, was: Island) -> Bool {
  (now.day, now.ledger.rain, now.ledger.seawater) == (was.day, was.ledger.rain, was.ledger.seawater)
    and now.rests == was.rests
    and now.ledger.follows(was.ledger)
}

pub fn today() -> F32 { F32(F64(@island.day) + @part_day) }

pub fn advance(seconds: F64) {
  claim @island.day >= old @island.day and @island.ledger.follows(old @island.ledger)

  @part_day += seconds * @speed.days_a_second
  days = @part_day.to_int_clamped()
  @part_day -= F64(days)
  pass_days(edit @island, days)
}

fn pass_days(edit running: Island, days: Int) {
  claim running.day >= old running.day and running.ledger.follows(old running.ledger)

  for _ in 0..days {
    running.pass_day()
    if running.day % days_between_saves == 0 { save(running) }
  }
}

// This is the one function that puts another island in the place of the one that's being played.
pub fn start_again() {
  @island = opening_island()
  (@speed, @part_day, @last_save) = (:steady, 0.0, none)
  @times_started_again += 1
  save(@island)
}

pub fn set_speed(chosen: Speed) {
  claim is_same_day(@island, old @island)

  @speed = chosen
  if chosen == :paused { save(@island) }
}

pub fn build(id: PlotId, plot: Plot) {
  claim is_same_day(@island, old @island)

  @island.build(id, plot)
  save(@island)
}

pub fn set_depth(id: PlotId, depth: Depth) {
  claim is_same_day(@island, old @island)

  @island.set_depth(id, depth)
  save(@island)
}

pub fn set_rate(id: PlotId, rate: Rate) {
  claim is_same_day(@island, old @island)

  @island.set_rate(id, rate)
  save(@island)
}

pub fn clear(id: PlotId) {
  claim is_same_day(@island, old @island)

  @island.clear(id)
  save(@island)
}
