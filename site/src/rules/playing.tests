// Helpers for tests that play an island by its rules, with no page.
import ./barn { Barn }
import ./layout { PlotId }
import ./session { Kind, Session }
import ./well { Depth, Rate, Well }

// The plots, by the gardens that they're beside.
pub const west_of_melons = 0
pub const east_of_melons = 1
pub const east_of_bananas = 3
pub const west_of_taro = 4
pub const east_of_taro = 5
pub const west_of_maize = 6
pub const east_of_maize = 7
pub const west_of_papayas = 8
pub const east_of_papayas = 9

pub fn barn_of(played: Session) -> Barn { played.barn() else panic("this is free play") }

pub fn pass(edit played: Session, days: Int) {
  for _ in 0..days { played.pass_day() }
}

// The opening island, left alone for this many days.
pub fn untouched(kind: Kind, days: Int) -> Session {
  var played = Session(kind)
  pass(edit played, days)
  played
}

// ## Random play

// With only three plots, random steps often meet on the same one.
pub type Site = PlotId where 3 <= it <= 5

// A barn can usually pay for a well that's this deep.
pub type Shallow = Depth where it <= 5

// A test that has no use for one of these skips it. Ruling it out by a `where` would keep long
// lists from being drawn.
pub type Action =
  | sink(Depth, Rate)
  | sink_shallow(Shallow)
  | cistern
  | pond
  | depth(Depth)
  | drag(through: Shallow, to: Depth)
  | rate(Rate)
  | clear
  | wait
  | undo

// Each action has the plot that it's taken on, which waiting and Undo ignore.
pub type CrowdedSteps = List<(Site, Action)> where it.size <= 30
pub type ScatteredSteps = List<(PlotId, Action)> where it.size <= 40

pub fn play(edit played: Session, id: PlotId, step: Action, days_a_wait: Int = 10) {
  match step {
    :sink(depth, rate) => played.build(id, :well(Well(depth, rate)))
    :sink_shallow(depth) => played.build(id, :well(Well(depth, 0)))
    :cistern => played.build(id, :cistern)
    :pond => played.build(id, :pond)
    :depth(depth) => played.set_depth(id, depth)
    :drag(through, to) => {
      played.drag(id, through)
      played.drag(id, to)
      played.let_go()
    }
    :rate(rate) => played.set_rate(id, rate)
    :clear => played.clear(id)
    :wait => pass(edit played, days_a_wait)
    :undo => played.undo()
  }
}
