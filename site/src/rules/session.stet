// An island that's being played, freely or as a challenge. A challenge charges for moves and counts
// what each day gives, and leaves the water to the island.
import ./barn { Barn }
import ./challenge { Challenge, Mode }
import ./island { Island }
import ./layout { PlotId }
import ./lens
import ./plots { Plot, rest_days }
import ./weather { days_a_year }
import ./well { Depth, Rate }

pub type Session { pub readonly island: Island, pub readonly mode: Mode }
  claim @mode.fits(@island.day, @island.harvests, @island.baskets, @island.plots)

pub type Kind = free_play | challenge

pub fn Session.new(kind: Kind) -> Session {
  opening = opening_island()
  mode = if kind == :challenge { Mode.challenge(Challenge(opening.plots)) } else { Mode.free }
  Session { island: opening, mode }
}

// One well is deep and overworked, and the other is shallow and gentle, so that someone who only
// watches sees the difference within the first year.
pub fn opening_island() -> Island {
  var opening = Island()
  opening.sink_well(4, 11)
  opening.sink_well(8, 3)
  opening.set_rate(4, 8000)
  opening.build(7, :cistern)
  opening.build(2, :pond)
  opening
}

// A challenge that has been won or lost takes no move, and its time stands still.
pub fn Session.is_over(self) -> Bool {
  @mode is :challenge(playing) and playing.barn.outcome() is not none
}

// The barn of the challenge that's being played, or that this island was carried on from.
pub fn Session.barn(self) -> Barn? {
  match @mode {
    :free => none
    :challenge(playing) => playing.barn
    :carried_on(ended) => ended
  }
}

pub fn Session.carry_on(edit self) {
  if @is_over() and @mode is :challenge(ended) { @mode = :carried_on(ended.barn) }
}

// ## Saving

pub fn Session.to_save(self) -> Text { @island.to_save(mode: @mode) }

pub fn Session.from_save(text: Str) -> Session? {
  (found, mode) = try Island.from_save(text)
  Session { island: found, mode }
}

// ## Moves

pub fn Session.build(edit self, id: PlotId, plot: Plot) {
  if @is_over() or @island.plots[id] != :empty { return }
  if edit @mode is :challenge(playing) { playing.pay_to_build(id, plot) }
  @island.build(id, plot)
}

pub fn Session.set_depth(edit self, id: PlotId, depth: Depth) {
  if @is_over() or @island.plots[id] is not :well(_) { return }
  if edit @mode is :challenge(playing) { playing.pay_for_depth(id, depth) }
  @island.set_depth(id, depth)
}

pub fn Session.set_rate(edit self, id: PlotId, rate: Rate) {
  if not @is_over() { @island.set_rate(id, rate) }
}

pub fn Session.clear(edit self, id: PlotId) {
  if @is_over() { return }
  if edit @mode is :challenge(playing) { playing.lose_hole(id) }
  @island.clear(id)
}

// ## Time

pub fn Session.pass_day(edit self) {
  if @is_over() { return }
  @island.pass_day()
  if edit @mode is :challenge(playing) {
    has_year_ended = @island.day % days_a_year == 0
    picked = if has_year_ended {
      @island.harvests[playing.barn.record.size]
    } else {
      @island.baskets
    }

    // Only a plot whose well has shut today has the whole of its rest left.
    shut_offs = @island.rests.count(rest => rest == rest_days)
    playing.barn.enter_day(picked - playing.barn.picked, shut_offs)
    if has_year_ended { playing.barn.hold_feast(lens.sweet_litres(@island.ledger)) }
  }
}
