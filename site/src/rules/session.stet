// An island that's being played, freely or as a challenge. A challenge charges for moves and counts
// what each day gives, and leaves the water to the island.
import ./barn { Barn, Shortfall }
import ./challenge { Challenge, Mode, worth_of }
import ./island { Island }
import ./layout { PlotId }
import ./lens
import ./moves { Move }
import ./plots { Plot, rest_days }
import ./stores
import ./weather { days_a_year }
import ./well { Depth, Rate }

// `last` is the move that can still be undone. `dragged` is a drag that hasn't been let go, while
// its well is away from where it began. It's kept apart, since the well may yet end up back there.
pub type Session {
  pub readonly island: Island,
  pub readonly mode: Mode,
  last: Move? = none,
  dragged: Move? = none,
}
  claim @mode.fits(@island.day, @island.harvests, @island.baskets, @island.plots)
  claim if @last is some(move) { move.fits(@island.day, @island.plots, @island.rests, @mode) }
  claim if @dragged is some(move) {
    @mode is not :challenge(_)
      and move.price == 0
      and move.was is :well(_)
      and @island.plots[move.plot] is :well(_)
  }
  // Free play never turns into a challenge, and keeps any Record as it is.
  claim every method {
    if old @mode is not :challenge(_) { @mode == old @mode }
  }
  // A challenge that has ended takes no move, and no day passes.
  claim every method except [carry_on] {
    if old @is_over() { identical(self, old self) }
  }
  // In a challenge, each move pays for exactly what it builds and digs.
  claim every method except [pass_day, carry_on, undo] {
    if old @mode is :challenge(was) {
      @mode is :challenge(now) and now.has_paid_for(@island.plots, was, old @island.plots)
    }
  }

// What the player or the clock can do to an island.
type Step =
  | build(PlotId, Plot)
  | set_depth(PlotId, Depth)
  | set_rate(PlotId, Rate)
  | clear(PlotId)
  | put_back(PlotId, Plot)
  | day

// An island after a step, with no challenge in sight. Each step that a session takes claims to give
// this island, whatever its mode, so a challenge's water is free play's.
spec fn after(before: Island, step: Step) -> Island {
  var bare = before
  match step {
    :build(id, plot) => bare.build(id, plot)
    :set_depth(id, depth) => bare.set_depth(id, depth)
    :set_rate(id, rate) => bare.set_rate(id, rate)
    :clear(id) => bare.clear(id)
    :put_back(id, plot) => if plot.is_shut_when_due(bare.rests[id]) { bare.put_back(id, plot) }
    :day => bare.pass_day()
  }

  bare
}

// The baskets that the barn lacks for this price, which is 0 or less if it has enough.
spec fn Session.lacks(self, price: Int) -> Int {
  if @mode is :challenge(playing) and not @is_over() { price - playing.barn.baskets } else { 0 }
}

spec fn Session.in_barn(self) -> Int {
  if @mode is :challenge(playing) { playing.barn.baskets } else { 0 }
}

spec fn Session.has_same_undo(self, before: Session) -> Bool {
  @last == before.last and @dragged == before.dragged
}

// Says that if this plot has changed, Undo now offers what it had before, and just the baskets that
// have left the barn. Otherwise Undo is as it was.
spec fn Session.remembers(self, id: PlotId, before: Session) -> Bool {
  if @island.plots[id].is_built_like(before.island.plots[id]) { return @has_same_undo(before) }
  @dragged is none
    and @last is some(move)
    and (move.plot, move.was, move.day) == (id, before.island.plots[id], @island.day)
    and move.price == before.in_barn() - @in_barn()
    and if before.mode is :challenge(was) { move.hole == was.holes[id] }
}

pub type Kind = free_play | challenge

pub fn Session.new(kind: Kind) -> Session {
  claim (result.mode is :challenge(_)) == (kind == :challenge)
  claim identical(result.island, opening_island()) and result.undoable() is none
  claim if result.mode is :challenge(begun) {
    begun.barn.baskets == 10 and result.island.day == 0 and every id, plot in result.island.plots {
      if plot is :well(well) { begun.holes[id] == well.depth }
    }
  }

  opening = opening_island()
  mode = if kind == :challenge { Mode.challenge(Challenge(opening.plots)) } else { Mode.free }
  Session { island: opening, mode }
}

// One well is deep and overworked, and the other is shallow and gentle, so that someone who only
// watches sees the difference within the first year.
pub fn opening_island() -> Island {
  var opening = Island()
  opening.sink_well(4, 11)
  opening.sink_well(8, 3)
  opening.set_rate(4, 8000)
  opening.build(7, :cistern)
  opening.build(2, :pond)
  opening
}

// A challenge that has been won or lost takes no move, and its time stands still.
pub fn Session.is_over(self) -> Bool {
  @mode is :challenge(playing) and playing.barn.outcome() is not none
}

// The barn of the challenge that's being played, or that this island was carried on from.
pub fn Session.barn(self) -> Barn? {
  match @mode {
    :free => none
    :challenge(playing) => playing.barn
    :carried_on(ended) => ended
  }
}

pub fn Session.carry_on(edit self) {
  claim identical(@island, old @island) and @has_same_undo(old self)
  claim if old @mode is :challenge(was) {
    @mode == (if old @is_over() { Mode.carried_on(was.barn) } else { old @mode })
  }

  if @is_over() and @mode is :challenge(ended) { @mode = :carried_on(ended.barn) }
}

// ## Saving

pub fn Session.to_save(self) -> Text { @island.to_save(mode: @mode) }

pub fn Session.from_save(text: Str) -> Session? {
  claim if result is some(found) { found.undoable() is none }

  (found, mode) = try Island.from_save(text)
  Session { island: found, mode }
}

pub proof fn comes_back_the_same(saved: Session) {
  claim if saved.to_save() returns text and Session.from_save(text) returns found {
    found is some(back)
      and back.mode == saved.mode
      and back.island.is_same_but_for_aquifer(saved.island)
  }

  island.comes_back_the_same(saved.island, saved.mode)
}

// ## Moves

pub fn Session.build(edit self, id: PlotId, plot: Plot) {
  spec price = if old @island.plots[id] == :empty { worth_of(plot, :empty, 0) } else { 0 }
  claim fails == ((old self).lacks(price) > 0)
  claim if fails Shortfall { baskets } {
    baskets == (old self).lacks(price) and identical(self, old self)
  }

  claim if succeeds and not old @is_over() {
    identical(@island, after(old @island, :build(id, plot)))
  }

  claim @remembers(id, old self)

  if @is_over() { return }
  var move = @move_on(id)
  if edit @mode is :challenge(playing) and move.was == :empty {
    move.price = playing.pay_to_build(id, plot)
  }

  @island.build(id, plot)
  if move.was == :empty and plot != :empty { (@last, @dragged) = (move, none) }
}

pub fn Session.set_depth(edit self, id: PlotId, depth: Depth) {
  spec price = if old @mode is :challenge(was) and old @island.plots[id] is :well(_) {
    depth - was.holes[id]
  } else {
    0
  }

  claim fails == ((old self).lacks(price) > 0)
  claim if fails Shortfall { baskets } {
    baskets == (old self).lacks(price) and identical(self, old self)
  }

  claim if succeeds and not old @is_over() {
    identical(@island, after(old @island, :set_depth(id, depth)))
  }

  claim @remembers(id, old self)

  if @is_over() { return }
  var move = @move_on(id)
  if edit @mode is :challenge(playing) and move.was is :well(_) {
    move.price = playing.pay_for_depth(id, depth)
  }

  @island.set_depth(id, depth)
  if move.was is :well(well) and well.depth != depth { (@last, @dragged) = (move, none) }
}

// In free play a well follows the hand at once, and it's all one move until it's let go.
pub fn Session.drag(edit self, id: PlotId, depth: Depth) {
  claim if old @mode is :challenge(_) {
    identical(self, old self)
  } else {
    identical(@island, after(old @island, :set_depth(id, depth)))
  }

  // Undo offers the depth that the drag began at, or while the well is there, the move before.
  spec began = if old @dragged is some(move) { move.was } else { old @island.plots[id] }
  claim if old @dragged is none or (old @dragged)?.plot == id {
    @last == old @last
      and if @island.plots[id].is_built_like(began) {
        @dragged is none
      } else {
        @dragged is some(move) and (move.plot, move.was) == (id, began)
      }
  }

  if @mode is :challenge(_) { return }
  if @dragged?.plot != id { @let_go() }
  move = @dragged else @move_on(id)
  @island.set_depth(id, depth)
  @dragged = if move.was is :well(well) and well.depth != depth { move } else { none }
}

pub fn Session.let_go(edit self) {
  claim identical(@island, old @island) and identical(@mode, old @mode) and @dragged is none
  claim @last
    == (if old @dragged is some(move) {
      some(Move { ..move, day: @island.day })
    } else {
      old @last
    })

  if @dragged.take() is some(move) { @last = Move { ..move, day: @island.day } }
}

pub fn Session.set_rate(edit self, id: PlotId, rate: Rate) {
  claim if not old @is_over() { identical(@island, after(old @island, :set_rate(id, rate))) }
  claim @has_same_undo(old self)

  if not @is_over() { @island.set_rate(id, rate) }
}

pub fn Session.clear(edit self, id: PlotId) {
  claim if not old @is_over() { identical(@island, after(old @island, :clear(id))) }
  claim @remembers(id, old self)

  if @is_over() { return }
  move = @move_on(id)
  if edit @mode is :challenge(playing) { playing.lose_hole(id) }
  @island.clear(id)
  if move.was != :empty { (@last, @dragged) = (move, none) }
}

// ## Undo

// A move that's about to be made on this plot, and hasn't been paid for yet.
fn Session.move_on(self, id: PlotId) -> Move {
  hole = if @mode is :challenge(playing) { playing.holes[id] } else { 0 }
  Move { plot: id, was: @island.plots[id], hole, price: 0, day: @island.day }
}

// The move that Undo would take back now.
pub fn Session.undoable(self) -> Move? {
  if @is_over() { none } else { @dragged else @last }
}

// The water that Undo would send to the sea, from a cistern or a pond that it takes away.
pub fn Session.litres_at_stake(self) -> Int {
  if @undoable() is some(move) { @island.litres_on(move.plot) } else { 0 }
}

pub fn Session.undo(edit self) {
  spec offered = old (if @is_over() { none } else { @dragged else @last })

  // It takes back one move, once.
  claim @undoable() is none
  claim if offered is none { identical(self, old self) }
  claim if offered is some(move) {
    every id, plot in old @island.plots {
      @island.plots[id].is_built_like(if id == move.plot { move.was } else { plot })
    }
  }

  // A removed well has its old pump, and is shut if it was. One that was only moved keeps its pump.
  claim if offered is some(move) and move.was is :well(was) {
    meant = if (old @island.plots)[move.plot] is :well(moved) { moved } else { was }
    @island.plots[move.plot] is :well(now)
      and (now.rate, now.is_shut) == (meant.rate, meant.is_shut)
  }

  // The move's baskets return and don't count as spent, and its plot has its old hole.
  claim if offered is some(move) and old @mode is :challenge(was) {
    @mode is :challenge(now)
      and now.barn.baskets == was.barn.baskets + move.price
      and now.barn.spent == was.barn.spent - move.price
      and now.barn.record == was.barn.record
      and every id, hole in was.holes {
        now.holes[id] == (if id == move.plot { move.hole } else { hole })
      }
  }

  // Making the move again would cost just what has been returned. The player keeps whatever it gave
  // meanwhile, so a well that's undone in time has watered its gardens for nothing.
  claim if old @mode is :challenge(was) {
    @mode is :challenge(now) and was.has_paid_for(old @island.plots, now, @island.plots)
  }

  // What it does to the island is the same in both kinds of play.
  claim if offered is some(move) {
    step = if move.was == :empty {
      Step.clear(move.plot)
    } else if (old @island.plots)[move.plot] != :empty and move.was is :well(was) {
      Step.set_depth(move.plot, was.depth)
    } else {
      Step.put_back(move.plot, move.restored(@island.day))
    }

    identical(@island, after(old @island, step))
  }

  // It cuts no rest short, and shuts or opens no standing well. The sea gains the water at stake.
  claim @island.rests == old @island.rests and every id, plot in old @island.plots {
    if plot is :well(was) and @island.plots[id] is :well(now) { now.is_adjusted_from(was) }
  }

  claim @island.ledger.held[stores.sea].litres
    == old (@island.ledger.held[stores.sea].litres + @litres_at_stake())

  move = @undoable() else return
  if edit @mode is :challenge(playing) { playing.take_back(move.plot, move.hole, move.price) }
  match (move.was, @island.plots[move.plot]) {
    (:empty, _) => @island.clear(move.plot)
    (:well(was), :well(_)) => @island.set_depth(move.plot, was.depth)
    else => @island.put_back(move.plot, move.restored(@island.day))
  }

  (@last, @dragged) = (none, none)
}

// ## Time

pub fn Session.pass_day(edit self) {
  claim if not old @is_over() { identical(@island, after(old @island, :day)) }

  // A day builds, digs and spends nothing, and leaves the Record's earlier years alone.
  claim every id, was in old @island.plots { @island.plots[id].is_built_like(was) }
  claim if old @mode is :challenge(was) {
    @mode is :challenge(now)
      and now.holes == was.holes
      and if now.barn.record.get(was.barn.record.size) is some(entry) {
        now.barn.record == was.barn.record + [entry]
          and entry.spent == was.barn.spent
          and now.barn.spent == 0
      } else {
        now.barn.record == was.barn.record and now.barn.spent == was.barn.spent
      }
  }

  // Undo lasts until the 30th day has passed, or for a move that cost baskets, until a feast.
  claim @dragged == old @dragged
  claim if not old @is_over() {
    has_lapsed = old @last is some(move)
      and (@island.day == move.day + 30 or (move.price > 0 and @island.day % 360 == 0))
    @last == (if has_lapsed { none } else { old @last })
  }

  if @is_over() { return }
  @island.pass_day()
  if @last is some(move) and move.has_lapsed(@island.day) { @last = none }
  if edit @mode is :challenge(playing) {
    has_year_ended = @island.day % days_a_year == 0
    picked = if has_year_ended {
      @island.harvests[playing.barn.record.size]
    } else {
      @island.baskets
    }

    // Only a plot whose well has shut today has the whole of its rest left.
    shut_offs = @island.rests.count(rest => rest == rest_days)
    playing.barn.enter_day(picked - playing.barn.picked, shut_offs)
    if has_year_ended { playing.barn.hold_feast(lens.sweet_litres(@island.ledger)) }
  }
}
