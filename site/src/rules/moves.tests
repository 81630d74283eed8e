// Tests of Undo, on the rules.
import ./barn { Shortfall }
import ./playing {
  Action, CrowdedSteps, Site, barn_of, east_of_maize, east_of_melons, pass, play, untouched,
  west_of_maize, west_of_papayas, west_of_taro,
}
import ./session { Kind, Session }
import ./stores

fn well_on(played: Session, id: PlotId) -> Well {
  :well(found) = played.island.plots[id] else panic("there's no well there")
  found
}

fn baskets(played: Session) -> Int { barn_of(played).baskets }

test "a well that's sunk goes, its baskets return, and the next pump follows its gardens" {
  kind = each(Kind.challenge, Kind.free_play)
  var played = Session(kind)
  expect played.undoable() is none
  played.build(west_of_maize, :well(Well(4, 0)))
  expect well_on(played, west_of_papayas).rate == 1000
  played.undo()
  expect played == Session(kind)
}

test "a lowered well has its old depth and hole, whatever was set, refused or left alone since" {
  var played = Session(:challenge)
  played.set_depth(west_of_taro, 14)
  played.set_rate(west_of_taro, 3000)
  expect played.build(west_of_maize, :cistern) fails Shortfall { baskets: 3 }
  expect played.set_depth(west_of_taro, 22) fails Shortfall { baskets: 1 }
  played.set_depth(west_of_taro, 14)
  played.set_depth(east_of_maize, 5)
  played.build(east_of_maize, :pond)
  played.build(west_of_maize, :empty)
  played.clear(west_of_maize)
  played.undo()
  expect well_on(played, west_of_taro) == Well(11, 3000) and baskets(played) == 10
  played.set_depth(west_of_taro, 14)
  expect baskets(played) == 7
}

test "a removed well comes back with its depth, pump and hole, even if its pump was off" {
  rate: well.Rate = each(8000, 4600, 0)
  var played = untouched(:challenge, 2)
  played.set_rate(west_of_taro, rate)
  played.set_depth(west_of_taro, 6)
  before = played.to_save()
  played.clear(west_of_taro)
  expect well_on(played, west_of_papayas).rate == 7000
  played.undo()
  expect played.to_save() == before
  played.set_depth(west_of_taro, 11)
  expect baskets(played) == 10
}

test "baskets that return after some days don't count as spent in the Record" {
  set_time_limit(300s)
  var played = Session(:challenge)
  played.build(west_of_maize, :well(Well(3, 0)))
  pass(edit played, 24)
  expect baskets(played) == 5
  played.undo()
  expect baskets(played) == 12
  pass(edit played, 336)
  expect barn_of(played).record.map(year => (year.picked, year.spent, year.left)) == [(28, 0, 8)]
}

test "Undo is gone once the 30th day has passed" {
  var played = Session(:challenge)
  played.build(west_of_maize, :well(Well(3, 0)))
  pass(edit played, 29)
  expect played.undoable() is not none
  played.set_rate(west_of_taro, 8000)
  played.set_depth(west_of_maize, 3)
  played.pass_day()
  lapsed = copy played
  played.undo()
  expect played.undoable() is none and played == lapsed and baskets(played) == 6
}

test "Undo goes back one move, once, and isn't saved" {
  var played = Session(:challenge)
  played.build(east_of_melons, :pond)
  one_pond = played.to_save()
  played.build(west_of_maize, :pond)
  expect Session.from_save(played.to_save()) is some(back) and back.undoable() is none
  for _ in 0..2 {
    played.undo()
    expect played.to_save() == one_pond and baskets(played) == 6
  }
}

test "a feast ends Undo for a move that cost baskets, and for no other" {
  set_time_limit(300s)
  var paid = Session(:challenge), in_free_play = Session(:free_play)
  pass(edit paid, 350)
  var unpaid = copy paid
  paid.set_depth(west_of_taro, 12)
  pass(edit paid, 9)
  expect paid.undoable() is not none
  paid.pass_day()
  expect paid.undoable() is none and barn_of(paid).record[0].spent == 1

  unpaid.set_depth(west_of_taro, 10)
  pass(edit unpaid, 29)
  barn = barn_of(unpaid)
  unpaid.undo()
  expect well_on(unpaid, west_of_taro).depth == 11 and barn_of(unpaid) == barn

  pass(edit in_free_play, 350)
  in_free_play.build(west_of_maize, :cistern)
  pass(edit in_free_play, 29)
  in_free_play.undo()
  expect in_free_play.island.plots[west_of_maize] == :empty
}

test "nothing is undone in a challenge that has ended, until it's carried on" {
  set_time_limit(300s)
  var played = untouched(:challenge, 1799)
  played.clear(east_of_maize)
  played.pass_day()
  ended = copy played
  played.undo()
  expect played.is_over() and played.undoable() is none and played == ended
  played.carry_on()
  played.undo()
  expect played.island.plots[east_of_maize] == :cistern and barn_of(played) == barn_of(ended)
}

test "a removed cistern comes back empty, and one whose building is undone drains to the sea" {
  var played = untouched(:free_play, 20)
  expect played.island.litres_on(east_of_maize) > 0
  played.clear(east_of_maize)
  ledger = copy played.island.ledger
  played.undo()
  expect played.island.plots[east_of_maize] == :cistern and played.island.ledger == ledger

  played.build(east_of_melons, :cistern)
  pass(edit played, 20)
  held = played.island.litres_on(east_of_melons)
  sea = played.island.ledger.held[stores.sea].litres
  played.undo()
  expect held > 0 and played.island.ledger.held[stores.sea].litres == sea + held
}

test "a shut well comes back shut, even after its rest, and opens on the day that it would have" {
  set_time_limit(300s)
  var played = Session(:free_play)

  // Left alone, it shuts on day 154 and opens on day 229.
  (removed_on, days_away) = each((154, 0), (154, 20), (220, 8), (220, 20))
  pass(edit played, removed_on)
  played.clear(west_of_taro)
  pass(edit played, days_away)
  played.undo()
  expect well_on(played, west_of_taro).is_shut
  expect (well_on(played, west_of_taro).drawn.litres > 0) == (days_away == 0)
  while played.island.day < 228 { played.pass_day() }
  expect well_on(played, west_of_taro).is_shut
  played.pass_day()
  expect not well_on(played, west_of_taro).is_shut
}

test "a whole drag is one move, whose 30 days begin when it's let go" {
  var played = Session(:free_play)
  for depth in [20, 11, 5] {
    played.drag(west_of_taro, depth)
    expect well_on(played, west_of_taro).depth == depth
  }

  pass(edit played, 31)
  played.let_go()
  pass(edit played, 29)
  var later = copy played
  played.undo()
  expect well_on(played, west_of_taro).depth == 11 and played.undoable() is none
  later.pass_day()
  expect later.undoable() is none
}

test "a drag that ends where it began leaves Undo as it was" {
  var played = Session(:free_play)
  played.build(west_of_maize, :pond)
  for depth in [20, 5, 11] { played.drag(west_of_taro, depth) }
  played.let_go()
  played.undo()
  expect played == Session(:free_play)
}

// ## A plain model

// What stands on each plot, with a well's depth and hole.
fn works(played: Session) -> List<Text> {
  List.filled_by(10, id => {
    hole = if played.mode is :challenge(playing) { playing.holes[id] } else { 0 }
    match played.island.plots[id] {
      :well(well) => "{well.depth} m in {hole}"
      :cistern => "cistern"
      :pond => "pond"
      :empty => "empty"
    }
  })
}

// The baskets in the barn, and those spent in all years.
fn purse(played: Session) -> (Int, Int) {
  barn = played.barn() else return (0, 0)
  (barn.baskets, barn.spent + barn.record.sum(year => year.spent))
}

// The model keeps all the works as they were before the latest step that changed them.
test "Undo does what a plain model does, around a feast" (kind: Kind, steps: CrowdedSteps) {
  set_time_limit(600s)
  var played = untouched(kind, 320)
  var kept: (List<Text>, Int, Int)? = none
  for (site, step) in steps + [(Site(3), Action.undo)] {
    (before, had) = (works(played), purse(played))
    play(edit played, site, step) catch _ { expect (works(played), purse(played)) == (before, had) }
    if step == :undo {
      (earlier, cost, _) = kept.take() else (before, 0, 0)
      expect works(played) == earlier and purse(played) == (had.0 + cost, had.1 - cost)
    } else if works(played) != before {
      kept = (before, had.0 - purse(played).0, played.island.day)
    }

    if kept is some((_, cost, day)) {
      if played.island.day >= day + 30 or (cost > 0 and day < 360 <= played.island.day) {
        kept = none
      }
    }

    expect (played.undoable() is none) == (kept is none)
  }

  expect Session.from_save(played.to_save()) is some(back) and back.mode == played.mode
}
