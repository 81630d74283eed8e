import codec
import sha256
import ./playing {
  Action, CrowdedSteps, Site, barn_of, east_of_bananas, east_of_melons, east_of_papayas,
  east_of_taro, pass, play, untouched, west_of_maize, west_of_melons, west_of_taro,
}
import ./well { Well }

// Free play on any island, with nothing to undo.
pub fn free_play_on(take island: Island) -> Session { Session { island, mode: :free } }

fn play_until(edit session: Session, year: Int) {
  pass(edit session, (year - 1) * 360 - session.island.day)
}

test "an untouched challenge is lost after 1,800 days, and can be carried on in free play" {
  set_time_limit(300s)
  var session = untouched(:challenge, 1799)
  session.carry_on()
  expect not session.is_over() and session.mode is :challenge(_)
  session.pass_day()
  ended = barn_of(session)
  expect ended.outcome() == :lost and session.island.day == 1800
  expect ended.record.map(year => (year.picked, year.eaten, year.left, year.shut_offs))
    == [(28, 30, 8, 2), (25, 30, 3, 3), (20, 23, 0, 4), (26, 26, 0, 2), (26, 26, 0, 2)]
  expect ended.record.map(year => (F64(year.sweet_litres) / 1e6).to_fixed(1))
    == ["5.4", "5.6", "4.6", "5.9", "6.3"]

  lost = copy session
  session.pass_day()
  session.build(east_of_taro, :pond)
  session.set_depth(west_of_taro, 5)
  session.set_rate(west_of_taro, 0)
  session.clear(west_of_taro)
  expect session == lost

  session.carry_on()
  expect session.island == lost.island
  session.build(east_of_taro, :cistern)
  pass(edit session, 360)
  expect session.island.plots[east_of_taro] == :cistern and session.island.day == 2160
  expect session.mode == :carried_on(ended)
}

test "what the barn can't pay for is refused, and nothing is refunded" {
  var session = Session(:challenge)
  expect session.build(east_of_taro, :well(Well(7, 0))) fails Shortfall { baskets: 1 }
  expect session == Session(:challenge)
  session.build(east_of_taro, :cistern)
  expect barn_of(session).baskets == 0
  expect session.build(west_of_maize, :pond) fails Shortfall { baskets: 4 }

  // A plot that's taken isn't built on, so there's nothing to pay.
  session.build(east_of_taro, :pond)
  session.clear(east_of_taro)
  expect barn_of(session).baskets == 0 and session.island.plots[east_of_taro] == :empty
}

test "only the metres below the deepest that a well has been are paid for" {
  var session = Session(:challenge)
  for (depth, left) in [(6, 10), (11, 10), (14, 7), (5, 7), (14, 7), (15, 6)] {
    session.set_depth(west_of_taro, depth)
    expect barn_of(session).baskets == left
  }

  expect session.set_depth(west_of_taro, 22) fails Shortfall { baskets: 1 }
  expect session.island.plots[west_of_taro] is :well(well) and well.depth == 15
}

test "a removed well's hole is lost, and its rest isn't" {
  var session = untouched(:challenge, 165)
  expect barn_of(session).baskets == 27
  session.clear(west_of_taro)
  session.build(west_of_taro, :well(Well(6, 0)))
  expect barn_of(session).baskets == 17 and session.island.rests[west_of_taro] == 64
  expect session.island.plots[west_of_taro] is :well(well) and well.is_shut
  session.set_depth(west_of_taro, 8)
  expect barn_of(session).baskets == 15
}

// The western well is eased, and there's a cistern east of the taro.
pub fn eased() -> Session {
  var session = Session(:challenge)
  session.set_depth(west_of_taro, 6)
  session.set_rate(west_of_taro, plots.demand_on(session.island.plots, west_of_taro))
  session.build(east_of_taro, :cistern) catch _ { panic("the barn has 10") }
  session
}

fn hungry_years(session: Session) -> List<Int> {
  record = barn_of(session).record
  List.filled_by(record.size, at => at + 1).filter(year => record[year - 1].is_hungry)
}

test "four cisterns and a shallow well win two stars, and a fifth cistern wins three" {
  set_time_limit(300s)
  var session = eased()
  for (year, id, plot) in [
    (2, east_of_bananas, Plot.cistern),
    (3, east_of_melons, Plot.cistern),
    (4, west_of_maize, Plot.well(Well(3, 0))),
    (5, east_of_papayas, Plot.cistern),
  ] {
    play_until(edit session, year)
    session.build(id, plot)
  }

  session.set_depth(west_of_taro, 4)
  play_until(edit session, 10)
  var better = copy session
  play_until(edit session, 15)
  record = barn_of(session).record
  expect record.map(year => year.left) == [10, 10, 9, 12, 9, 12, 12, 12, 12, 12, 12, 0, 0]
  expect (record[5].spoiled, record[11].eaten, record[12].eaten) == (4, 35, 33)
  expect hungry_years(session) == [13] and barn_of(session).outcome() == :won(2)
  expect session.island.day == 13 * 360

  better.build(west_of_melons, :cistern)
  play_until(edit better, 14)
  expect barn_of(better).outcome() == :won(3) and barn_of(better).baskets == 1
}

test "one cistern wins one star, and a pond as well loses at the last feast" {
  set_time_limit(300s)
  var session = eased()
  play_until(edit session, 7)
  var worse = copy session
  play_until(edit session, 14)
  expect hungry_years(session) == [12, 13] and barn_of(session).outcome() == :won(1)

  worse.build(west_of_melons, :pond)
  play_until(edit worse, 14)
  expect hungry_years(worse) == [7, 12, 13] and barn_of(worse).outcome() == :lost
}

fn reloaded(session: Session) -> Session {
  Session.from_save(session.to_save()) else panic("its own save was refused")
}

test "a challenge that's saved goes on as it would have, to its end and beyond" {
  set_time_limit(300s)
  var session = Session(:challenge)
  session.set_depth(west_of_taro, 14)
  session.set_depth(west_of_taro, 11)
  for days in [200, 400, 1200] {
    var back = reloaded(session)
    pass(edit session, days)
    pass(edit back, days)
    expect back == session
  }

  expect reloaded(session).is_over() and reloaded(session).mode == session.mode
  session.carry_on()
  pass(edit session, 400)
  expect reloaded(session).mode == session.mode and session.mode is :carried_on(_)
}

test "a save whose baskets don't add up, or aren't its island's, is refused" {
  set_time_limit(300s)
  var session = untouched(:challenge, 720)
  (water, some(barn)) = session.to_save().cut_text(`"mode":`) else panic("there's no mode")
  expect Session.from_save("{water}\"mode\":{barn}") is not none
  for (was, now) in [
    (`"baskets":3,`, `"baskets":4,`),
    (`"baskets":3,`, `"baskets":2,`),
    (`"baskets":3,"picked":0`, `"baskets":4,"picked":1`),
    (`"baskets":3,"picked":0,"spent":0`, `"baskets":-1,"picked":0,"spent":4`),
    (`"baskets":3,"picked":0,"spent":0`, `"baskets":4,"picked":0,"spent":-1`),
    (`"left":8`, `"left":9`),
    (`"eaten":30,"spoiled":0,"left":8`, `"eaten":29,"spoiled":1,"left":8`),
    (`"picked":28,"spent":0`, `"picked":29,"spent":1`),
    (`"is_hungry":false`, `"is_hungry":true`),
    (`"spent":0,"shut_offs":0,`, `"shut_offs":0,`),
    (`0,11,0`, `0,10,0`),
    (`0,11,0`, `0,11,5`),
  ] {
    expect barn.contains(was)
    expect (now, Session.from_save("{water}\"mode\":{barn.replace(was, now)}") is none)
      == (now, true)
  }
}

// The hash is of the save that the program made before it had challenges.
pub fn old_save() -> Text {
  save = untouched(:free_play, 120).to_save()
  expect codec.hex(sha256.sha256(save.bytes))
    == "305bf9efa8c23a91e14d2292695e2ebf336390a7fa8333e477d9ab677a271252"
  save
}

test "a save from before there were challenges is free play" {
  expect Session.from_save(old_save()) is some(found) and found.mode == :free
}

// `depths` has each depth that this plot's well has been set to.
fn plain_price(id: PlotId, step: Action, built: [Plot], depths: [List<Int>]) -> Int {
  match step {
    :sink(depth, _) if built[id] == :empty => 4 + depth
    :sink_shallow(depth) if built[id] == :empty => 4 + depth
    :cistern if built[id] == :empty => 10
    :pond if built[id] == :empty => 4
    :depth(depth) if built[id] is :well(_) =>
      List.filled_by(depth, at => at + 1).count(metre => depths[id].all(was => was < metre))
    else => 0
  }
}

test "a challenge charges what a plain count does, and its island is free play's" (
  steps: CrowdedSteps,
) {
  set_time_limit(300s)
  var session = Session(:challenge), free = Session(:free_play), spent = 0
  var depths: List<List<Int>> = [[], [], [], [], [11], []]
  for (site, step) in [(Site(3), Action.wait), (Site(3), Action.wait)] + steps {
    if session.is_over() { break }

    // A challenge takes no drag, and Undo has its own model in moves.tests.
    if step is :drag(..) | :undo { continue }
    (before, price) = (copy session, plain_price(site, step, free.island.plots, depths))
    lacking = price - barn_of(session).baskets
    if lacking > 0 {
      expect play(edit session, site, step, days_a_wait: 30) fails Shortfall { baskets: lacking }
      expect session == before
      continue
    }

    play(edit session, site, step, days_a_wait: 30)
    play(edit free, site, step, days_a_wait: 30)
    spent += price
    for id in 3..=5 {
      if free.island.plots[id] is :well(well) {
        depths[id].push(well.depth)
      } else {
        depths[id] = []
      }
    }

    barn = barn_of(session)
    gone = barn.record.sum(year => year.eaten + year.spoiled)
    expect session.island == free.island
    expect barn.baskets == 10 + free.island.harvests.sum() + free.island.baskets - spent - gone
  }
}
