import ../rules/island { Island }

test "the streaks on every side of a pumping well drift toward its foot" {
  var island = Island()
  island.sink_well(4, 10)
  for _ in 0..5 { island.pass_day() }

  foot = vec2(46.5, 9 * metre)
  start = foot + each(vec2(2, 0), vec2(-2, 0), vec2(0, 4), vec2(0, -4))
  var currents = Currents { streaks: [Streak { at: start, age: 0 }], luck: random.new(1) }
  for _ in 0..4 { currents.drift(island.aquifer, 1) }
  expect (currents.streaks[0].at - foot).length() < (start - foot).length() - 0.2
}
