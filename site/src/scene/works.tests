// Whether a well's pipe is drawn with any water, as against the same pipe of one that's never run.
fn shows_water(well: Well) -> Bool {
  var drawn = Sketch(), bare = Sketch()
  pipe(edit drawn, well, 46.5, 52, 0)
  pipe(edit bare, Well(well.depth, 0), 46.5, 52, 0)
  drawn != bare
}

test "the brine that shuts a well isn't shown spraying over its gardens" {
  var island = Island()
  island.sink_well(4, 22)
  island.pass_day()
  expect island.plots[4] is :well(well) and well.is_shut and not shows_water(well)
}

test "on a dry day, a well's pipes show water just when the ledger has given its gardens some" {
  set_time_limit(120s)
  bare = Island()
  for depth in well.min_depth..=well.max_depth {
    for rate in [0, 100, 8000] {
      var island = copy bare
      island.sink_well(4, depth)
      island.set_rate(4, rate)
      for _ in 0..2 {
        before = island.ledger.held[stores.garden(2)].litres
        island.pass_day()
        is_watered = island.ledger.held[stores.garden(2)].litres > before
        expect island.plots[4] is :well(found) and shows_water(found) == is_watered
      }
    }
  }
}
