// Whether a well's pipe is drawn with any water, as against the same pipe of one that's never run.
fn shows_water(well: Well) -> Bool {
  var drawn = Sketch(), bare = Sketch()
  pipe(edit drawn, well, 46.5, 52, 0)
  pipe(edit bare, Well(well.depth, 0), 46.5, 52, 0)
  drawn != bare
}

test "the brine that shuts a well isn't shown spraying over its gardens" {
  var island = Island()
  island.sink_well(4, 22)
  island.pass_day()
  expect island.plots[4] is :well(well) and well.is_shut and not shows_water(well)
}
