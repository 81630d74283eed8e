fn wells_at(ids: [PlotId]) -> Plots {
  var plots: Plots = [Plot.empty; plot_count]
  for id in ids { plots[id] = :well(Well(5, 0)) }
  plots
}

test "each garden is piped to its nearest well, and a tie is shared" {
  plots = wells_at([0, 5, 8])
  expect gardens_of(plots, 0) == [0, 1]
  expect gardens_of(plots, 5) == [1, 2, 3]
  expect gardens_of(plots, 8) == [3, 4]
  expect gardens_of(plots, 4) == []
  expect demand_on(plots, 5) == 800 + 2000 + 700
}

test "wherever the wells are, each has a garden and together they cover all the thirst" (
  ids: List<PlotId>,
) {
  plots = wells_at(ids)
  for id in ids { expect gardens_of(plots, id).has(layout.garden_beside(id)) }
  total = List.filled_by(plot_count, id => Int(demand_on(plots, id))).sum()
  expect total == (if ids.is_empty() { 0 } else { 7000 })
}

test "a pump follows its gardens, unless it was set to something else" {
  var plots = wells_at([])
  rebuild(edit plots, 0, :well(Well(5, 0)))
  rebuild(edit plots, 8, :well(Well(5, 0)))
  expect (plots[0], plots[8]) == (:well(Well(5, 2600)), :well(Well(5, 4400)))

  plots[8] = :well(Well(5, 300))
  rebuild(edit plots, 3, :well(Well(5, 0)))
  expect (plots[0], plots[8]) == (:well(Well(5, 1000)), :well(Well(5, 300)))
}
