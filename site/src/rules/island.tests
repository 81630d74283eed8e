fn Island.run_to(edit self, day: Int) {
  while @day < day { @pass_day() }
}

test "a dry year thins the lens, and a wet one thickens it" {
  set_time_limit(120s)
  var island = Island()
  island.run_to(2 * 360)
  before = lens.sweet_litres(island.ledger)
  island.run_to(3 * 360)
  after_dry = lens.sweet_litres(island.ledger)
  island.run_to(4 * 360)
  expect after_dry < before * 9 / 10
  expect lens.sweet_litres(island.ledger) > after_dry * 11 / 10
}
