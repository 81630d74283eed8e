// A melon patch after a year of the same ration, and the baskets that it gave.
fn after_a_year(ration: Ration) -> (Garden, Int) {
  var garden = Garden(:melon), baskets = 0
  for _ in 0..360 {
    if garden.grow(ration) { baskets += 1 }
  }

  (garden, baskets)
}

test "a garden with all that it wants gives eight baskets a year, and one with half gives two" {
  expect after_a_year(Ration { ..Ration(), rainwater: 400, pumped: Water.fresh(600) }).1 == 8
  expect after_a_year(Ration { ..Ration(), rainwater: 500 }).1 == 2
}

test "a garden with no well wilts, and one whose well is shut is crusted with salt too" {
  is_cut_off = each(false, true)
  (garden, baskets) = after_a_year(Ration { ..Ration(), is_cut_off })
  expect baskets == 0 and garden.vigour < 0.01
  expect garden.scorch.round() == (if is_cut_off { 1.0 } else { 0.0 })
}

test "brackish water harms a garden even under the limit" {
  var pumped = Water.fresh(950)
  pumped.add(Water.from_sea(50))
  (garden, baskets) = after_a_year(Ration { ..Ration(), pumped })
  expect baskets == 3 and 0.87 < garden.scorch < 0.88
}
