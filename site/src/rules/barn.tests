// A barn after years in which these many baskets were picked, and none was spent.
pub fn barn_after(harvests: [Int]) -> Barn {
  var barn = Barn()
  for picked in harvests {
    barn.enter_day(picked, 0)
    barn.hold_feast(5_000_000)
  }

  barn
}

test "the village eats 30, 33 and then 35, and what's over 12 spoils" {
  barn = barn_after(List.filled(13, 40))
  expect barn.record.map(entry => entry.eaten)
    == [30, 30, 30, 30, 33, 33, 33, 33, 35, 35, 35, 35, 35]
  expect barn.record.map(entry => entry.spoiled) == [8, 10, 10, 10, 7, 7, 7, 7, 5, 5, 5, 5, 5]
  expect barn.baskets == 12 and barn.outcome() == :won(3) and barn.year() == 13
}

test "a year is hungry just when the barn is short, and it leaves no debt" {
  barn = barn_after([20, 29, 31, 41])
  expect barn.record.map(entry => (entry.eaten, entry.is_hungry, entry.left, entry.spoiled))
    == [(30, false, 0, 0), (29, true, 0, 0), (30, false, 1, 0), (30, false, 12, 0)]
  expect barn.outcome() is none and barn.year() == 5
}

test "the third hungry year loses, even if it's the last" {
  expect barn_after([0, 0]).outcome() is none
  expect barn_after([0, 0, 0]).outcome() == :lost and barn_after([0, 0, 0]).year() == 3
  expect barn_after(List.filled(10, 40) + [40, 0, 0]).outcome() == :won(1)
  expect barn_after(List.filled(10, 40) + [0, 0, 0]).outcome() == :lost
}

test "the barn pays with its last basket, and no further" {
  var barn = Barn()
  expect barn.pay(11) fails Shortfall { baskets: 1 }
  barn.pay(10)
  expect barn.pay(4) fails Shortfall { baskets: 4 }
  expect (barn.baskets, barn.spent) == (0, 10)
}
