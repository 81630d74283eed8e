test "each kind of year is as wet as its name says" {
  for number in 0..100 {
    total = List.filled_by(days_a_year, day => Int(rainfall(number * days_a_year + day))).sum()
    expect match year(number) {
      :wet | :stormy => total > 2200
      :ordinary => 1500 < total < 3000
      :dry => 500 < total < 1500
      :drought => total < 500
    }
  }
}

test "rain only falls from a cloudy sky" (day: u16) {
  expect rainfall(day) == 0 or cloudiness(F32(day)) > 0.7
}
