import test_tabs { open_tab, wait }
import ./viewer { draw, hue_at, open_island }

with test_tabs

test "the first screen has sky, sea and soil, and a lens that floats on brine" {
  set_time_limit(120s)
  tab = open_island()
  draw(tab)
  expect hue_at(tab, 2.0, -15.0) == :blue
  expect hue_at(tab, -2.0, 9.0) == :blue
  expect hue_at(tab, 62.0, -4.4) == :orange
  expect hue_at(tab, 62.0, 20.0) == :aqua
  expect hue_at(tab, 62.0, 26.5) == :pink
  expect hue_at(tab, 62.0, 29.5) == :violet
  expect hue_at(tab, 14.0, 20.0) == :violet
  expect hue_at(tab, 19.1, -7.2) == :green

  // The deep well's intake is dark iron, and its shaft ends at 11 metres.
  expect hue_at(tab, 46.05, 14.0) == :blue
  expect hue_at(tab, 46.5, 16.0) == :aqua
}

test "a cone of brine rises under the deep well, shuts it, and crusts only its own gardens" {
  set_time_limit(120s)
  tab = open_island()
  wait(26s)
  draw(tab)
  expect hue_at(tab, 46.5, 18.5) == :pink
  for x in [38.0, 55.0] { expect hue_at(tab, x, 18.0) == :aqua }
  expect hue_at(tab, 46.05, 14.0) == :red
  expect hue_at(tab, 50.0, -5.5) == :white
  expect hue_at(tab, 66.0, -5.0) == :orange
}

test "a browser with no GPU is told so" {
  tab = open_tab("/")
  wait(100ms)
  expect tab.is_visible("This page needs a browser with WebGPU.")
}

test "the first shower darkens the sky, and fills the pond and the cistern" {
  set_time_limit(120s)
  tab = open_island()
  draw(tab)
  expect hue_at(tab, 30.5, -3.8) == :orange
  expect hue_at(tab, 73.5, -5.9) == :blue
  wait(6s)
  draw(tab)
  expect hue_at(tab, 30.5, -3.8) == :aqua
  expect hue_at(tab, 73.5, -5.9) == :aqua
  expect viewer.brightness_at(tab, 73.5, -8.2) < 110
  expect viewer.brightness_at(tab, 52.0, -26.0) < 150
}
