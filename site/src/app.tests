import test_tabs { css, wait }
import ./viewer { drag_to, look, open_smithy, room_hue }

with test_tabs

test "the chisel follows a drag, and stays where it's let go" {
  set_time_limit(3m)
  tab = open_smithy()
  drag_to(tab, 140.0, 38.0)
  tab.point_at(css("#room"), 60.0, 200.0)
  wait(2s)
  look(tab)
  expect room_hue(tab, 140.0, 34.0) == :white
  expect room_hue(tab, 133.0, 34.0) == :dark
  expect room_hue(tab, 140.0, 18.1) == :orange  // This is the brass pivot of the tongs.
}

test "each station is drawn in its place" {
  set_time_limit(3m)
  tab = open_smithy()
  look(tab)
  expect [10.0, 11.0, 25.0, 26.0].any(x => room_hue(tab, x, 85.0) == :red)
  expect room_hue(tab, 48.0, 59.0) is :orange | :yellow
  expect room_hue(tab, 124.5, 64.0) == :blue
  expect room_hue(tab, 77.0, 66.0) == :yellow
  expect room_hue(tab, 102.0, 66.0) == :blue
  expect room_hue(tab, 159.0, 66.0) == :orange
  expect room_hue(tab, 188.0, 73.0) == :white
  expect room_hue(tab, 197.0, 78.0) == :gray
}
