// What the whole page draws and says, as someone works through it.
import test_tabs { becomes_true, css, open_tab, role, wait }
import ./viewer {
  cell_hue, cell_pixel, destinations, drag_and_drop, figures, hue_at, look, open_smithy,
  open_with_new_bar, room_hue, speech, verdicts,
}

with test_tabs

test "each station is drawn in its place" {
  set_time_limit(8m)
  tab = open_smithy()
  look(tab)
  expect [10.0, 11.0, 25.0, 26.0].any(x => room_hue(tab, x, 85.0) == :red)
  expect room_hue(tab, 48.0, 59.0) is :orange | :yellow
  expect room_hue(tab, 124.5, 64.0) == :blue
  expect room_hue(tab, 77.0, 66.0) == :yellow
  expect room_hue(tab, 102.0, 66.0) == :blue
  expect room_hue(tab, 159.0, 66.0) == :orange
  expect room_hue(tab, 188.0, 73.0) == :white
  expect room_hue(tab, 197.0, 78.0) == :gray
}

test "the chisel glows in the forge, and stays hot through a pause and the loss of the GPU" {
  set_time_limit(8m)
  tab = open_smithy()
  tab.press("2")
  wait(8s)
  expect tab.attribute("Forge", "aria-pressed") == "true"
  tab.click("Lift out")
  wait(1s)
  tab.click("Pause")
  tab.lose_gpu(missing_for: 1s)
  wait(60s)
  look(tab)
  expect room_hue(tab, 48.0, 30.0) is :orange | :red
  expect cell_hue(tab, 9, 20) is :orange | :red
}

test "a browser with no WebGPU is told so" {
  expect open_tab("/").is_visible("This page needs WebGPU to light the forge.")
}

test "the keys are listed" {
  tab = open_tab("/")
  tab.press("?")
  expect tab.is_visible("Raise it a little")
}

test "the lenses show heat, carbon and hardness, and an untempered edge is marked as chipped" {
  set_time_limit(32m)
  tab = open_smithy()
  tab.click("Charcoal")
  wait(17s)
  tab.click(role(:tab, "Carbon"))
  wait(1s)
  look(tab)
  expect (cell_hue(tab, 0, 20), cell_hue(tab, 4, 20)) == (:blue, :green)

  drag_and_drop(tab, 102.0, 58.0)
  tab.click(role(:tab, "Heat"))
  wait(1.25s)
  look(tab)
  expect cell_hue(tab, 9, 10) == :yellow
  expect cell_hue(tab, 9, 60) == :blue

  tab.click("Water")
  wait(1s)
  look(tab)
  expect room_hue(tab, 105.0, 52.0) is :white | :gray  // This is steam, in front of the dark wall.
  wait(3s)
  tab.click("Anvil")
  wait(4s)
  look(tab)
  expect (cell_hue(tab, 9, 20), cell_hue(tab, 2, 20), cell_hue(tab, 9, 59)) == (:gray, :white, :red)
  expect tab.has_text(css(".verdict"), "cells would chip (red).")
  expect figures(tab)[2] == "850 HV"

  (left, top) = cell_pixel(tab, 9, 20)
  tab.point_at(css("#close-up"), left, top)
  expect tab.is_visible("Soft and tough: it had too little carbon.")
}

test "a new bar is marked as dented" {
  set_time_limit(8m)
  tab = open_smithy()
  tab.click("New bar")
  tab.click("Oak")
  tab.click("Anvil")
  expect becomes_true(4s, () => tab.count(css(".verdict")) == 1)
  tab.click("Pause")
  wait(1s)
  look(tab)
  expect room_hue(tab, 187.0, 36.0) == :gray  // The hammer has come down on the chisel's head.
  expect speech(tab) == ["The blade dented. The blade needs carbon. Pack it in the charcoal."]
  expect verdicts(tab) == ["On oak, 60 cells would dent (yellow)."]
  expect tab.count(css(".verdict.sound")) == 0
  expect room_hue(tab, 188.0, 73.0) == :orange  // The block is of oak.
  expect figures(tab) == ["20 °C", "0.18%", "142 HV"]
  expect (cell_hue(tab, 9, 48), cell_hue(tab, 9, 56)) == (:gray, :yellow)

  // The ring goes to the cell that's pointed at, and is a little more than two cells wide.
  (left, top) = cell_pixel(tab, 9, 20)
  ring_left = left + (cell_pixel(tab, 10, 20).0 - left) * 1.1
  expect hue_at(tab, "#close-up", ring_left, top) == :gray
  tab.point_at(css("#close-up"), left, top)
  look(tab)
  expect hue_at(tab, "#close-up", ring_left, top) == :white
}

test "the smith's first lesson runs the colors down the blade, until someone takes the tongs" {
  set_time_limit(32m)
  tab = open_smithy()
  wait(9s)
  expect tab.has_text(css(".speech"), "carbon seeps inward")
  expect tab.attribute(role(:tab, "Carbon"), "aria-selected") == "true"
  expect becomes_true(60s, () => tab.has_text(css(".speech"), "There!"))
  wait(2s)
  look(tab)
  bands = List.filled_by(12, k => cell_hue(tab, 8, 40 + 2 * k))
  expect bands.first() == :blue and bands.has(:purple) and bands.last() == :yellow

  tab.click("Anvil")
  wait(15s)
  expect tab.is_visible("It cuts granite without a mark.")
  expect tab.count(css(".verdict.sound")) == 1
  expect tab.attribute("Straw for granite", "aria-pressed") == "false"
  tab.click("No charcoal")
  expect tab.has_text(css(".speech"), "skip the charcoal")
  expect tab.count(css(".verdict")) == 0
}

test "the notebook charts the heat, and its ledger balances" {
  set_time_limit(8m)
  tab = open_smithy()
  tab.click("Charcoal")
  wait(6s)
  tab.click("Pause")
  curve = tab.attribute(css("polyline.probe"), "points") else ""

  // The edge starts at 20 degrees, and ends close to the charcoal's 930.
  expect curve.starts_with("0,98.2 ") and curve.cut_last(',').1?.starts_with("15.") == true

  tab.click(role(:tab, "Ledger"))
  figures = tab.texts(css("tbody td")).filter_map(text => text.replace(",", "").to_int())
  expect figures[..4] == [936 * 20_000, 0, 936 * 1800, 0]
  heat = figures.chunks(4).list().sum(row => row[0] - row[1])
  carbon = figures.chunks(4).list().sum(row => row[2] - row[3])
  expect carbon > 936 * 1800
  expect tab.is_visible(
    "The chisel holds {heat.with_commas()} units of heat and {carbon.with_commas()} of carbon."
  )
}

test "the smith keeps the chisel in the water, calls the quench, and owns up to a chipped head" {
  set_time_limit(32m)
  tab = open_smithy()
  tab.click("New bar")
  tab.click("Charcoal")
  wait(16s)
  tab.click("Water")
  wait(1.5s)
  expect speech(tab) == ["Keep it in the water, until it's cool right through."]
  wait(4.5s)
  expect tab.has_text(css(".speech"), "polish it on the wheel")
  tab.click("Wheel")
  wait(3s)
  tab.click("Flame")
  tab.press("w")
  tab.press("w")
  expect speech(tab) == ["Lower it all the way, so that the flame plays on the shank."]
  expect becomes_true(10s, () => tab.has_text(css(".speech"), "Quench it!"))
  tab.click("Water")
  wait(5s)
  tab.click("Anvil")
  wait(3s)
  expect tab.has_text(css(".verdict"), "cells would chip (red).")
  expect tab.has_text(css(".speech"), "The head chipped. It's still brittle in places.")
}

test "the smith says to lower a chisel that S has put halfway into the charcoal" {
  set_time_limit(16m)
  tab = open_with_new_bar()
  for _ in 0..6 { tab.press("s") }
  wait(20s)
  expect destinations(tab) == ["Charcoal"]
  expect speech(tab) == ["Lower it all the way, so that it heats right through."]
  tab.click("Charcoal")
  expect speech(tab) == ["The edge is hot, but the core needs longer in the charcoal."]
  wait(4s)
  expect speech(tab) == ["That's enough carbon, and enough heat. Plunge it in oil or water."]
}
