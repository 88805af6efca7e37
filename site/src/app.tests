import test_tabs { BoundingBox, BrowserTab, becomes_true, css, open_tab, role, wait }
import ./viewer { cell_hue, cell_pixel, drag_and_drop, figures, hue_at, look, make_visits, open_smithy, room_hue, speech, verdicts }

with test_tabs

test "each station is drawn in its place" {
  set_time_limit(8m)
  tab = open_smithy()
  look(tab)
  expect [10.0, 11.0, 25.0, 26.0].any(x => room_hue(tab, x, 85.0) == :red)
  expect room_hue(tab, 48.0, 59.0) is :orange | :yellow
  expect room_hue(tab, 124.5, 64.0) == :blue
  expect room_hue(tab, 77.0, 66.0) == :yellow
  expect room_hue(tab, 102.0, 66.0) == :blue
  expect room_hue(tab, 159.0, 66.0) == :orange
  expect room_hue(tab, 188.0, 73.0) == :white
  expect room_hue(tab, 197.0, 78.0) == :gray
}

test "the chisel glows in the forge, and stays hot through a pause and the loss of the GPU" {
  set_time_limit(8m)
  tab = open_smithy()
  tab.press("2")
  wait(8s)
  expect tab.attribute("Forge", "aria-pressed") == "true"
  tab.click("Lift out")
  wait(1s)
  tab.click("Pause")
  tab.lose_gpu(missing_for: 1s)
  wait(60s)
  look(tab)
  expect room_hue(tab, 48.0, 30.0) is :orange | :red
  expect cell_hue(tab, 9, 20) is :orange | :red
}

test "a browser with no WebGPU is told so" {
  expect open_tab("/").is_visible("This page needs WebGPU to light the forge.")
}

test "the keys are listed" {
  tab = open_tab("/")
  tab.press("?")
  expect tab.is_visible("Raise it a little")
}

test "the lenses show heat, carbon and hardness, and an untempered edge is marked as chipped" {
  set_time_limit(32m)
  tab = open_smithy()
  tab.click("Charcoal")
  wait(17s)
  tab.click(role(:tab, "Carbon"))
  wait(1s)
  look(tab)
  expect (cell_hue(tab, 0, 20), cell_hue(tab, 4, 20)) == (:blue, :green)

  drag_and_drop(tab, 102.0, 58.0)
  tab.click(role(:tab, "Heat"))
  wait(1.25s)
  look(tab)
  expect cell_hue(tab, 9, 10) == :yellow
  expect cell_hue(tab, 9, 60) == :blue

  tab.click("Water")
  wait(1s)
  look(tab)
  expect room_hue(tab, 105.0, 52.0) is :white | :gray  // This is steam, in front of the dark wall.
  wait(3s)
  tab.click("Anvil")
  wait(4s)
  look(tab)
  expect (cell_hue(tab, 9, 20), cell_hue(tab, 2, 20), cell_hue(tab, 9, 59)) == (:gray, :white, :red)
  expect tab.has_text(css(".verdict"), "cells would chip (red).")
  expect figures(tab)[2] == "850 HV"

  (left, top) = cell_pixel(tab, 9, 20)
  tab.point_at(css("#close-up"), left, top)
  expect tab.is_visible("Soft and tough: it had too little carbon.")
}

test "a new bar is marked as dented" {
  set_time_limit(8m)
  tab = open_smithy()
  tab.click("New bar")
  tab.click("Oak")
  tab.click("Anvil")
  expect becomes_true(4s, () => tab.count(css(".verdict")) == 1)
  tab.click("Pause")
  wait(1s)
  look(tab)
  expect room_hue(tab, 187.0, 36.0) == :gray  // The hammer has come down on the chisel's head.
  expect speech(tab) == ["The blade dented. The blade needs carbon. Pack it in the charcoal."]
  expect verdicts(tab) == ["On oak, 60 cells would dent (yellow)."]
  expect tab.count(css(".verdict.sound")) == 0
  expect room_hue(tab, 188.0, 73.0) == :orange  // The block is of oak.
  expect figures(tab) == ["20 °C", "0.18%", "142 HV"]
  expect (cell_hue(tab, 9, 48), cell_hue(tab, 9, 56)) == (:gray, :yellow)

  // The ring goes to the cell that's pointed at, and is a little more than two cells wide.
  (left, top) = cell_pixel(tab, 9, 20)
  ring_left = left + (cell_pixel(tab, 10, 20).0 - left) * 1.1
  expect hue_at(tab, "#close-up", ring_left, top) == :gray
  tab.point_at(css("#close-up"), left, top)
  look(tab)
  expect hue_at(tab, "#close-up", ring_left, top) == :white
}

test "the smith's first lesson runs the colors down the blade, until someone takes the tongs" {
  set_time_limit(32m)
  tab = open_smithy()
  wait(9s)
  expect tab.has_text(css(".speech"), "carbon seeps inward")
  expect tab.attribute(role(:tab, "Carbon"), "aria-selected") == "true"
  expect becomes_true(60s, () => tab.has_text(css(".speech"), "There!"))
  wait(2s)
  look(tab)
  bands = List.filled_by(12, k => cell_hue(tab, 8, 40 + 2 * k))
  expect bands.first() == :blue and bands.has(:purple) and bands.last() == :yellow

  tab.click("Anvil")
  wait(15s)
  expect tab.is_visible("It cuts granite without a mark.")
  expect tab.count(css(".verdict.sound")) == 1
  expect tab.attribute("Straw for granite", "aria-pressed") == "false"
  tab.click("No charcoal")
  expect tab.has_text(css(".speech"), "skip the charcoal")
  expect tab.count(css(".verdict")) == 0
}

test "the notebook charts the heat, and its ledger balances" {
  set_time_limit(8m)
  tab = open_smithy()
  tab.click("Charcoal")
  wait(6s)
  tab.click("Pause")
  curve = tab.attribute(css("polyline.probe"), "points") else ""

  // The edge starts at 20 degrees, and ends close to the charcoal's 930.
  expect curve.starts_with("0,98.2 ") and curve.cut_last(',').1?.starts_with("15.") == true

  tab.click(role(:tab, "Ledger"))
  figures = tab.texts(css("tbody td")).filter_map(text => text.replace(",", "").to_int())
  expect figures[..4] == [936 * 20_000, 0, 936 * 1800, 0]
  heat = figures.chunks(4).list().sum(row => row[0] - row[1])
  carbon = figures.chunks(4).list().sum(row => row[2] - row[3])
  expect carbon > 936 * 1800
  expect tab.is_visible(
    "The chisel holds {heat.with_commas()} units of heat and {carbon.with_commas()} of carbon."
  )
}

test "the smith keeps the chisel in the water, calls the quench, and owns up to a chipped head" {
  set_time_limit(32m)
  tab = open_smithy()
  tab.click("New bar")
  tab.click("Charcoal")
  wait(16s)
  tab.click("Water")
  wait(1.5s)
  expect speech(tab) == ["Keep it in the water, until it's cool right through."]
  wait(4.5s)
  expect tab.has_text(css(".speech"), "polish it on the wheel")
  tab.click("Wheel")
  wait(3s)
  tab.click("Flame")
  tab.press("w")
  tab.press("w")
  expect speech(tab) == ["Lower it all the way, so that the flame plays on the shank."]
  expect becomes_true(10s, () => tab.has_text(css(".speech"), "Quench it!"))
  tab.click("Water")
  wait(5s)
  tab.click("Anvil")
  wait(3s)
  expect tab.has_text(css(".verdict"), "cells would chip (red).")
  expect tab.has_text(css(".speech"), "The head chipped. It's still brittle in places.")
}

// These are about the longest words that the smith has.
fn get_long_advice(tab: BrowserTab) {
  make_visits(tab, [(:forge, 9), (:anvil, 3)])
  expect speech(tab) == [
    "The head and the blade dented. "
      + "It's hot enough, but the blade needs a longer soak in the charcoal. Water may crack it.",
  ]
}

test "a phone shows the stations, the smith's words and the whole close-up at once" {
  set_time_limit(16m)
  tab = open_smithy(width: 390, height: 800)
  get_long_advice(tab)
  expect tab.bounding_box(css("header")).y == 0.0 and not tab.overflows_horizontally(css("html"))
  var above = 0.0
  for part in [".stations button:last-child", ".speech", "#close-up"] {
    bounds = tab.bounding_box(css(part))
    expect above <= bounds.y and bounds.y + bounds.height <= 800.0
    above = bounds.y + bounds.height
  }

  expect tab.bounding_box(css("#close-up")).height >= 240.0
}

test "a phone shows all that it did, and the button for cooling, once the chisel has cooled" {
  set_time_limit(16m)
  tab = open_smithy()
  tab.resize(390, 800)
  tab.click("New bar")
  tab.click("Forge")
  wait(5s)
  tab.press("c")
  expect tab.bounding_box(css("header")).y == 0.0 and not tab.overflows_horizontally(css("html"))
  expect tab.bounding_box("Let it cool").y == tab.bounding_box("Pause").y
  for part in [
    "header button:not(.wide-only)",
    ".stations button",
    ".speech",
    "#close-up",
    ".legend",
  ] {
    boxes = tab.bounding_boxes(css(part))
    expect not boxes.is_empty()
    for bounds in boxes {
      expect bounds.x >= 0.0 and bounds.x + bounds.width <= 390.0
      expect bounds.y >= 0.0 and bounds.y + bounds.height <= 800.0
    }
  }

  expect tab.bounding_box(css("#close-up")).height >= 270.0
}

test "a touch screen's larger buttons still fit a phone's one row, above the whole close-up" {
  tab = open_smithy(width: 390, height: 800, has_touch_screen: true, has_gpu: false)
  tab.click("New bar")
  (first, last) = (tab.bounding_box("Lift out"), tab.bounding_box("Pause"))
  expect first.y == last.y and last.x + last.width <= 390.0
  close_up = tab.bounding_box(css("#close-up"))
  expect tab.bounding_box(css("header")).y == 0.0 and close_up.y + close_up.height <= 800.0
}

test "a small window has room for the smith's words and all six lessons" {
  set_time_limit(16m)
  tab = open_smithy()
  get_long_advice(tab)
  for width in [910, 1000, 1220, 1440] {
    tab.resize(width, 700)
    last = tab.bounding_box("Too hot for water")
    expect last.y + last.height <= 700.0
  }
}

const sideways_phones = [(844, 390), (800, 360), (667, 375), (932, 430)]

fn is_in_view(bounds: BoundingBox, width: Int, height: Int) -> Bool {
  // The page scrolls by whole pixels, and its parts needn't end on one.
  bounds.x >= 0.0
    and bounds.y > -1.0
    and bounds.x + bounds.width <= F64(width)
    and bounds.y + bounds.height < F64(height + 1)
}

test "a sideways phone shows the whole room, the stations and the smith's words at once" {
  set_time_limit(16m)
  tab = open_smithy(width: 844, height: 390, has_touch_screen: true)
  get_long_advice(tab)
  for (width, height) in sideways_phones {
    tab.resize(width, height)
    expect tab.bounding_box(css("main")).y == 0.0 and not tab.overflows_horizontally(css("html"))
    (room, speech) = (tab.bounding_box(css("#room")), tab.bounding_box(css(".speech")))
    expect is_in_view(room, width, height) and is_in_view(speech, width, height)
    expect room.height >= 220.0 and not room.overlaps(speech)
    buttons = tab.bounding_boxes(css(".stations button"))
    expect buttons.size == 7 and buttons.all(button => is_in_view(button, width, height))
    for k in 1..7 { expect not buttons[k].overlaps(buttons[k - 1]) }
  }
}

// The room takes every swipe that begins on it, so it must never be able to fill the screen.
test "a touch screen of any shape has space to swipe, however far it's scrolled" {
  set_time_limit(8m)
  tab = open_smithy(has_touch_screen: true, has_gpu: false)
  for width in 320..=1400 by 72 {
    for height in 280..=840 by 40 {
      tab.resize(width, height)
      room = tab.bounding_box(css("#room"))
      expect max(F64(width) - room.width, F64(height) - room.height) >= 16.0
      expect not tab.overflows_horizontally(css("html"))
    }
  }
}

// Swipes along the screen's right side, and returns whether that scrolled anything.
fn swipe(tab: BrowserTab, width: Int, from: F64, to: F64) -> Bool {
  before = tab.bounding_box(css(".balance"))
  (x, top) = (F64(width) - 40.0, tab.bounding_box(css("main")).y)
  tab.finger_down(css("main"), x, from - top)
  tab.finger_move(css("main"), x, to - top)
  tab.finger_up()
  tab.bounding_box(css(".balance")) != before
}

test "swipes alone reach all of a sideways phone's page, and then its top again" {
  set_time_limit(8m)
  (width, height) = sideways_phones[each(0..4)]
  tab = open_smithy(has_touch_screen: true, has_gpu: false)
  tab.click(role(:tab, "Ledger"))
  tab.resize(width, height)
  while swipe(tab, width, 150.0, 230.0) {}
  var unseen = [
    ".segmented",
    ".toolbar",
    ".inspector [role=tablist]",
    "#close-up",
    ".readout",
    ".lessons",
    ".notebook",
  ].map(part => css(part))
  loop {
    unseen.retain(part => not is_in_view(tab.bounding_box(part), width, height))
    if not swipe(tab, width, 190.0, 150.0) { break }
  }

  expect unseen == []
  while swipe(tab, width, 150.0, 230.0) {}
  expect tab.bounding_box(css("main")).y == 0.0
  expect tab.has_text(css(".guide"), "The smith is showing you.")
}

test "only a sideways phone has the smith's words beside the room" {
  tab = open_smithy(has_touch_screen: true, has_gpu: false)
  for (width, height) in [(390, 800), (320, 480), (768, 1024), (960, 540), (1024, 768)] {
    tab.resize(width, height)
    room = tab.bounding_box(css("#room"))
    expect tab.bounding_box(css(".speech")).y > room.y + room.height
  }
}
