// How the page fits phones, touch screens and small windows.
import test_tabs { BoundingBox, BrowserTab, css, role, wait }
import ./viewer { make_visits, open_smithy, speech }

with test_tabs

// These are about the longest words that the smith has.
fn get_long_advice(tab: BrowserTab) {
  make_visits(tab, [(:forge, 9), (:anvil, 3)])
  expect speech(tab) == [
    "The head and the blade dented. "
      + "It's hot enough, but the blade needs a longer soak in the charcoal. Water may crack it.",
  ]
}

test "a phone shows the stations, the smith's words and the whole close-up at once" {
  set_time_limit(16m)
  tab = open_smithy(width: 390, height: 800)
  get_long_advice(tab)
  expect tab.bounding_box(css("header")).y == 0.0 and not tab.overflows_horizontally(css("html"))
  var above = 0.0
  for part in [".stations button:last-child", ".speech", "#close-up"] {
    bounds = tab.bounding_box(css(part))
    expect above <= bounds.y and bounds.y + bounds.height <= 800.0
    above = bounds.y + bounds.height
  }

  expect tab.bounding_box(css("#close-up")).height >= 240.0
}

test "after cooling, a phone shows the header, the stations, the smith and the close-up at once" {
  set_time_limit(16m)
  tab = open_smithy(width: 390, height: 800)
  tab.click("New bar")
  tab.click("Forge")
  wait(5s)
  tab.press("c")
  expect tab.bounding_box(css("header")).y == 0.0 and not tab.overflows_horizontally(css("html"))
  expect tab.bounding_box("Let it cool").y == tab.bounding_box("Pause").y
  for part in [
    "header button:not(.wide-only)",
    ".stations button",
    ".speech",
    "#close-up",
    ".legend",
  ] {
    boxes = tab.bounding_boxes(css(part))
    expect not boxes.is_empty()
    for bounds in boxes {
      expect bounds.x >= 0.0 and bounds.x + bounds.width <= 390.0
      expect bounds.y >= 0.0 and bounds.y + bounds.height <= 800.0
    }
  }

  expect tab.bounding_box(css("#close-up")).height >= 270.0
}

test "a touch screen's larger buttons still fit a phone's one row, above the whole close-up" {
  tab = open_smithy(width: 390, height: 800, has_touch_screen: true, has_gpu: false)
  tab.click("New bar")
  (first, last) = (tab.bounding_box("Lift out"), tab.bounding_box("Pause"))
  expect first.y == last.y and last.x + last.width <= 390.0
  close_up = tab.bounding_box(css("#close-up"))
  expect tab.bounding_box(css("header")).y == 0.0 and close_up.y + close_up.height <= 800.0
}

test "a small window has room for the smith's words and all six lessons" {
  set_time_limit(16m)
  tab = open_smithy()
  get_long_advice(tab)
  for width in [910, 1000, 1220, 1440] {
    tab.resize(width, 700)
    last = tab.bounding_box("Too hot for water")
    expect last.y + last.height <= 700.0
  }
}

const sideways_phones = [(844, 390), (800, 360), (667, 375), (932, 430)]

fn is_in_view(bounds: BoundingBox, width: Int, height: Int) -> Bool {
  // The page scrolls by whole pixels, and its parts needn't end on one.
  bounds.x >= 0.0
    and bounds.y > -1.0
    and bounds.x + bounds.width <= F64(width)
    and bounds.y + bounds.height < F64(height + 1)
}

test "a sideways phone shows the whole room, the stations and the smith's words at once" {
  set_time_limit(16m)
  tab = open_smithy(width: 844, height: 390, has_touch_screen: true)
  get_long_advice(tab)
  for (width, height) in sideways_phones {
    tab.resize(width, height)
    expect tab.bounding_box(css("main")).y == 0.0 and not tab.overflows_horizontally(css("html"))
    (room, speech) = (tab.bounding_box(css("#room")), tab.bounding_box(css(".speech")))
    expect is_in_view(room, width, height) and is_in_view(speech, width, height)
    expect room.height >= 220.0 and not room.overlaps(speech)
    buttons = tab.bounding_boxes(css(".stations button"))
    expect buttons.size == 7 and buttons.all(button => is_in_view(button, width, height))
    for k in 1..7 { expect not buttons[k].overlaps(buttons[k - 1]) }
  }
}

// The room takes every swipe that begins on it, so it must never be able to fill the screen.
test "a touch screen of any shape has space to swipe, however far it's scrolled" {
  set_time_limit(8m)
  tab = open_smithy(has_touch_screen: true, has_gpu: false)
  for width in 320..=1400 by 72 {
    for height in 280..=840 by 40 {
      tab.resize(width, height)
      room = tab.bounding_box(css("#room"))
      expect max(F64(width) - room.width, F64(height) - room.height) >= 16.0
      expect not tab.overflows_horizontally(css("html"))
    }
  }
}

// Swipes along the screen's right side, and returns whether that scrolled anything.
fn swipe(tab: BrowserTab, width: Int, from: F64, to: F64) -> Bool {
  before = tab.bounding_box(css(".balance"))
  (x, top) = (F64(width) - 40.0, tab.bounding_box(css("main")).y)
  tab.finger_down(css("main"), x, from - top)
  tab.finger_move(css("main"), x, to - top)
  tab.finger_up()
  tab.bounding_box(css(".balance")) != before
}

test "swipes alone reach all of a sideways phone's page, and then its top again" {
  set_time_limit(8m)
  (width, height) = sideways_phones[each(0..4)]
  tab = open_smithy(has_touch_screen: true, has_gpu: false)
  tab.click(role(:tab, "Ledger"))
  tab.resize(width, height)
  while swipe(tab, width, 150.0, 230.0) {}
  var unseen = [
    ".segmented",
    ".toolbar",
    ".inspector [role=tablist]",
    "#close-up",
    ".readout",
    ".lessons",
    ".notebook",
  ].map(part => css(part))
  loop {
    unseen.retain(part => not is_in_view(tab.bounding_box(part), width, height))
    if not swipe(tab, width, 190.0, 150.0) { break }
  }

  expect unseen == []
  while swipe(tab, width, 150.0, 230.0) {}
  expect tab.bounding_box(css("main")).y == 0.0
  expect tab.has_text(css(".guide"), "The smith is showing you.")
}

test "only a sideways phone has the smith's words beside the room" {
  tab = open_smithy(has_touch_screen: true, has_gpu: false)
  for (width, height) in [(390, 800), (320, 480), (768, 1024), (960, 540), (1024, 768)] {
    tab.resize(width, height)
    room = tab.bounding_box(css("#room"))
    expect tab.bounding_box(css(".speech")).y > room.y + room.height
  }
}
