import test_tabs { BrowserTab, css, open_blank_tab }
import ../shop/station { Station }
import ../teaching/lessons { Lesson }
import ../viewer { room_pixel }

with test_tabs

fn open_room() -> BrowserTab {
  tab = open_blank_tab()
  tab.add_touch_screen()
  tab.resize(1000, 700)
  tab.visit("/")
  tab
}

fn destinations(tab: BrowserTab) -> List<Text> { tab.texts(css(`.stations [aria-pressed="true"]`)) }

test "each station's button is below the place where a drag lowers the chisel into it" {
  tab = open_room()
  room = tab.bounding_box(css("#room"))
  for label in ["Charcoal", "Forge", "Oil", "Water", "Flame", "Wheel", "Anvil"] {
    button = tab.bounding_box(label)
    tab.point_at(css("#room"), button.x + button.width / 2.0 - room.x, room_pixel(tab, 0.0, 70.0).1)
    tab.pointer_down()
    tab.pointer_up()
    expect destinations(tab) == [label]
  }
}

test "the chisel follows the pointer only while it's held down" {
  tab = open_room()
  (oil, water, wheel) =
    (room_pixel(tab, 77.0, 70.0), room_pixel(tab, 102.0, 70.0), room_pixel(tab, 159.0, 70.0))
  tab.point_at(css("#room"), oil.0, oil.1)
  tab.right_click(css("#room"))
  expect tab.has_text(css(".guide"), "The smith is showing you.")

  tab.point_at(css("#room"), oil.0, oil.1)
  tab.pointer_down()
  tab.point_at(css("#room"), water.0, water.1)
  tab.pointer_up()
  tab.point_at(css("#room"), wheel.0, wheel.1)
  expect destinations(tab) == ["Water"]
  expect tab.has_text(css(".guide"), "You have the tongs.")

  tab.finger_down(css("#room"), oil.0, oil.1)
  tab.cancel_touch()
  tab.point_at(css("#room"), wheel.0 + 1.0, wheel.1)
  expect destinations(tab) == ["Oil"]
}

test "a drag lowers the chisel to the wheel when it's let go there, and not when it's canceled" {
  tab = open_room()
  wheel = room_pixel(tab, 159.0, 70.0)
  tab.finger_down(css("#room"), wheel.0, wheel.1)
  tab.cancel_touch()
  expect destinations(tab) == []

  tab.point_at(css("#room"), wheel.0, wheel.1)
  tab.pointer_down()
  expect destinations(tab) == []
  tab.pointer_up()
  expect destinations(tab) == ["Wheel"]
}

fn point_low_at(tab: BrowserTab, stop: Station) {
  (left, top) = room_pixel(tab, F64(stop.x), 70.0)
  tab.point_at(css("#room"), left, top)
}

// The mouse is busy, so a button is pressed by the keyboard.
fn give(tab: BrowserTab, order: Str) {
  if order.size == 1 { tab.press(order) } else { tab.press_in(order, "enter") }
}

test "whatever moves the tongs, takes a new bar or starts a lesson ends a drag" {
  set_time_limit(8m)
  tab = open_room()
  keys: List<Text> = ["1", "2", "3", "4", "5", "6", "7", "l", "w", "s", "n"]
  buttons: List<Text> = Station.all.map(stop => stop.label) + ["Lift out", "New bar"]
  for order in keys + buttons + Lesson.all.map(lesson => lesson.title) {
    point_low_at(tab, :forge)
    tab.pointer_down()
    expect destinations(tab) == ["Forge"]
    give(tab, order)
    tab.press("p")
    before = tab.screen()
    point_low_at(tab, :oil)
    expect tab.screen() == before
    tab.pointer_up()
    expect tab.screen() == before
  }
}

test "a drag goes on after any other order, and after a C that does nothing" {
  tab = open_room()
  point_low_at(tab, :forge)
  tab.pointer_down()
  for k, order in ["c", "p", "Oak", "Heat"] {
    give(tab, order)
    point_low_at(tab, Station.all[k])
    expect destinations(tab) == [Station.all[k].label]
  }
}
