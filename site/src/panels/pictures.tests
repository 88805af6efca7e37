import test_tabs { BrowserTab, css, open_blank_tab }
import ../viewer { room_pixel }

with test_tabs

fn open_room() -> BrowserTab {
  tab = open_blank_tab()
  tab.add_touch_screen()
  tab.resize(1000, 700)
  tab.visit("/")
  tab
}

fn destinations(tab: BrowserTab) -> List<Text> { tab.texts(css(`.stations [aria-pressed="true"]`)) }

test "each station's button is below the place where a drag lowers the chisel into it" {
  tab = open_room()
  room = tab.bounding_box(css("#room"))
  for label in ["Charcoal", "Forge", "Oil", "Water", "Flame", "Wheel", "Anvil"] {
    button = tab.bounding_box(label)
    tab.point_at(css("#room"), button.x + button.width / 2.0 - room.x, room_pixel(tab, 0.0, 70.0).1)
    tab.pointer_down()
    tab.pointer_up()
    expect destinations(tab) == [label]
  }
}

test "the chisel follows the pointer only while it's held down" {
  tab = open_room()
  (oil, water, wheel) =
    (room_pixel(tab, 77.0, 70.0), room_pixel(tab, 102.0, 70.0), room_pixel(tab, 159.0, 70.0))
  tab.point_at(css("#room"), oil.0, oil.1)
  tab.right_click(css("#room"))
  expect tab.has_text(css(".guide"), "The smith is showing you.")

  tab.point_at(css("#room"), oil.0, oil.1)
  tab.pointer_down()
  tab.point_at(css("#room"), water.0, water.1)
  tab.pointer_up()
  tab.point_at(css("#room"), wheel.0, wheel.1)
  expect destinations(tab) == ["Water"]
  expect tab.has_text(css(".guide"), "You have the tongs.")

  tab.finger_down(css("#room"), oil.0, oil.1)
  tab.cancel_touch()
  tab.point_at(css("#room"), wheel.0 + 1.0, wheel.1)
  expect destinations(tab) == ["Oil"]
}

test "a drag lowers the chisel to the wheel when it's let go there, and not when it's canceled" {
  tab = open_room()
  wheel = room_pixel(tab, 159.0, 70.0)
  tab.finger_down(css("#room"), wheel.0, wheel.1)
  tab.cancel_touch()
  expect destinations(tab) == []

  tab.point_at(css("#room"), wheel.0, wheel.1)
  tab.pointer_down()
  expect destinations(tab) == []
  tab.pointer_up()
  expect destinations(tab) == ["Wheel"]
}
