import test_tabs { BrowserTab, css }
import ../shop/station { Station }
import ../teaching/lessons { Lesson }
import ../viewer { destinations, open_smithy, room_pixel }

with test_tabs

test "each station's button is below the place where a drag lowers the chisel into it" {
  tab = open_smithy(has_touch_screen: true, has_gpu: false)
  room = tab.bounding_box(css("#room"))
  for label in ["Charcoal", "Forge", "Oil", "Water", "Flame", "Wheel", "Anvil"] {
    button = tab.bounding_box(label)
    tab.point_at(css("#room"), button.x + button.width / 2.0 - room.x, room_pixel(tab, 0.0, 70.0).1)
    tab.pointer_down()
    tab.pointer_up()
    expect destinations(tab) == [label]
  }
}

test "the chisel follows the pointer only while it's held down" {
  tab = open_smithy(has_touch_screen: true, has_gpu: false)
  (oil, water, wheel) =
    (room_pixel(tab, 77.0, 70.0), room_pixel(tab, 102.0, 70.0), room_pixel(tab, 159.0, 70.0))
  tab.point_at(css("#room"), oil.0, oil.1)
  tab.right_click(css("#room"))
  expect tab.has_text(css(".guide"), "The smith is showing you.")

  tab.point_at(css("#room"), oil.0, oil.1)
  tab.pointer_down()
  tab.point_at(css("#room"), water.0, water.1)
  tab.pointer_up()
  tab.point_at(css("#room"), wheel.0, wheel.1)
  expect destinations(tab) == ["Water"]
  expect tab.has_text(css(".guide"), "You have the tongs.")

  tab.finger_down(css("#room"), oil.0, oil.1)
  tab.cancel_touch()
  tab.point_at(css("#room"), wheel.0 + 1.0, wheel.1)
  expect destinations(tab) == ["Oil"]
}

test "a drag lowers the chisel to the wheel when it's let go there, and not when it's canceled" {
  tab = open_smithy(has_touch_screen: true, has_gpu: false)
  wheel = room_pixel(tab, 159.0, 70.0)
  tab.finger_down(css("#room"), wheel.0, wheel.1)
  tab.cancel_touch()
  expect destinations(tab) == []

  tab.point_at(css("#room"), wheel.0, wheel.1)
  tab.pointer_down()
  expect destinations(tab) == []
  tab.pointer_up()
  expect destinations(tab) == ["Wheel"]
}

fn point_low_at(tab: BrowserTab, stop: Station) {
  (left, top) = room_pixel(tab, F64(stop.x), 70.0)
  tab.point_at(css("#room"), left, top)
}

// The mouse is busy, so a button is pressed by the keyboard.
fn give(tab: BrowserTab, order: Str) {
  if order.size == 1 { tab.press(order) } else { tab.press_in(order, "enter") }
}

test "whatever moves the tongs, takes a new bar or starts a lesson ends a drag" {
  set_time_limit(8m)
  tab = open_smithy(has_touch_screen: true, has_gpu: false)
  keys: List<Text> = ["1", "2", "3", "4", "5", "6", "7", "l", "w", "s", "n"]
  buttons: List<Text> = Station.all.map(stop => stop.label) + ["Lift out", "New bar"]
  for order in keys + buttons + Lesson.all.map(lesson => lesson.title) {
    point_low_at(tab, :forge)
    tab.pointer_down()
    expect destinations(tab) == ["Forge"]
    give(tab, order)
    tab.press("p")
    before = tab.screen()
    point_low_at(tab, :oil)
    expect tab.screen() == before
    tab.pointer_up()
    expect tab.screen() == before
  }
}

test "a drag goes on after any other order, and after a C that does nothing" {
  tab = open_smithy(has_touch_screen: true, has_gpu: false)
  point_low_at(tab, :forge)
  tab.pointer_down()
  for k, order in ["c", "p", "Oak", "Heat"] {
    give(tab, order)
    point_low_at(tab, Station.all[k])
    expect destinations(tab) == [Station.all[k].label]
  }
}

table Pointer | finger: Int? {
  mouse       | none
  thumb       | 1
  forefinger  | 2
}

// A pointer that's moved is put down first, unless it's down already.
type Gesture = move(Pointer, Station) | let_go(Pointer) | cancel_touch | lift_out

fn put_down(tab: BrowserTab, pointer: Pointer, stop: Station) {
  if pointer.finger is some(finger) {
    (left, top) = room_pixel(tab, F64(stop.x), 70.0)
    tab.finger_down(css("#room"), left, top, finger: finger)
  } else {
    point_low_at(tab, stop)
    tab.pointer_down()
  }
}

fn slide(tab: BrowserTab, pointer: Pointer, stop: Station) {
  finger = pointer.finger else return point_low_at(tab, stop)
  (left, top) = room_pixel(tab, F64(stop.x), 70.0)
  tab.finger_move(css("#room"), left, top, finger: finger)
}

fn let_go(tab: BrowserTab, pointer: Pointer) {
  if pointer.finger is some(finger) { tab.finger_up(finger: finger) } else { tab.pointer_up() }
}

test "however many pointers are down, a drag is worked only by the one that began it" (
  gestures: [Gesture; 16],
) {
  set_time_limit(32m)
  tab = open_smithy(has_touch_screen: true, has_gpu: false)
  var down = List<Pointer>(), drag: (Pointer, Station)? = none, chosen: Station? = none
  for gesture in gestures {
    match gesture {
      :move(pointer, stop) => {
        is_press = not down.has(pointer)
        if is_press {
          put_down(tab, pointer, stop)
          down.push(pointer)
        } else {
          slide(tab, pointer, stop)
        }

        // No time passes here, so a drag goes on waiting above the wheel.
        if (is_press and drag is none) or drag?.0 == pointer {
          (drag, chosen) = ((pointer, stop), if stop == :wheel { none } else { stop })
        }
      }
      :let_go(pointer) => {
        if down.has(pointer) { let_go(tab, pointer) }
        down.retain(other => other != pointer)
        if drag is some((holder, stop)) and holder == pointer { (drag, chosen) = (none, stop) }
      }
      :cancel_touch => {
        if down.any(pointer => pointer != :mouse) { tab.cancel_touch() }
        down.retain(pointer => pointer == :mouse)
        if drag?.0 != :mouse { drag = none }
      }
      :lift_out => {
        tab.press("l")
        (drag, chosen) = (none, none)
      }
    }

    expect destinations(tab) == if chosen is some(stop) { [stop.label] } else { [] }
  }
}

// If the page missed that, the drag would never end, and would keep every other pointer out.
test "a drag ends when it's let go outside the room, or behind the list of keys" {
  set_time_limit(8m)
  pointer = each(Pointer.mouse, Pointer.thumb)
  tab = open_smithy(has_touch_screen: true, has_gpu: false)
  put_down(tab, pointer, :forge)
  put_down(tab, :forefinger, :oil)
  let_go(tab, :forefinger)
  if each(false, true) {
    tab.press("?")
    let_go(tab, pointer)
    tab.press("escape")
  } else {
    if pointer == :mouse {
      tab.point_at(css("#room"), 150.0, 600.0)
    } else {
      tab.finger_move(css("#room"), 150.0, 600.0)
    }

    let_go(tab, pointer)
  }

  put_down(tab, :forefinger, :water)
  expect destinations(tab) == ["Water"]
}
