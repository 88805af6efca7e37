// How the mouse and fingers drag the chisel about the room.
import shading { Vec2, vec2 }
import test_tabs { BrowserTab, css, wait }
import ../shop/station { Station }
import ../teaching/lessons { Lesson }
import ../viewer {
  Hue, cell_hue, destinations, drag_and_drop, figures, look, make_visits, open_smithy,
  open_with_new_bar, room_hue, room_pixel, shows_tongs_raised_at, speech, verdicts,
  warm_until_the_call,
}

with test_tabs

table Pointer | finger: Int? {
  mouse       | none
  thumb       | 1
  forefinger  | 2
}

// At this height, a drag lowers the chisel into the station. At 90, it goes right to the bottom.
fn low_at(stop: Station, y: F32 = 70) -> Vec2 { vec2(stop.x, y) }

fn put_down(tab: BrowserTab, pointer: Pointer, at: Vec2) {
  (left, top) = room_pixel(tab, F64(at.x), F64(at.y))
  if pointer.finger is some(finger) {
    tab.finger_down(css("#room"), left, top, finger: finger)
  } else {
    tab.point_at(css("#room"), left, top)
    tab.pointer_down()
  }
}

fn slide(tab: BrowserTab, pointer: Pointer, to: Vec2) {
  (left, top) = room_pixel(tab, F64(to.x), F64(to.y))
  if pointer.finger is some(finger) {
    tab.finger_move(css("#room"), left, top, finger: finger)
  } else {
    tab.point_at(css("#room"), left, top)
  }
}

fn let_go(tab: BrowserTab, pointer: Pointer) {
  if pointer.finger is some(finger) { tab.finger_up(finger: finger) } else { tab.pointer_up() }
}

test "each station's button is below the place where a drag lowers the chisel into it" {
  tab = open_smithy(has_touch_screen: true, has_gpu: false)
  room = tab.bounding_box(css("#room"))
  for label in ["Charcoal", "Forge", "Oil", "Water", "Flame", "Wheel", "Anvil"] {
    button = tab.bounding_box(label)
    tab.point_at(css("#room"), button.x + button.width / 2.0 - room.x, room_pixel(tab, 0.0, 70.0).1)
    tab.pointer_down()
    tab.pointer_up()
    expect destinations(tab) == [label]
  }
}

test "the chisel follows the pointer only while it's held down" {
  tab = open_smithy(has_touch_screen: true, has_gpu: false)
  (oil, water, wheel) =
    (room_pixel(tab, 77.0, 70.0), room_pixel(tab, 102.0, 70.0), room_pixel(tab, 159.0, 70.0))
  tab.point_at(css("#room"), oil.0, oil.1)
  tab.right_click(css("#room"))
  expect tab.has_text(css(".guide"), "The smith is showing you.")

  tab.point_at(css("#room"), oil.0, oil.1)
  tab.pointer_down()
  tab.point_at(css("#room"), water.0, water.1)
  tab.pointer_up()
  tab.point_at(css("#room"), wheel.0, wheel.1)
  expect destinations(tab) == ["Water"]
  expect tab.has_text(css(".guide"), "You have the tongs.")

  tab.finger_down(css("#room"), oil.0, oil.1)
  tab.cancel_touch()
  tab.point_at(css("#room"), wheel.0 + 1.0, wheel.1)
  expect destinations(tab) == ["Oil"]
}

test "a drag lowers the chisel to the wheel when it's let go there, and not when it's canceled" {
  tab = open_smithy(has_touch_screen: true, has_gpu: false)
  wheel = room_pixel(tab, 159.0, 70.0)
  tab.finger_down(css("#room"), wheel.0, wheel.1)
  tab.cancel_touch()
  expect destinations(tab) == []

  tab.point_at(css("#room"), wheel.0, wheel.1)
  tab.pointer_down()
  expect destinations(tab) == []
  tab.pointer_up()
  expect destinations(tab) == ["Wheel"]
}

// The mouse is busy, so a button is pressed by the keyboard.
fn give(tab: BrowserTab, order: Str) {
  if order.size == 1 { tab.press(order) } else { tab.press_in(order, "enter") }
}

test "whatever moves the tongs, takes a new bar or starts a lesson ends a drag" {
  set_time_limit(8m)
  tab = open_smithy(has_touch_screen: true, has_gpu: false)
  keys: List<Text> = ["1", "2", "3", "4", "5", "6", "7", "l", "w", "s", "n"]
  buttons: List<Text> = Station.all.map(stop => stop.label) + ["Lift out", "New bar"]
  for order in keys + buttons + Lesson.all.map(lesson => lesson.title) {
    put_down(tab, :mouse, low_at(:forge))
    expect destinations(tab) == ["Forge"]
    give(tab, order)
    tab.press("p")
    before = tab.screen()
    slide(tab, :mouse, low_at(:oil))
    expect tab.screen() == before
    tab.pointer_up()
    expect tab.screen() == before
  }
}

test "a drag goes on after any other order, and after a C that does nothing" {
  tab = open_smithy(has_touch_screen: true, has_gpu: false)
  put_down(tab, :mouse, low_at(:forge))
  for k, order in ["c", "p", "Oak", "Heat"] {
    give(tab, order)
    slide(tab, :mouse, low_at(Station.all[k]))
    expect destinations(tab) == [Station.all[k].label]
  }
}

// A pointer that's moved is put down first, unless it's down already.
type Gesture = move(Pointer, Station) | let_go(Pointer) | cancel_touch | lift_out

test "however many pointers are down, a drag is worked only by the one that began it" (
  gestures: [Gesture; 16],
) {
  set_time_limit(32m)
  tab = open_smithy(has_touch_screen: true, has_gpu: false)
  var down = List<Pointer>(), drag: (Pointer, Station)? = none, chosen: Station? = none
  for gesture in gestures {
    match gesture {
      :move(pointer, stop) => {
        is_press = not down.has(pointer)
        if is_press {
          put_down(tab, pointer, low_at(stop))
          down.push(pointer)
        } else {
          slide(tab, pointer, low_at(stop))
        }

        // No time passes here, so a drag goes on waiting above the wheel.
        if (is_press and drag is none) or drag?.0 == pointer {
          (drag, chosen) = ((pointer, stop), if stop == :wheel { none } else { stop })
        }
      }
      :let_go(pointer) => {
        if down.has(pointer) { let_go(tab, pointer) }
        down.retain(other => other != pointer)
        if drag is some((holder, stop)) and holder == pointer { (drag, chosen) = (none, stop) }
      }
      :cancel_touch => {
        if down.any(pointer => pointer != :mouse) { tab.cancel_touch() }
        down.retain(pointer => pointer == :mouse)
        if drag?.0 != :mouse { drag = none }
      }
      :lift_out => {
        tab.press("l")
        (drag, chosen) = (none, none)
      }
    }

    expect destinations(tab) == if chosen is some(stop) { [stop.label] } else { [] }
  }
}

// If the page missed that, the drag would never end, and would keep every other pointer out.
test "a drag ends when it's let go outside the room, or behind the list of keys" {
  set_time_limit(8m)
  pointer = each(Pointer.mouse, Pointer.thumb)
  tab = open_smithy(has_touch_screen: true, has_gpu: false)
  put_down(tab, pointer, low_at(:forge))
  put_down(tab, :forefinger, low_at(:oil))
  let_go(tab, :forefinger)
  if each(false, true) {
    tab.press("?")
    let_go(tab, pointer)
    tab.press("escape")
  } else {
    if pointer == :mouse {
      tab.point_at(css("#room"), 150.0, 600.0)
    } else {
      tab.finger_move(css("#room"), 150.0, 600.0)
    }

    let_go(tab, pointer)
  }

  put_down(tab, :forefinger, low_at(:water))
  expect destinations(tab) == ["Water"]
}

// From here on, the tests have a GPU, so time passes and the chisel moves.

test "the chisel follows a drag, and stays where it's let go" {
  set_time_limit(8m)
  tab = open_smithy()
  drag_and_drop(tab, 140.0, 38.0)
  tab.point_at(css("#room"), 60.0, 200.0)
  wait(2s)
  look(tab)
  expect room_hue(tab, 140.0, 34.0) == :white
  expect room_hue(tab, 133.0, 34.0) == :dark
  expect shows_tongs_raised_at(tab, 140)
}

test "a pointer that's held still at the wheel polishes the chisel, and one that passes doesn't" {
  set_time_limit(16m)
  tab = open_with_new_bar(visits: [(:charcoal, 14), (:water, 6)])
  put_down(tab, :mouse, low_at(:water, y: 90))
  for _ in 0..2 {
    slide(tab, :mouse, low_at(:wheel, y: 90))
    wait(750ms)
    expect tab.has_text(css(".speech"), "polish it on the wheel")
    slide(tab, :mouse, low_at(:anvil, y: 90))
  }

  slide(tab, :mouse, low_at(:wheel, y: 90))
  wait(1.5s)
  expect speech(tab) == ["Warm the shank in the flame, until the edge turns straw."]
}

test "a key ends a drag, so moving the mouse and letting go doesn't put the chisel back" {
  set_time_limit(16m)
  key = each("c", "3", "n")
  tab = open_with_new_bar()
  put_down(tab, :mouse, low_at(:forge, y: 90))
  wait(5s)
  tab.press(key)
  slide(tab, :mouse, low_at(:forge, y: 90) + vec2(1, 0))
  tab.pointer_up()
  wait(3s)
  expect destinations(tab) == if key == "3" { ["Oil"] } else { [] }
  expect tab.is_disabled("Let it cool") == (key != "3")
  if key == "n" { expect figures(tab)[0] == "20 °C" }
  if key != "3" {
    look(tab)
    above = if key == "c" { Station.forge } else { Station.charcoal }
    expect shows_tongs_raised_at(tab, above.x)
  }

  put_down(tab, :mouse, low_at(:water, y: 90))
  tab.pointer_up()
  expect destinations(tab) == ["Water"]
}

// This leaves a sound chisel with a straw edge in the water.
fn finish_chisel(tab: BrowserTab) {
  make_visits(tab, [(:charcoal, 14), (:water, 6), (:wheel, 3)])
  warm_until_the_call(tab)
  make_visits(tab, [(:water, 5)])
}

test "a second finger that brushes the forge leaves the chisel to the first" {
  set_time_limit(32m)
  tab = open_with_new_bar(has_touch_screen: true)
  tab.resize(1024, 768)
  finish_chisel(tab)
  put_down(tab, :thumb, low_at(:water, y: 80))
  put_down(tab, :forefinger, low_at(:forge, y: 80))
  wait(250ms)
  let_go(tab, :forefinger)
  wait(2s)
  expect destinations(tab) == ["Water"]
  expect speech(tab) == ["The edge is right for granite. Try it on the anvil."]
  slide(tab, :thumb, vec2(Station.water.x, 38))
  wait(1s)
  look(tab)
  expect destinations(tab) == []
  expect shows_tongs_raised_at(tab, Station.water.x)
}

// The colors of the blade, from the edge up.
fn bands(tab: BrowserTab) -> List<Hue> {
  look(tab)
  List.filled_by(12, k => cell_hue(tab, 8, 62 - 2 * k))
}

test "a second finger on the wall doesn't drop a passing chisel on the wheel" {
  set_time_limit(32m)
  tab = open_with_new_bar(has_touch_screen: true)
  tab.resize(1024, 768)
  finish_chisel(tab)
  put_down(tab, :thumb, low_at(:water, y: 80))
  for step in 1..=6 {
    x = Station.water.x + (Station.anvil.x - Station.water.x) * F32(step) / 6
    slide(tab, :thumb, vec2(x, 80))
    if step == 4 { put_down(tab, :forefinger, vec2(170, 20)) }
    wait(100ms)
    if step == 4 { let_go(tab, :forefinger) }
    wait(150ms)
  }

  let_go(tab, :thumb)
  wait(3s)
  expect verdicts(tab) == ["It cuts granite without a mark."]
  tab.click("Lift out")
  wait(2s)
  colors = bands(tab)
  expect colors.first() == :yellow and colors.has(:purple) and colors.last() == :blue
}
