// What a drag does to the colors, on its way past the wheel or to it.
import shading { vec2 }
import ../rules/film { Color }
import ../rules/shape { cell_count, edge }
import ../teaching/advice { next_step }
import ../teaching/cues { is_called }
import ./handling { anvil_says, drag, hardened, polished, spend, wait_steps, wait_until }
import ./smithy { Smithy }
import ./station { Station }
import ./tongs { is_at_goal }

// This is lower than the chisel can go at any station.
const floor_y: F32 = 80

fn colors(shop: Smithy) -> List<Color> {
  List.filled_by(cell_count, cell => shop.chisel.color(cell))
}

fn tempered_to_straw() -> Smithy {
  var shop = polished(:granite)
  shop.carry_to(:flame)
  wait_until(edit shop, is_called)
  spend(edit shop, 6, :water)
  shop
}

fn drag_level(edit shop: Smithy, from: Station, to: Station, height: F32, steps: Int) {
  drag(edit shop, vec2(from.x, height), 1)
  drag(edit shop, vec2(to.x, height), steps)
}

fn has_lost_color(before: [Color], shop: Smithy) -> Bool {
  for cell, color in before {
    if Int(shop.chisel.color(cell)) < Int(color) { return true }
  }

  false
}

test "a chisel that's dragged level from the water to the anvil keeps its colors" {
  var shop = tempered_to_straw()
  before = colors(shop)
  drag_level(edit shop, :water, :anvil, each(Station.anvil.lowest, floor_y), each(60, 120))
  wait_until(edit shop, now => now.marks is not none)
  expect not has_lost_color(before, shop)
  expect shop.chisel.color(edge) == :straw
  expect anvil_says(shop) == "It cuts granite without a mark."
}

test "a chisel that's dragged level from the anvil back to the flame keeps its colors" {
  var shop = tempered_to_straw()
  spend(edit shop, 3, :anvil)
  before = colors(shop)
  drag_level(edit shop, :anvil, :flame, floor_y, 90)
  wait_until(edit shop, now => is_at_goal(now.tongs))
  expect not has_lost_color(before, shop)
}

fn is_all(shop: Smithy, color: Color) -> Bool { colors(shop) == List.filled(936, color) }

test "a chisel that's let go at the wheel comes down, and is polished" {
  var shop = hardened(:granite)
  drag_level(edit shop, :water, :wheel, floor_y, each(1, 30, 60))
  shop.tongs.let_go()
  expect shop.tongs.destination() == :wheel
  wait_steps(edit shop, 120)
  expect is_all(shop, :bright)
  expect next_step(shop) == "Warm the shank in the flame, until the edge turns straw."
}

test "a chisel that's held at the wheel waits a second, which starts again if the hand leaves" {
  var shop = hardened(:granite)
  drag_level(edit shop, :water, :wheel, floor_y, 1)
  wait_steps(edit shop, 45)
  expect is_all(shop, :black)
  steps = each(1, 10)
  drag(edit shop, vec2(Station.anvil.x, floor_y), steps)
  drag(edit shop, vec2(Station.wheel.x, floor_y), steps)
  wait_steps(edit shop, 45)
  expect is_all(shop, :black)
  wait_steps(edit shop, 120)
  expect is_all(shop, :bright)
}

test "the second goes on while the hand moves about the wheel's station, high or low" {
  var shop = Smithy()
  drag(edit shop, vec2(146, each(0, 80)), 1)
  drag(edit shop, vec2(172, floor_y), 58)
  expect shop.tongs.destination() is none
  wait_steps(edit shop, 2)
  expect shop.tongs.destination() == :wheel
}

test "a chisel that's down at the wheel follows the hand at once" {
  var shop = Smithy()
  spend(edit shop, 3, :wheel)
  for height in [40, 60] {
    drag(edit shop, vec2(Station.wheel.x, F32(height)), 1)
    wait_steps(edit shop, 20)
    expect (shop.tongs.at.y - F32(height)).abs() < 0.3
  }
}

test "a button doesn't wait for a drag, and isn't undone when that ends" {
  stop = each(Station.wheel, Station.oil)
  var shop = Smithy()
  drag(edit shop, vec2(Station.wheel.x, 40), 1)
  shop.carry_to(stop)
  expect shop.tongs.destination() == stop
  wait_steps(edit shop, 90)
  shop.tongs.let_go()
  expect shop.tongs.goal == vec2(stop.x, stop.lowest)
}

test "a drag that's canceled over the wheel leaves the chisel clear of it" {
  var shop = hardened(:granite)
  drag_level(edit shop, :water, :wheel, floor_y, 30)
  shop.tongs.cancel_drag()
  wait_steps(edit shop, 180)
  expect is_all(shop, :black)
}

// The hand moves evenly to a place between the water and the anvil, and rests there.
type Across = Int where 100 <= it <= 200
type Down = Int where 0 <= it <= 100
type Steps = Int where 1 <= it <= 70
data Stroke { x: Across, y: Down, steps: Steps, rest: Steps }

test "however a drag wanders, the wheel touches nothing until the hand has stayed there a second" (
  strokes: [Stroke; 8],
) {
  var shop = Smithy()
  spend(edit shop, 2, :water)
  var hand = shop.tongs.at, stayed = 0, was_let_down = false
  for stroke in strokes {
    (from, to) = (hand, vec2(F32(stroke.x), F32(stroke.y)))
    for step in 1..=stroke.steps + stroke.rest {
      hand = if step < stroke.steps { from.mix(to, F32(step) / F32(stroke.steps)) } else { to }
      drag(edit shop, hand, 1)
      stayed = if 144.5 < hand.x <= 173.5 { stayed + 1 } else { 0 }

      // Once it has been let down, the chisel can be polished until it's clear again.
      is_down = shop.tongs.station() == :wheel and shop.tongs.at.y > tongs.clear_y
      was_let_down = stayed >= 60 or (was_let_down and is_down)
      expect was_let_down or not shop.surroundings().has(:wheel)
    }
  }
}
