// Where the tongs leave a chisel to cool, and that the wait does end.
import shading { vec2 }
import ../rules/blow { Job }
import ../rules/shape
import ./handling { Bath, after_visits, wait_seconds, wait_steps }
import ./smithy { Smithy, step_seconds, steps_per_second }
import ./station { Station }
import ./tongs { Tug, carry_y, clear_y, is_at_goal }

fn cool_within(edit shop: Smithy, seconds: Int) {
  shop.leave_to_cool()
  for _ in 0..seconds * steps_per_second {
    if shop.has_cooled() { return }
    shop.step()
  }

  panic("it hasn't cooled after {seconds} seconds")
}

test "the hottest chisel cools at any station, or above it if that's a fire" {
  set_time_limit(4m)
  stop = Station.all[each(0..7)]
  var shop = after_visits([(:forge, 20)])
  shop.carry_to(stop)
  cool_within(edit shop, 130)
  for cell in 0..shape.cell_count { expect shop.chisel.degrees(cell) <= 150 }
  height = if stop is :charcoal | :forge | :flame { carry_y } else { stop.lowest }
  expect (shop.tongs.at - vec2(stop.x, height)).length() < 0.5
}

test "a chisel that's held only part of the way down stays there, unless that's in a fire" {
  set_time_limit(2m)
  stop = Station.all[each(0..7)]
  var shop = after_visits([(:charcoal, 1)])
  shop.tongs.reach_for(vec2(stop.x + 2, 40))
  expect not shop.chisel.is_cool()
  cool_within(edit shop, 130)
  height: F32 = if stop is :charcoal | :forge | :flame { carry_y } else { 40 }
  expect (shop.tongs.at - vec2(stop.x + 2, height)).length() < 0.5
}

test "the wait ends for tongs that stop above their goal, between two stations" {
  var shop = Smithy()
  shop.tongs.reach_for(vec2(33, clear_y))
  cool_within(edit shop, 2)
  expect not is_at_goal(shop.tongs)
}

test "however they're tugged, the tongs stop within three seconds, and clear of any fire" (
  tugs: List<Tug>,
) {
  var shop = Smithy()
  for tug in tugs {
    tug.pull(edit shop.tongs)
    for _ in 0..tug.steps { shop.tongs.step(step_seconds) }
  }

  across = shop.tongs.goal.x
  shop.leave_to_cool()
  for _ in 0..3 * steps_per_second {
    if not shop.tongs.has_stopped() { shop.tongs.step(step_seconds) }
  }

  expect shop.tongs.has_stopped() and (shop.tongs.at.x - across).abs() < 0.5
  for cell in 0..shape.cell_count {
    expect shop.tongs.station().medium_at(shop.place_of(cell)) is not (:charcoal | :forge | :flame)
  }
}

test "the skipped time isn't a hand's second at the wheel, so the chisel keeps its colors" {
  var shop = after_visits([(:charcoal, 2)])
  shop.tongs.grab(1, vec2(Station.wheel.x, 64))
  wait_steps(edit shop, 50)
  color = shop.chisel.color(shape.edge)
  cool_within(edit shop, 130)
  expect color != :bright and shop.chisel.color(shape.edge) == color
  expect shop.tongs.station() == :wheel and shop.last_at_wheel is none
}

type Seconds = Int where 1 <= it <= 12

// So the marks that a cooled chisel is given stay true for as long as it's on the anvil.
test "once a chisel has cooled on the anvil, waiting changes nothing that a blow would find" (
  bath: Bath,
  in_charcoal: Seconds,
  in_bath: Seconds,
) {
  set_time_limit(4m)
  var shop = after_visits([(:charcoal, in_charcoal + 6), (bath.stop, in_bath)])
  shop.carry_to(:anvil)
  cool_within(edit shop, 130)
  cooled = shop.chisel
  wait_seconds(edit shop, 5)
  for job in Job.all {
    expect blow.strike(shop.chisel, job) == blow.strike(cooled, job)
  }
}
