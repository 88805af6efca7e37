// When the smith calls the quench, and what comes of obeying that.
import shading { vec2 }
import ../rules/blow { Job }
import ../rules/shape { edge }
import ../shop/handling {
  anvil_says, drag, hold_high, new_bar, polished, quench_and_polish, spend, strike, wait_seconds,
  wait_steps, wait_until,
}
import ../shop/smithy { Smithy }
import ../shop/station { Station }
import ../shop/tongs { carry_y }
import ./advice { next_step }
import ./apprentice { Apprentice }
import ./cues { is_called, quench_at_the_call, ready_to_plunge, with_blade_dipped }

// The heat comes from the flame.

test "the call gives the right color when the chisel is held higher in the flame" {
  var shop = ready_to_plunge(Job.all[each(0..3)])
  spend(edit shop, 12, each(Station.oil, Station.water))
  spend(edit shop, 3, :wheel)
  hold_high(edit shop, :flame, each(1, 2))
  quench_at_the_call(edit shop)
  expect shop.chisel.color(edge) == shop.job.temper
}

test "an edge that's dragged out of the flame at the call keeps its temper" {
  var shop = ready_to_plunge(:granite)
  quench_and_polish(edit shop)
  shop.carry_to(:flame)
  wait_until(edit shop, is_called)
  drag(edit shop, vec2(Station.flame.x, carry_y), 20)
  spend(edit shop, 5, :water)
  strike(edit shop)
  expect anvil_says(shop) == "It cuts granite without a mark."
  expect shop.chisel.color(edge) == :straw
}

test "an edge that's lowered slowly through the flame isn't scorched" {
  var shop = ready_to_plunge(:granite)
  quench_and_polish(edit shop)
  drag(edit shop, vec2(Station.wheel.x, carry_y), 30)
  drag(edit shop, vec2(Station.flame.x, carry_y), 30)
  drag(edit shop, vec2(Station.flame.x, Station.flame.lowest), 60)
  expect next_step(shop) == "Warm the shank in the flame, until the edge turns straw."
}

test "a tip that's held in the flame stays cold, until the shank is lowered into it" {
  var shop = ready_to_plunge(:granite)
  quench_and_polish(edit shop)
  hold_high(edit shop, :flame, each(3, 4, 5, 6))
  wait_seconds(edit shop, 5)
  expect shop.is_flame_low() and shop.chisel.degrees(edge) < 30
  shop.carry_to(:flame)
  quench_at_the_call(edit shop)
  expect shop.chisel.color(edge) == :straw
}

// The heat comes from the chisel's own shank.

test "the shank's own heat gets the call too, whether or not the chisel has left the wheel" {
  var shop = with_blade_dipped(Job.all[each(0..3)], each(4, 5))
  spend(edit shop, 2, :wheel)
  if each(true, false) { shop.lift() }
  quench_at_the_call(edit shop)
  spend(edit shop, 3, :anvil)
  expect shop.chisel.color(edge) == shop.job.temper
  expect anvil_says(shop) == "It cuts {shop.job.name} without a mark."
}

test "an edge that's still black gets the call by its heat" {
  var shop = with_blade_dipped(Job.all[each(0..3)], 5)
  shop.lift()
  quench_at_the_call(edit shop)
  spend(edit shop, 3, :anvil)
  expect anvil_says(shop) == "It cuts {shop.job.name} without a mark."
}

test "a black edge hears the call just as it reaches the color's heat" {
  (job, degrees) = each((Job.granite, 205), (Job.iron, 265), (Job.oak, 290))
  var shop = with_blade_dipped(job, 5)
  shop.lift()
  wait_until(edit shop, now => now.chisel.degrees(edge) >= degrees or is_called(now))
  expect shop.chisel.color(edge) == :black and shop.chisel.degrees(edge) >= degrees
  expect next_step(shop) == "That's the temper for {job.name}. Quench it!"
}

test "an edge that's held against the wheel gets the call too" {
  var shop = with_blade_dipped(:granite, 5)
  hold_high(edit shop, :wheel, 3)
  wait_until(edit shop, now => now.chisel.degrees(edge) >= 215)
  expect shop.surroundings()[edge] == :wheel
  expect next_step(shop) == "That's the temper for granite. Quench it!"
}

test "an apprentice who obeys the call at the wheel isn't sent to the flame on the way out" {
  var shop = with_blade_dipped(:granite, 5)
  shop.carry_to(:wheel)
  wait_until(edit shop, is_called)
  expect Apprentice(:water, 20).follow(edit shop) == [
    "That's the temper for granite. Quench it!",
    "Keep it in the water, until it's cool right through.",
    "The edge is right for granite. Try it on the anvil.",
    "The edge held. Test it on something else, or take a new bar.",
  ]
}

test "the color comes back after the call, at any height on the wheel" {
  var shop = with_blade_dipped(Job.all[each(0..3)], 5)
  spend(edit shop, 2, :wheel)
  hold_high(edit shop, :wheel, each(1..=7))
  quench_at_the_call(edit shop)
  strike(edit shop)
  expect shop.chisel.color(edge) == shop.job.temper
  expect anvil_says(shop) == "It cuts {shop.job.name} without a mark."
}

test "the call for a bright edge stands all the way from the wheel to the bath" {
  bath = each(Station.water, Station.oil)
  var shop = new_bar(:granite)
  spend(edit shop, 14, :charcoal)
  hold_high(edit shop, :water, 5)
  wait_steps(edit shop, 300)
  hold_high(edit shop, :wheel, 3)
  wait_until(edit shop, is_called)
  expect shop.chisel.color(edge) == :bright
  shop.carry_to(bath)
  wait_until(edit shop, now => not is_called(now))
  expect shop.surroundings()[edge].name == bath.name
  spend(edit shop, 12, bath)
  strike(edit shop)
  expect shop.chisel.color(edge) == :straw
  expect anvil_says(shop) == "It cuts granite without a mark."
}

test "the call stands on a level drag from the wheel to the water" {
  (job, steps) = (Job.all[each(0..3)], each(1, 15, 30, 45, 60, 81, 120))
  var shop = with_blade_dipped(job, 5)
  spend(edit shop, 2, :wheel)
  hold_high(edit shop, :wheel, 3)
  wait_until(edit shop, is_called)
  start = shop.tongs.goal
  for step in 1..=steps + 60 {
    drag(
      edit shop,
      start.mix(vec2(Station.water.x, start.y), F32(min(step, steps)) / F32(steps)),
      1,
    )
    if shop.surroundings()[edge] == :water { return }

    // More than a second late, the edge may really have gone too far.
    is_spoiled = step > 60 and blow.hardness_at(shop.chisel, edge) < job.hardness
    expect is_called(shop) == not is_spoiled
  }

  panic("it never reached the water")
}

// The heat comes from the forge, and outruns the color.

fn is_short_of_its_color(shop: Smithy) -> Bool {
  Int(shop.chisel.color(edge)) < Int(shop.job.temper)
}

test "a polished chisel that's put in the forge doesn't get the call before its color" {
  var shop = polished(:oak)
  shop.carry_to(:forge)
  var heard = List<Text>()
  for _ in 0..5 * smithy.steps_per_second {
    shop.step()
    expect not (is_called(shop) and is_short_of_its_color(shop))
    heard.push(next_step(shop))
  }

  expect heard.has("It's heating too fast for its color.")
}

test "an edge that's snatched from the forge doesn't get the call in the air either" {
  var shop = polished(:granite)
  spend(edit shop, 2, :water)
  shop.carry_to(:forge)
  wait_until(edit shop, now => now.chisel.degrees(edge) >= 150)
  shop.lift()
  wait_until(edit shop, now => now.surroundings()[edge] == :air)
  expect next_step(shop) == "It's heating too fast for its color."
  expect is_short_of_its_color(shop)
}
