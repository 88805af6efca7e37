// When the smith says to lower a chisel that's only partway into a fire.
import shading { vec2 }
import ../rules/blow { Job }
import ../rules/shape { edge }
import ../shop/handling {
  Bath, Visit, anvil_says, drag, hardened, hold_high, polished, spend, struck_after_straw,
  wait_seconds, wait_steps, wait_until,
}
import ../shop/smithy { Smithy }
import ../shop/station { Station }
import ../words { damage }
import ./advice { next_step }
import ./apprentice { Apprentice }
import ./cues { either_bath }

const lower_into_coals = "Lower it all the way, so that it heats right through."
const lower_into_flame = "Lower it all the way, so that the flame plays on the shank."

// A new bar, after this many presses of S.
fn lowered(presses: Int) -> Smithy {
  var shop = Smithy()
  shop.tongs.reach_for(shop.tongs.goal + vec2(0, 4 * F32(presses)))
  shop
}

test "a chisel that's partway into the charcoal is to be lowered, until its button is pressed" {
  var shop = lowered(each(6, 2, 3))
  wait_seconds(edit shop, 20)
  expect next_step(shop) == lower_into_coals
  shop.carry_to(:charcoal)
  expect next_step(shop) != lower_into_coals
}

test "halfway into the charcoal and then all the way, it's ready within four seconds" {
  var shop = lowered(6)
  wait_seconds(edit shop, 20)
  spend(edit shop, 4, :charcoal)
  expect next_step(shop) == either_bath
}

test "the plunge is still called short of the bottom" {
  var shop = lowered(8)
  wait_seconds(edit shop, 5)
  expect next_step(shop) == lower_into_coals
  wait_seconds(edit shop, 7)
  expect next_step(shop) == either_bath
}

test "a chisel that's sent to the charcoal by its button is never to be lowered" {
  var shop = Smithy()
  shop.carry_to(:charcoal)
  for _ in 0..20 * 60 {
    expect not next_step(shop).contains("Lower")
    shop.step()
  }
}

// What's said at the bottom is the measure, since only the tongs' goal differs.
test "at any depth in the charcoal or the forge, only the advice that names that fire changes" (
  was_hardened: Bool,
  visits: [Visit; 2],
) {
  var shop = if was_hardened { hardened(:granite) } else { Smithy() }
  for visit in visits {
    visit.make(edit shop)
    for fire in [Station.charcoal, Station.forge] { expect_advice_at_each_depth(shop, fire) }
  }
}

fn expect_advice_at_each_depth(take shop: Smithy, fire: Station) {
  shop.carry_to(fire)
  at_bottom = next_step(shop)
  expect not at_bottom.contains("Lower")
  report = if shop.marks is some(marks) and damage(marks) is some(words) { "{words} " } else { "" }
  warning = if at_bottom.ends_with("Water may crack it.") { " Water may crack it." } else { "" }
  for height in [F32(24), 28, 28.5, 48, 63.5] {
    shop.tongs.reach_for(vec2(fire.x, height))
    is_due = height > 28 and at_bottom.contains(fire.name)
    expect next_step(shop) == if is_due { "{report}{lower_into_coals}{warning}" } else { at_bottom }
  }
}

test "a chisel that's held too high in the flame is to be lowered, and then comes out right" {
  var shop = polished(:granite)
  hold_high(edit shop, :flame, each(1..=4))
  wait_steps(edit shop, 120)
  expect next_step(shop) == lower_into_flame
  shop.carry_to(:flame)
  expect next_step(shop) == "Warm the shank in the flame, until the edge turns straw."
  _ = Apprentice(:water, 0).follow(edit shop)
  expect shop.chisel.color(edge) == :straw
  expect anvil_says(shop) == "It cuts granite without a mark."
}

test "a chisel that's sent to the flame by its button is never to be lowered" {
  var shop = polished(:granite)
  shop.carry_to(:flame)
  wait_until(edit shop, now => not next_step(now).starts_with("Warm the shank"))
  expect next_step(shop) == "That's the temper for granite. Quench it!"
}

test "a chisel that's to be warmed again is to be lowered too, after the report of its blow" {
  var shop = struck_after_straw(2, 0)
  hold_high(edit shop, :flame, 4)
  expect next_step(shop) == "The head chipped. {lower_into_flame}"
  wait_steps(edit shop, 120)
  expect next_step(shop) == lower_into_flame
  shop.lift()
  expect next_step(shop).starts_with("It's still brittle in places.")
}

test "lowering it when told, at once or up to a second late, ends in the promised chisel" {
  var shop = polished(Job.all[each(0..3)])
  hold_high(edit shop, :flame, each(1, 2, 3, 6))
  heard = Apprentice(each(Bath.oil, Bath.water), each(0, 30, 60)).follow(edit shop)
  expect heard[0] == lower_into_flame and not heard.any(words => words.contains("charcoal"))
  expect shop.chisel.color(edge) == shop.job.temper
  expect anvil_says(shop) == "It cuts {shop.job.name} without a mark."
}

type Across = Int where 117 <= it <= 144
type Down = Int where 20 <= it <= 60

test "wherever it's let go at the flame, a chisel is either lifted out, warming or to be lowered" (
  x: Across,
  y: Down,
) {
  var shop = polished(:granite)
  drag(edit shop, vec2(F32(x), F32(y)), 1)
  shop.tongs.let_go()
  wait_steps(edit shop, 90)
  if 28 < y < 56 {
    expect next_step(shop) == lower_into_flame
  } else {
    expect next_step(shop) == "Warm the shank in the flame, until the edge turns straw."
    expect (shop.surroundings()[shape.flank] == :flame) == (y >= 56)
  }
}
