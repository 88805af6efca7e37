// When the smith warns that water may crack the chisel, and what comes of heeding that.
import ../rules/shape { edge }
import ../rules/treatments { cracked_cells }
import ../shop/handling { after_visits, anvil_says, spend, wait_steps, wait_until }
import ../shop/smithy { Smithy, steps_per_second }
import ../shop/station { Station }
import ./advice { next_step }
import ./apprentice { Apprentice, Delay }
import ./cues { either_bath }

const only_oil = "That's enough carbon, and enough heat. Plunge it in oil. Water may crack it."

fn is_warned(shop: Smithy) -> Bool { next_step(shop).ends_with("Water may crack it.") }

test "the warning comes in the forge, while water would still do no harm" {
  (seconds, words) = each((3, either_bath), (4, only_oil))
  var shop = after_visits([(:charcoal, 14), (:forge, seconds)])
  expect next_step(shop) == words
  spend(edit shop, 6, :water)
  expect cracked_cells(shop.chisel) == []
}

test "the warning comes in a long soak, while water would still do no harm" {
  (seconds, words) = each((37, either_bath), (42, only_oil))
  var shop = after_visits([(:charcoal, seconds)])
  expect next_step(shop) == words
  spend(edit shop, 6, :water)
  expect cracked_cells(shop.chisel) == []
}

test "the warning lasts while the skin is cooling, and no longer" {
  var shop = after_visits([(:charcoal, 50)])
  shop.carry_to(:oil)
  wait_until(edit shop, now => now.chisel.grains[edge] is :hard(_))
  expect next_step(shop) == "Keep it in the oil, until it's cool right through. Water may crack it."
  wait_until(edit shop, now => not is_warned(now))
  expect shape.skin.all(cell => shop.chisel.grains[cell] is :hard(_) | :soft(_))
  expect next_step(shop) == "Keep it in the oil, until it's cool right through."
}

test "a risky chisel that's lifted out too soon is sent back to the oil alone" {
  var shop = after_visits([(:charcoal, 14), (:forge, 10)])
  shop.carry_to(:oil)
  wait_until(edit shop, now => now.chisel.grains[edge] is :hard(_))
  shop.lift()
  wait_until(edit shop, now => now.surroundings()[edge] == :air)
  expect next_step(shop)
    == "The edge is hard, but the rest is still hot. Cool it in oil. Water may crack it."
}

test "a chisel that was soaked through and hardened in oil can have its temper quenched in water" {
  var shop = after_visits([(:charcoal, 50), (:oil, 12)])
  heard = Apprentice(:water, each(0, 30, 60)).follow(edit shop)
  expect heard.has("That's the temper for granite. Quench it!")
  expect not heard.any(words => words.contains("crack")) and cracked_cells(shop.chisel) == []
  expect anvil_says(shop) == "It cuts granite without a mark."
}

test "a new heat brings no warning from the one before" {
  var shop = after_visits([(:charcoal, 14), (:forge, 10), (:oil, 12)])
  shop.carry_to(:charcoal)
  for _ in 0..10 * steps_per_second {
    shop.step()
    expect not is_warned(shop)
  }

  expect next_step(shop) == either_bath
}

test "an overheated bar is kept from the water all the way to a sound chisel" {
  var shop = after_visits([(:forge, 9)])
  heard = Apprentice(:water, each(0, 60)).follow(edit shop)
  expect heard.has(only_oil) and cracked_cells(shop.chisel) == []
}

type Soak = Int where 12 <= it <= 45

test "water that's chosen up to a second after the last word in its favor cracks nothing" (
  soak: Soak,
  is_in_forge: Bool,
  delay: Delay,
) {
  var shop = Smithy()
  shop.carry_to(:charcoal)
  wait_until(edit shop, now => is_warned(now) or now.chisel.ticks >= soak * 180)
  if is_in_forge { shop.carry_to(:forge) }
  wait_until(edit shop, is_warned)
  wait_steps(edit shop, delay)
  spend(edit shop, 6, :water)
  expect cracked_cells(shop.chisel) == []
}

test "a bar that's soaked through can crack from the moment of the warning, in its next heat" {
  var shop = after_visits([(:charcoal, 50), (:oil, 12)])
  shop.carry_to(each(Station.forge, Station.charcoal))
  wait_until(edit shop, is_warned)
  spend(edit shop, 6, :water)
  expect cracked_cells(shop.chisel) != []
}
