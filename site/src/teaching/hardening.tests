// What the smith says from the charcoal to the wheel.
import ../rules/shape { core, edge }
import ../shop/handling { Bath, new_bar, spend, struck_after_straw, wait_until }
import ../shop/station { Station }
import ./advice { next_step }
import ./cues { ready_to_plunge }

test "an edge that has lost its carbon in the forge goes back to the charcoal" {
  var shop = new_bar(:granite)
  spend(edit shop, 16, :charcoal)
  spend(edit shop, 12, :forge)
  expect shop.chisel.carbon.amounts[edge] < 7000
  expect next_step(shop)
    == "It's hot enough, but the blade needs a longer soak in the charcoal. Water may crack it."
}

test "a chisel that's heated again isn't plunged until its whole blade is hot" {
  var shop = struck_after_straw(0, 2)
  shop.carry_to(each(Station.charcoal, Station.forge))
  wait_until(edit shop, now => next_step(now).contains("Plunge"))
  for cell, site in shape.sites {
    if shape.width(site.row) < shape.columns { expect shop.chisel.grains[cell] == :hot }
  }
}

test "the smith keeps the chisel in the oil after its edge has hardened" {
  var shop = ready_to_plunge(:oak)
  shop.carry_to(:oil)
  wait_until(edit shop, now => now.chisel.grains[edge] is :hard(_))
  spend(edit shop, 1, :oil)
  expect shop.chisel.degrees(core) > 400
  expect next_step(shop) == "Keep it in the oil, until it's cool right through."
}

test "the smith says to keep it in, and names the wheel once no cell could temper another" {
  bath = each(Bath.oil, Bath.water).stop
  var shop = ready_to_plunge(:granite)
  shop.carry_to(bath)
  wait_until(edit shop, now => now.surroundings()[edge] is :oil | :water)
  while shop.chisel.heat.amounts.any(heat => heat >= 151_000) {
    expect next_step(shop) == "Keep it in the {bath.name}, until it's cool right through."
    shop.step()
  }

  expect next_step(shop).contains("polish it on the wheel")
}

test "a chisel that's lifted out too soon is sent back" {
  var shop = ready_to_plunge(:oak)
  shop.carry_to(:water)
  wait_until(edit shop, now => now.chisel.grains[edge] is :hard(_))
  shop.lift()
  wait_until(edit shop, now => now.surroundings()[edge] == :air)
  expect next_step(shop) == "The edge is hard, but the rest is still hot. Cool it in oil or water."
}

test "a color from before the edge hardened has to be polished off" {
  var shop = ready_to_plunge(:granite)
  shop.carry_to(:oil)
  wait_until(edit shop, now => now.chisel.degrees(edge) < 180)
  spend(edit shop, 1, :wheel)
  spend(edit shop, 5, :water)
  expect shop.chisel.grains[edge] is :hard(_) and shop.chisel.color(edge) == :blue
  expect next_step(shop).contains("polish it on the wheel")
}
