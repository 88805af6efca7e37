// Which cells crack, when the chisel is carried about by the stations' buttons.
import shading { vec2 }
import ../rules/shape { edge, sites, skin }
import ../rules/treatments { cracked_cells, hard_cells }
import ./handling { after_visits, spend, wait_steps }
import ./station { Station }

test "water cracks the whole skin of an overheated chisel, and only a new bar is rid of that" {
  var shop = after_visits([(:charcoal, 14), (:forge, 10), (:water, 6)])
  expect hard_cells(shop.chisel) == 646
  expect cracked_cells(shop.chisel) == skin and skin.size == 144
  for (stop, seconds) in [(Station.wheel, 3), (Station.charcoal, 10), (Station.oil, 12)] {
    spend(edit shop, seconds, stop)
    expect cracked_cells(shop.chisel) == skin
  }

  shop.take_new_bar()
  expect cracked_cells(shop.chisel) == []
}

test "a shorter time in the forge cracks only the thin tip" {
  chisel = after_visits([(:charcoal, 14), (:forge, 6), (:water, 6)]).chisel
  expect chisel.is_cracked(edge)
  expect cracked_cells(chisel).all(cell => sites[cell].row >= 50)
}

test "an overheated bar that's too lean to harden doesn't crack" {
  chisel = after_visits([(:forge, 12), (:water, 6)]).chisel
  expect chisel.is_overheated(edge)
  expect hard_cells(chisel) == 0 and cracked_cells(chisel) == []
}

test "water cracks the skin of a chisel that's soaked right through" {
  chisel = after_visits([(:charcoal, 50), (:water, 6)]).chisel
  expect hard_cells(chisel) == 936 and cracked_cells(chisel) == skin
  expect skin.all(cell => chisel.cracks[cell] == :no_lean_core)
}

test "a dip cracks only the skin that's under the water" {
  var shop = after_visits([(:charcoal, 50)])
  shop.tongs.reach_for(vec2(Station.water.x, Station.water.lowest - 5 * 4))
  wait_steps(edit shop, 300)
  expect cracked_cells(shop.chisel) == skin.filter(cell => sites[cell].row >= 40)
  expect cracked_cells(shop.chisel).size == 48
}

test "oil cracks nothing, whether the chisel was soaked through or overheated" {
  soaked = after_visits([(:charcoal, 50), (:oil, 12)]).chisel
  expect hard_cells(soaked) == 242 and cracked_cells(soaked) == []
  overheated = after_visits([(:charcoal, 14), (:forge, 10), (:oil, 12)]).chisel
  expect hard_cells(overheated) == 220 and cracked_cells(overheated) == []
}

test "a new heat undoes the overheating, and more of the same heat doesn't" {
  reheated = after_visits([(:charcoal, 14), (:forge, 10), (:oil, 12), (:charcoal, 10), (:water, 6)])
  expect cracked_cells(reheated.chisel) == []
  kept_hot = after_visits([(:charcoal, 14), (:forge, 10), (:charcoal, 6), (:water, 6)])
  expect cracked_cells(kept_hot.chisel) == skin
}
