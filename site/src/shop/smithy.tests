import ./handling { spend, wait_seconds }

test "four stations bury the whole chisel, each in its own medium" {
  stop = each(Station.charcoal, Station.forge, Station.oil, Station.water)
  var shop = Smithy()
  spend(edit shop, 2, stop)
  expect shape.skin.all(cell => shop.surroundings()[cell].name == stop.name)
  shop.lift()
  wait_seconds(edit shop, 1)
  expect shape.skin.all(cell => shop.surroundings()[cell] == :air)
}

test "a chisel that's as low as it can be carried has no cell in any station's medium" {
  for stop in Station.all {
    for site in shape.sites {
      expect stop.medium_at(station.place_of(site, vec2(stop.x, tongs.clear_y))) == :air
    }
  }
}

test "the flame plays on the shank, and leaves the edge alone" {
  var shop = Smithy()
  spend(edit shop, 2, :flame)
  expect (shop.surroundings()[shape.flank], shop.surroundings()[shape.edge]) == (:flame, :air)
}

test "dipping only the blade hardens only the blade" {
  var shop = Smithy()
  spend(edit shop, 14, :charcoal)
  shop.tongs.reach_for(vec2(Station.water.x, 40))
  wait_seconds(edit shop, 4)
  expect shop.chisel.grains[shape.edge] is :hard(_)
  expect shop.chisel.degrees(shape.flank) > 500
}

test "one pass over the wheel polishes every cell" {
  var shop = Smithy()
  for stop in [Station.forge, Station.water, Station.wheel] { spend(edit shop, 6, stop) }

  for cell in 0..shape.cell_count { expect shop.chisel.color(cell) == :bright }
}

test "the anvil marks the chisel for the chosen job, until it's lifted" {
  var shop = Smithy()
  spend(edit shop, 3, :anvil)
  expect shop.marks == blow.strike(shop.chisel, :granite)
  shop.choose(:oak)
  expect shop.marks is none
  wait_seconds(edit shop, 2)
  expect shop.marks == blow.strike(shop.chisel, :oak)
  shop.lift()
  wait_seconds(edit shop, 1)
  expect shop.marks is none
}

test "pointing at a cell finds that cell, and pointing beside the blade finds none" {
  shop = Smithy()
  for cell in 0..shape.cell_count { expect shop.cell_at(shop.place_of(cell)) == Cell(cell) }
  expect shop.cell_at(shop.place_of(shape.edge) + vec2(1, 0)) is none
}
