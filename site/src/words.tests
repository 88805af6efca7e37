import ./teaching/apprentice { after_visits, spend }

test "the reason says that a cell is overheated only while it's red hot, in that same heat" {
  var shop = after_visits([(:charcoal, 14), (:forge, 3)])
  expect reason(shop.chisel, shape.edge) == "Hot enough to take in carbon, or to quench."
  spend(edit shop, 7, :forge)
  expect reason(shop.chisel, shape.edge)
    == "Hot enough to take in carbon, or to quench. It's overheated."
  spend(edit shop, 12, :oil)
  expect shop.chisel.is_overheated(shape.edge)
  expect reason(shop.chisel, shape.edge) == "Hard, and not tempered."
  spend(edit shop, 10, :charcoal)
  expect reason(shop.chisel, shape.edge) == "Hot enough to take in carbon, or to quench."
}
