import ./shop/handling { after_visits, spend }

test "the reason says that a cell is overheated only while it's red hot, in that same heat" {
  var shop = after_visits([(:charcoal, 14), (:forge, 3)])
  expect reason(shop.chisel, shape.edge) == "Hot enough to take in carbon, or to quench."
  spend(edit shop, 7, :forge)
  expect reason(shop.chisel, shape.edge)
    == "Hot enough to take in carbon, or to quench. It's overheated."
  spend(edit shop, 12, :oil)
  expect shop.chisel.is_overheated(shape.edge)
  expect reason(shop.chisel, shape.edge) == "Hard, and not tempered."
  spend(edit shop, 10, :charcoal)
  expect reason(shop.chisel, shape.edge) == "Hot enough to take in carbon, or to quench."
}

test "a cracked cell's reason says so, even when it's overheated again" {
  var shop = after_visits([(:charcoal, 14), (:forge, 10), (:water, 6)])
  expect reason(shop.chisel, shape.edge) == "Hard, and not tempered. It's cracked."
  expect reason(shop.chisel, shape.core) == "Soft and tough: it had too little carbon."
  spend(edit shop, 10, :forge)
  expect shop.chisel.is_overheated(shape.edge)
  expect reason(shop.chisel, shape.edge)
    == "Hot enough to take in carbon, or to quench. It's cracked."
}
