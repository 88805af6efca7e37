import ../shop/handling { spend }

test "the shaders get each cell's own heat, film, carbon, hardness and mark" {
  // This chisel has been warm all over, but only its tip has hardened, so it both chips and dents.
  var shop = Smithy()
  spend(edit shop, 2, :charcoal)
  spend(edit shop, 4, :water)
  spend(edit shop, 3, :anvil)
  marks = shop.marks else panic("it has been struck")
  expect [blow.Mark.sound, :chip, :dent].all(mark => marks.has(mark))
  for cell in 0..shape.cell_count {
    drawn = sample_of(shop, cell)
    expect drawn.degrees.floor() == F32(shop.chisel.degrees(cell))
    expect drawn.film.floor() == F32(shop.chisel.films[cell] / 1000) and drawn.film > drawn.degrees
    expect drawn.carbon == F32(shop.chisel.carbon.amounts[cell])
    expect drawn.hardness == F32(blow.hardness_at(shop.chisel, cell))
    expect (drawn.chip == 1, drawn.dent == 1) == (marks[cell] == :chip, marks[cell] == :dent)
  }
}
