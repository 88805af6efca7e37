expect sites.size == cell_count
expect (width(0), width(39), width(40), width(rows - 1)) == (18, 18, 16, 2)
expect skin.has(edge) and skin.has(flank) and not skin.has(core)

test "each cell is found at its own site" {
  for cell, site in sites { expect nearest_cell(site) == cell }
}

test "every two neighbors have one link, and no other cells do" {
  var neighbors = List<(Int, Int)>()
  for second, b in sites {
    for first, a in sites[..second] {
      if (a.column - b.column).abs() + (a.row - b.row).abs() == 1 {
        neighbors.push((first, second))
      }
    }
  }

  expect links.map(link => (Int(link.first), Int(link.second))).sorted() == neighbors.sorted()
}

test "the skin is the cells that have fewer than four neighbors, each listed once" {
  open = List
    .filled_by(cell_count, cell => Cell(cell))
    .filter(cell => links.count(link => link.first == cell or link.second == cell) < 4)
  expect skin == open
}

test "each row lists just its own cells" {
  for row in 0..rows {
    in_row = List.filled_by(cell_count, cell => Cell(cell)).filter(cell => sites[cell].row == row)
    expect cells_in(row) == in_row
  }
}
