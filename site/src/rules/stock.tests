test "gains and losses are booked to the medium that caused them" {
  var stock = Stock(100)
  stock.exchange(0, :forge, 1100, 5000)
  stock.share(Link { first: 0, second: 1 }, 2000)
  stock.exchange(1, :water, 0, 1000)

  expect stock.amounts[..3] == [500, 180, 100]
  expect stock.gained[Int(Medium.forge)] == 500 and stock.gained.sum() == 500
  expect stock.lost[Int(Medium.water)] == 20 and stock.lost.sum() == 20
  expect stock.total() == stock.opening + 480
}

test "less than a whole unit doesn't move, in either direction" {
  var stock = Stock(100)
  stock.exchange(0, :air, each(96, 104), 2000)
  expect stock == Stock(100)
}
