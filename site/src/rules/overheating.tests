// The count of a new cell that's held at each of these temperatures, for this many ticks.
fn counted(spells: [(Int, Int)]) -> Int {
  var state = Grain.soft(:never_hot), ticks_too_hot = 0
  for (degrees, ticks) in spells {
    for _ in 0..ticks {
      ticks_too_hot = after(ticks_too_hot, state, degrees)
      state = state.after(degrees, 8000)
    }
  }

  ticks_too_hot
}

test "only the time at 1,000 degrees or more counts, and it adds up within a heat" {
  expect counted([(999, 2000)]) == 0
  expect counted([(1000, 500), (780, 50), (1050, 400)]) == 900
}

test "the count outlasts cooling, and starts again only as the cell comes up to 780 degrees" {
  expect counted([(1000, 900), (20, 50), (779, 50)]) == 900
  expect counted([(1000, 900), (779, 1), (780, 1)]) == 0
  expect counted([(1000, 900), (779, 1), (1000, 7)]) == 7
}
