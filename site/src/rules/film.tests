test "each color begins at its own heat" {
  for k, degrees in [205, 245, 265, 290, 345, 480] {
    expect color(degrees * 1000 - 1) == Color.all[k] and color(degrees * 1000) == Color.all[k + 1]
  }
}
