import test_tabs { css, open_tab, role }

test "each lens has its own legend" with test_tabs {
  tab = open_tab("/")
  for (lens, low, high) in [
    ("Heat", "Cold", "1,050 °C"),
    ("Carbon", "No carbon", "1.1%"),
    ("Cut open", "Soft and tough", "Hard"),
  ] {
    tab.click(role(:tab, lens))
    expect tab.texts(css(".legend span")) == [low, high]
  }

  tab.click(role(:tab, "Surface"))
  expect tab.texts(css(".legend span"))
    == ["Straw, 205 °C", "Bronze, 245 °C", "Purple, 265 °C", "Blue, 290 °C", "Gray, 345 °C"]
}

test "each of the surface's colors is named below its own fifth of the ramp" with test_tabs {
  tab = open_tab("/")
  tab.resize(each(390, 1000, 1920), 800)
  ramp = tab.bounding_box(css(".legend"))
  for k, label in tab.bounding_boxes(css(".legend span")) {
    middle = ramp.x + ramp.width * (F64(k) + 0.5) / 5.0
    expect (label.x + label.width / 2.0 - middle).abs() < 1.0 and label.width < ramp.width / 5.0
  }
}
