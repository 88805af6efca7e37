import test_tabs { css, open_tab, role }

test "each lens has its own legend" with test_tabs {
  tab = open_tab("/")
  for (lens, low, high) in [
    ("Heat", "Cold", "1,050 °C"),
    ("Carbon", "No carbon", "1.1%"),
    ("Cut open", "Soft and tough", "Hard"),
    ("Surface", "Straw, 205 °C", "Gray, 345 °C"),
  ] {
    tab.click(role(:tab, lens))
    expect tab.texts(css(".legend span")) == [low, high]
  }
}
