import test_tabs { css, open_tab }

test "the chart rules a line at each temperature that hardening depends on" with test_tabs {
  tab = open_tab("/")
  chart = tab.bounding_box(css(".chart"))
  expect tab.texts(css(".level"))
    == ["780 °C, hot enough", "400 °C, get here fast", "150 °C, sets hard"]
  for k, degrees in [780.0, 400.0, 150.0] {
    level = tab.bounding_boxes(css(".level"))[k]
    above_foot = chart.y + chart.height - (level.y + level.height)
    expect (above_foot - chart.height * degrees / 1100.0).abs() < 1.0
  }
}
