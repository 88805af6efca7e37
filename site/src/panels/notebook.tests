import test_tabs { css, open_tab }

test "the chart rules a line at each temperature that the steel depends on" with test_tabs {
  tab = open_tab("/")
  (width, height) = each((1280, 800), (390, 800))
  tab.resize(width, height)
  chart = tab.bounding_box(css(".chart"))
  expect tab.texts(css(".level"))
    == ["1,000 °C, too hot", "780 °C, hot enough", "400 °C, get here fast", "150 °C, sets hard"]
  for k, degrees in [1000.0, 780.0, 400.0, 150.0] {
    level = tab.bounding_boxes(css(".level"))[k]
    above_foot = chart.y + chart.height - (level.y + level.height)
    expect (above_foot - chart.height * degrees / 1100.0).abs() < 1.0

    // Its words are inside the chart, and clear of the key.
    expect level.y >= chart.y and level.y + level.height <= tab.bounding_box(css(".chart .key")).y
  }
}
