// The lenses and their legends, and the anvil's verdict.
import test_tabs { css, open_tab, role, wait }
import ../viewer { lens_shown, open_smithy, open_with_new_bar, speech, verdicts }

with test_tabs

test "each lens has its own legend" {
  tab = open_tab("/")
  for (lens, low, high) in [
    ("Heat", "Cold", "1,050 °C"),
    ("Carbon", "No carbon", "1.1%"),
    ("Cut open", "Soft and tough", "Hard"),
  ] {
    tab.click(role(:tab, lens))
    expect tab.texts(css(".legend span")) == [low, high]
  }

  tab.click(role(:tab, "Surface"))
  expect tab.texts(css(".legend span"))
    == ["Straw, 205 °C", "Bronze, 245 °C", "Purple, 265 °C", "Blue, 290 °C", "Gray, 345 °C"]
}

test "each of the surface's colors is named below its own fifth of the ramp" {
  tab = open_tab("/")
  tab.resize(each(390, 1000, 1920), 800)
  ramp = tab.bounding_box(css(".legend"))
  for k, label in tab.bounding_boxes(css(".legend span")) {
    middle = ramp.x + ramp.width * (F64(k) + 0.5) / 5.0
    expect (label.x + label.width / 2.0 - middle).abs() < 1.0 and label.width < ramp.width / 5.0
  }
}

test "a watcher can choose a lens, without taking the tongs" {
  set_time_limit(8m)
  tab = open_smithy()
  tab.click(role(:tab, "Heat"))
  wait(1s)
  expect lens_shown(tab) == ["Heat"]
  expect speech(tab) == ["Here's a new chisel, of soft, mild steel."]
}

test "the chisel is cut open from the blow until it's lifted" {
  set_time_limit(8m)
  tab = open_with_new_bar()
  tab.click("Anvil")
  wait(2s)
  expect lens_shown(tab) == ["Surface"] and tab.count(css(".verdict")) == 0
  wait(1s)
  expect lens_shown(tab) == ["Cut open"] and tab.count(css(".verdict")) == 1
  tab.click("Lift out")
  wait(250ms)
  expect lens_shown(tab) == ["Surface"] and tab.count(css(".verdict")) == 0
}

test "a chisel that's lifted before its second blow isn't left cut open" {
  set_time_limit(8m)
  tab = open_with_new_bar()
  tab.click("Anvil")
  wait(3s)
  tab.click("Oak")
  wait(500ms)
  expect lens_shown(tab) == ["Cut open"]
  tab.click("Charcoal")
  wait(500ms)
  expect lens_shown(tab) == ["Surface"]
}

test "the anvil stops saying that a chisel cuts, once its own heat has spoiled it" {
  set_time_limit(16m)
  tab = open_with_new_bar()
  tab.click("Charcoal")
  wait(13s)
  tab.click("Water")
  for _ in 0..5 { tab.press("w") }
  wait(5s)
  tab.click("Anvil")

  // The shank is still hot. Choosing iron gets another blow, as the edge runs through its temper.
  wait(7.75s)
  tab.click("Iron")
  wait(1.5s)
  expect tab.texts(css(".verdict.sound")) == ["It cuts iron without a mark."]
  wait(4s)
  expect tab.has_text(css(".speech"), "It's too soft for iron.")
  expect verdicts(tab) == ["The blow left no mark, but its own heat has spoiled it since."]
  expect tab.count(css(".verdict.sound")) == 0
}
