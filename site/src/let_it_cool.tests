// What "Let it cool" does on the page. The chisel has to come out just as waiting would leave it.
import test_tabs { BrowserTab, css, role, wait }
import ./readings { balance_of, cell_at, charted, figures_of, point_at_cell }
import ./rules/shape
import ./rules/steel { Steel }
import ./shop/handling { after_visits, spend }
import ./shop/smithy { Smithy }
import ./shop/station { Station }
import ./viewer {
  cell_hue, destinations, figures, lens_shown, look, open_with_new_bar, shows_tongs_raised_at,
  speech, verdicts, warm_until_the_call,
}

with test_tabs

// Waits as an apprentice would without the button, until no cell is over 150 degrees.
fn wait_to_cool(edit model: Smithy) {
  while any cell in 0..shape.cell_count { model.chisel.degrees(cell) > 150 } { model.step() }
}

// The figures that are compared are those of the core, the flank and the edge.
fn expect_cooled_like(tab: BrowserTab, chisel: Steel) {
  expect tab.is_disabled("Let it cool")
  for (column, row) in [(9, 21), (0, 21), (9, 63)] {
    point_at_cell(tab, column, row)
    expect figures(tab) == figures_of(chisel, cell_at(column, row))
  }
}

test "a chisel that's let cool in the oil stays there, and is then to be polished" {
  set_time_limit(16m)
  visits = [(Station.charcoal, 14), (Station.oil, 6)]
  tab = open_with_new_bar(visits: visits)
  expect speech(tab) == ["Keep it in the oil, until it's cool right through."]
  tab.click("Let it cool")
  expect destinations(tab) == ["Oil"]
  expect speech(tab)
    == ["The edge is hard, but brittle. Now polish it on the wheel, so that the colors show."]
  var model = after_visits(visits)
  wait_to_cool(edit model)
  expect_cooled_like(tab, model.chisel)

  // The button had the focus as it was disabled, and the keys still work.
  tab.press("6")
  expect destinations(tab) == ["Wheel"]
}

test "C lifts a chisel out of the forge, and leaves it and the notebook just as waiting would" {
  set_time_limit(16m)
  tab = open_with_new_bar(visits: [(:forge, 5)])
  tab.press("c")
  expect destinations(tab) == []
  expect speech(tab) == ["The blade needs carbon. Pack it in the charcoal."]
  var model = after_visits([(:forge, 5)])
  model.lift()
  wait_to_cool(edit model)
  expect_cooled_like(tab, model.chisel)

  // The chart's minute is the last of the wait, in which the core fell smoothly to 150 degrees.
  curve = charted(tab, "core")
  expect curve.size == 300 and curve[0] > 300.0 and (curve[299] - 150.0).abs() < 2.0
  for k in 1..curve.size { expect 0.0 <= curve[k - 1] - curve[k] < 3.0 }
  tab.click("Pause")
  tab.click(role(:tab, "Ledger"))
  expect tab.texts(css(".balance")) == balance_of(model.chisel)

  tab.click("Charcoal")
  wait(3s)
  spend(edit model, 3, :charcoal)
  expect tab.is_enabled("Let it cool")
  expect figures(tab) == figures_of(model.chisel, shape.edge)
}

test "a chisel that's on its way to the oil cools down in the oil" {
  set_time_limit(16m)
  tab = open_with_new_bar(visits: [(:forge, 5)])
  tab.click("Oil")
  tab.press("c")
  expect destinations(tab) == ["Oil"]
  var model = after_visits([(:forge, 5)])
  model.carry_to(:oil)
  wait_to_cool(edit model)
  expect model.surroundings().all(medium => medium == :oil)
  expect_cooled_like(tab, model.chisel)
}

test "a tempered chisel that's let cool in the oil keeps its straw edge, and cuts granite" {
  set_time_limit(32m)
  tab = open_with_new_bar(visits: [(:charcoal, 14), (:water, 6), (:wheel, 3)])
  warm_until_the_call(tab)
  tab.click("Oil")
  wait(2s)
  expect tab.is_enabled("Let it cool")
  tab.press("c")
  expect speech(tab) == ["The edge is right for granite. Try it on the anvil."]
  tab.click("Lift out")
  wait(1s)
  look(tab)
  expect cell_hue(tab, 8, 62) == :yellow
  tab.click("Anvil")
  wait(3s)
  expect verdicts(tab) == ["It cuts granite without a mark."]
}

test "letting it cool takes the tongs from the smith, and ends a pause" {
  set_time_limit(16m)
  tab = open_with_new_bar()
  tab.click("No charcoal")
  wait(5s)
  tab.click("Pause")
  tab.click("Let it cool")
  expect tab.attribute("Pause", "aria-pressed") == "false"
  expect tab.has_text(css(".guide"), "You have the tongs.")
  expect destinations(tab) == []
  var model = after_visits([(:forge, 5)])
  model.lift()
  wait_to_cool(edit model)
  expect_cooled_like(tab, model.chisel)
  look(tab)
  expect shows_tongs_raised_at(tab, Station.forge.x)
}

test "a chisel that's let cool is struck and cut open on the anvil, and whole again off it" {
  set_time_limit(16m)
  tab = open_with_new_bar(visits: [(:charcoal, 2)])
  tab.click("Anvil")
  if each(false, true) {
    tab.press("c")
    expect lens_shown(tab) == ["Cut open"] and tab.count(css(".verdict")) == 1
  } else {
    wait(3s)
    expect lens_shown(tab) == ["Cut open"]
    tab.click("Water")
    tab.press("c")
    expect lens_shown(tab) == ["Surface"] and tab.count(css(".verdict")) == 0
  }

  expect tab.is_disabled("Let it cool")
}

test "a chisel that's let cool on the anvil is judged cool, even if the hammer had landed" {
  set_time_limit(16m)
  tab = open_with_new_bar(visits: [(:charcoal, 14)])
  tab.click("Anvil")
  if each(false, true) {
    wait(3s)
    expect verdicts(tab) == ["On granite, 936 cells would dent (yellow)."]
  }

  tab.press("c")
  for _ in 0..=8 {
    expect verdicts(tab) == ["On granite, 36 cells would dent (yellow)."]
    expect speech(tab)
      == ["The blade dented. It cooled too slowly. Heat it in the forge, and then quench it."]
    wait(250ms)
  }

  look(tab)
  expect (cell_hue(tab, 9, 20), cell_hue(tab, 9, 60)) == (:gray, :yellow)
}

test "a chisel that tempers itself while it's let cool on the anvil is passed, and praised" {
  set_time_limit(16m)
  visits = [(Station.charcoal, 14), (Station.oil, 4)]
  tab = open_with_new_bar(visits: visits)
  tab.click("Anvil")
  tab.press("c")
  expect verdicts(tab) == ["It cuts granite without a mark."]
  expect speech(tab) == ["The edge held. Test it on something else, or take a new bar."]
  var model = after_visits(visits)
  model.carry_to(:anvil)
  wait_to_cool(edit model)
  expect_cooled_like(tab, model.chisel)
}
