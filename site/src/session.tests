// These tests do the same things on the page and to a smithy of their own, and compare the figures.
import test_tabs { BrowserTab, css, role, wait }
import ./rules/blow
import ./rules/medium { Medium }
import ./teaching/apprentice { after_visits, spend }
import ./viewer { cell_hue, cell_pixel, destinations, figures, look, open_smithy, open_with_new_bar, shows_tongs_raised_at, speech, verdicts, warm_until_the_call }

with test_tabs

fn cell_at(column: Int, row: Int) -> Cell { shape.nearest_cell(shape.Site { column, row }) }

fn point_at_cell(tab: BrowserTab, column: Int, row: Int) {
  (left, top) = cell_pixel(tab, column, row)
  tab.point_at(css("#close-up"), left, top)
}

fn figures_of(chisel: Steel, cell: Cell) -> List<Text> {
  carbon = chisel.carbon.amounts[cell]
  [
    "{chisel.degrees(cell)} °C",
    "{carbon / 10_000}.{(carbon % 10_000 / 100).zero_pad(2)}%",
    "{blow.hardness_at(chisel, cell)} HV",
  ]
}

// The temperatures on one line of the chart, which runs from 1,100 degrees at the top down to 0.
fn charted(tab: BrowserTab, line: Str) -> List<F64> {
  points = tab.attribute(css("polyline.{line}"), "points") else panic("there's no line")
  points.words().list().map(point => {
    depth = point.cut(',').1?.to_float() else panic("{point} isn't a point")
    1100.0 - depth * 11.0
  })
}

fn lens_shown(tab: BrowserTab) -> List<Text> {
  tab.texts(css(`.inspector [role="tab"][aria-selected="true"]`))
}

test "the figures, the chart and the ledger are those of the steel, after just as long" {
  set_time_limit(8m)
  visits = [(Station.charcoal, 4), (Station.forge, 2), (Station.water, 2)]
  tab = open_with_new_bar(visits: visits)
  tab.click("Pause")
  wait(1s)
  chisel = after_visits(visits).chisel
  expect figures(tab) == figures_of(chisel, shape.edge)
  for (column, row) in [(9, 5), (12, 50), (2, 30)] {
    point_at_cell(tab, column, row)
    expect figures(tab) == figures_of(chisel, cell_at(column, row))
  }

  // Pointing beside the blade keeps the last cell.
  point_at_cell(tab, 0, 60)
  expect figures(tab) == figures_of(chisel, cell_at(2, 30))

  // The chart has the new bar, and then five points for each second.
  for (line, cell) in [("probe", cell_at(2, 30)), ("core", shape.core)] {
    curve = charted(tab, line)
    expect curve.size == 1 + 5 * 8
    expect (curve[0] - 20.0).abs() < 0.6
    expect (curve[40] - F64(chisel.degrees(cell))).abs() < 0.6
  }

  tab.click(role(:tab, "Ledger"))
  expect tab.texts(css("thead th")) == ["With", "Heat in", "Heat out", "Carbon in", "Carbon out"]
  var ledger: List<Text> = ["New bar", "18,720,000", "0", "1,684,800", "0"]
  for other in [Medium.air, :charcoal, :forge, :water] {
    (heat, carbon, k) = (chisel.heat, chisel.carbon, Int(other))
    ledger.push(other.label)
    ledger.append(
      [heat.gained[k], heat.lost[k], carbon.gained[k], carbon.lost[k]].map(
        units => units.with_commas()
      )
    )
  }

  expect chisel.carbon.lost[Int(Medium.forge)] > 0
  expect tab.texts(css("tbody :is(th, td)")) == ledger
}

test "another job keeps the chisel, and a new bar starts the steel, the lens and the chart afresh" {
  set_time_limit(8m)
  tab = open_with_new_bar()
  tab.click("Forge")
  wait(2s)
  tab.click(role(:tab, "Heat"))
  hot = figures(tab)
  tab.click("Iron")
  expect figures(tab) == hot and hot[0] != "20 °C"
  expect lens_shown(tab) == ["Heat"]

  if each(true, false) { tab.click("New bar") } else { tab.press("n") }
  expect figures(tab) == ["20 °C", "0.18%", "142 HV"]
  expect lens_shown(tab) == ["Surface"]
  wait(1s)
  expect charted(tab, "probe").map(degrees => degrees.round()) == List.filled(6, 20.0)
}

test "the keyboard can ring another cell, without taking the tongs" {
  set_time_limit(8m)
  tab = open_smithy()
  tab.click("No charcoal")
  wait(2s)
  tab.click("Pause")
  point_at_cell(tab, 8, 60)
  by_pointing = figures(tab)
  point_at_cell(tab, 9, 63)
  expect figures(tab) != by_pointing

  // The lenses' tabs take the arrows, even with Shift, so the ring can't have those.
  tab.click(role(:tab, "Heat"))
  for key in ["w", "w", "w", "a"] { tab.press("shift+{key}") }
  expect figures(tab) == by_pointing
  expect lens_shown(tab) == ["Heat"]
  expect tab.has_text(css(".guide"), "The smith is showing you.")
}

test "the keys take the ring through every row and column, and never off the steel" {
  set_time_limit(16m)
  tab = open_with_new_bar()
  var model = Smithy()
  tab.click("Forge")
  wait(2s)
  spend(edit model, 2, :forge)
  tab.click("Pause")

  // Each leg is a press too long. The last follows the bevel in to the edge.
  var column = 9, row = 63
  for (key, across, down, presses) in [
    ("w", 0, -1, 64),
    ("a", -1, 0, 10),
    ("d", 1, 0, 18),
    ("s", 0, 1, 64),
  ] {
    for _ in 0..presses {
      tab.press("shift+{key}")
      row = (row + down).clamp(0, 63)
      column = (column + across).clamp(9 - shape.width(row) / 2, 8 + shape.width(row) / 2)
      expect figures(tab) == figures_of(model.chisel, cell_at(column, row))
    }
  }
}

test "a cell that had too little carbon doesn't read as having enough" {
  set_time_limit(16m)
  visits = [(Station.charcoal, 12), (Station.water, 3)]
  tab = open_with_new_bar(visits: visits)
  model = after_visits(visits)
  cell = model.chisel.carbon.amounts.find_where(carbon => 3460 <= carbon < 3500)
    else panic("no cell is just short")
  point_at_cell(tab, shape.sites[cell].column, shape.sites[cell].row)
  expect tab.is_visible("Soft and tough: it had too little carbon.")
  expect figures(tab)[1] == "0.34%"
}

fn balance_of(chisel: Steel) -> List<Text> {
  (heat, carbon) = (chisel.heat.total().with_commas(), chisel.carbon.total().with_commas())
  ["The chisel holds {heat} units of heat and {carbon} of carbon."]
}

test "a paused ledger is that of the chisel as it stands, even just after a new bar" {
  set_time_limit(8m)
  tab = open_with_new_bar()
  tab.click(role(:tab, "Ledger"))
  tab.click("Forge")
  wait(1.75s)
  var model = Smithy()
  model.carry_to(:forge)
  for _ in 0..105 { model.step() }
  if each(false, true) {
    tab.click("New bar")
    model = Smithy()
  }

  tab.click("Pause")
  wait(1s)
  expect figures(tab) == figures_of(model.chisel, shape.edge)
  expect tab.texts(css(".balance")) == balance_of(model.chisel)
}

test "the smith's next lesson starts the chart afresh" {
  set_time_limit(16m)
  tab = open_smithy()
  tab.click("No charcoal")
  wait(23s)
  expect charted(tab, "core").any(degrees => degrees > 780.0)
  wait(2s)
  expect tab.attribute("Too hot for water", "aria-pressed") == "true"
  expect charted(tab, "core").all(degrees => degrees.round() == 20.0)
}

test "the chisel is cut open from the blow until it's lifted" {
  set_time_limit(8m)
  tab = open_with_new_bar()
  tab.click("Anvil")
  wait(2s)
  expect lens_shown(tab) == ["Surface"] and tab.count(css(".verdict")) == 0
  wait(1s)
  expect lens_shown(tab) == ["Cut open"] and tab.count(css(".verdict")) == 1
  tab.click("Lift out")
  wait(250ms)
  expect lens_shown(tab) == ["Surface"] and tab.count(css(".verdict")) == 0
}

test "a chisel that's lifted before its second blow isn't left cut open" {
  set_time_limit(8m)
  tab = open_with_new_bar()
  tab.click("Anvil")
  wait(3s)
  tab.click("Oak")
  wait(500ms)
  expect lens_shown(tab) == ["Cut open"]
  tab.click("Charcoal")
  wait(500ms)
  expect lens_shown(tab) == ["Surface"]
}

test "the anvil stops saying that a chisel cuts, once its own heat has spoiled it" {
  set_time_limit(16m)
  tab = open_with_new_bar()
  tab.click("Charcoal")
  wait(13s)
  tab.click("Water")
  for _ in 0..5 { tab.press("w") }
  wait(5s)
  tab.click("Anvil")

  // The shank is still hot. Choosing iron gets another blow, as the edge runs through its temper.
  wait(7.75s)
  tab.click("Iron")
  wait(1.5s)
  expect tab.texts(css(".verdict.sound")) == ["It cuts iron without a mark."]
  wait(4s)
  expect tab.has_text(css(".speech"), "It's too soft for iron.")
  expect verdicts(tab) == ["The blow left no mark, but its own heat has spoiled it since."]
  expect tab.count(css(".verdict.sound")) == 0
}

test "a watcher can choose a lens, without taking the tongs" {
  set_time_limit(8m)
  tab = open_smithy()
  tab.click(role(:tab, "Heat"))
  wait(1s)
  expect lens_shown(tab) == ["Heat"]
  expect speech(tab) == ["Here's a new chisel, of soft, mild steel."]
}

test "the forge waits while the tab is hidden" {
  set_time_limit(8m)
  tab = open_with_new_bar()
  tab.click("Forge")
  tab.hide()
  wait(10s)
  tab.show()
  wait(250ms)

  // There have been two frames since, and no frame makes up for more than a quarter of a second.
  var model = Smithy()
  model.carry_to(:forge)
  for _ in 0..30 { model.step() }
  expect figures(tab) == figures_of(model.chisel, shape.edge)
}

// Waits as an apprentice would without the button, until no cell is over 150 degrees.
fn wait_to_cool(edit model: Smithy) {
  while any cell in 0..shape.cell_count { model.chisel.degrees(cell) > 150 } { model.step() }
}

// The figures that are compared are those of the core, the flank and the edge.
fn expect_cooled_like(tab: BrowserTab, chisel: Steel) {
  expect tab.is_disabled("Let it cool")
  for (column, row) in [(9, 21), (0, 21), (9, 63)] {
    point_at_cell(tab, column, row)
    expect figures(tab) == figures_of(chisel, cell_at(column, row))
  }
}

test "a chisel that's let cool in the oil stays there, and is then to be polished" {
  set_time_limit(16m)
  visits = [(Station.charcoal, 14), (Station.oil, 6)]
  tab = open_with_new_bar(visits: visits)
  expect speech(tab) == ["Keep it in the oil, until it's cool right through."]
  tab.click("Let it cool")
  expect destinations(tab) == ["Oil"]
  expect speech(tab)
    == ["The edge is hard, but brittle. Now polish it on the wheel, so that the colors show."]
  var model = after_visits(visits)
  wait_to_cool(edit model)
  expect_cooled_like(tab, model.chisel)

  // The button had the focus as it was disabled, and the keys still work.
  tab.press("6")
  expect destinations(tab) == ["Wheel"]
}

test "C lifts a chisel out of the forge, and leaves it and the notebook just as waiting would" {
  set_time_limit(16m)
  tab = open_with_new_bar(visits: [(:forge, 5)])
  tab.press("c")
  expect destinations(tab) == []
  expect speech(tab) == ["The blade needs carbon. Pack it in the charcoal."]
  var model = after_visits([(:forge, 5)])
  model.lift()
  wait_to_cool(edit model)
  expect_cooled_like(tab, model.chisel)

  // The chart's minute is the last of the wait, in which the core fell smoothly to 150 degrees.
  curve = charted(tab, "core")
  expect curve.size == 300 and curve[0] > 300.0 and (curve[299] - 150.0).abs() < 2.0
  for k in 1..curve.size { expect 0.0 <= curve[k - 1] - curve[k] < 3.0 }
  tab.click("Pause")
  tab.click(role(:tab, "Ledger"))
  expect tab.texts(css(".balance")) == balance_of(model.chisel)

  tab.click("Charcoal")
  wait(3s)
  spend(edit model, 3, :charcoal)
  expect tab.is_enabled("Let it cool")
  expect figures(tab) == figures_of(model.chisel, shape.edge)
}

test "a chisel that's on its way to the oil cools down in the oil" {
  set_time_limit(16m)
  tab = open_with_new_bar(visits: [(:forge, 5)])
  tab.click("Oil")
  tab.press("c")
  expect destinations(tab) == ["Oil"]
  var model = after_visits([(:forge, 5)])
  model.carry_to(:oil)
  wait_to_cool(edit model)
  expect model.surroundings().all(medium => medium == :oil)
  expect_cooled_like(tab, model.chisel)
}

test "a tempered chisel that's let cool in the oil keeps its straw edge, and cuts granite" {
  set_time_limit(32m)
  tab = open_with_new_bar(visits: [(:charcoal, 14), (:water, 6), (:wheel, 3)])
  warm_until_the_call(tab)
  tab.click("Oil")
  wait(2s)
  expect tab.is_enabled("Let it cool")
  tab.press("c")
  expect speech(tab) == ["The edge is right for granite. Try it on the anvil."]
  tab.click("Lift out")
  wait(1s)
  look(tab)
  expect cell_hue(tab, 8, 62) == :yellow
  tab.click("Anvil")
  wait(3s)
  expect verdicts(tab) == ["It cuts granite without a mark."]
}

test "letting it cool takes the tongs from the smith, and ends a pause" {
  set_time_limit(16m)
  tab = open_with_new_bar()
  tab.click("No charcoal")
  wait(5s)
  tab.click("Pause")
  tab.click("Let it cool")
  expect tab.attribute("Pause", "aria-pressed") == "false"
  expect tab.has_text(css(".guide"), "You have the tongs.")
  expect destinations(tab) == []
  var model = after_visits([(:forge, 5)])
  model.lift()
  wait_to_cool(edit model)
  expect_cooled_like(tab, model.chisel)
  look(tab)
  expect shows_tongs_raised_at(tab, Station.forge.x)
}

test "a chisel that's let cool is struck and cut open on the anvil, and whole again off it" {
  set_time_limit(16m)
  tab = open_with_new_bar(visits: [(:charcoal, 2)])
  tab.click("Anvil")
  if each(false, true) {
    tab.press("c")
    expect lens_shown(tab) == ["Cut open"] and tab.count(css(".verdict")) == 1
  } else {
    wait(3s)
    expect lens_shown(tab) == ["Cut open"]
    tab.click("Water")
    tab.press("c")
    expect lens_shown(tab) == ["Surface"] and tab.count(css(".verdict")) == 0
  }

  expect tab.is_disabled("Let it cool")
}

test "the smith says to lower a chisel that S has put halfway into the charcoal" {
  set_time_limit(16m)
  tab = open_with_new_bar()
  for _ in 0..6 { tab.press("s") }
  wait(20s)
  expect destinations(tab) == ["Charcoal"]
  expect speech(tab) == ["Lower it all the way, so that it heats right through."]
  tab.click("Charcoal")
  expect speech(tab) == ["The edge is hot, but the core needs longer in the charcoal."]
  wait(4s)
  expect speech(tab) == ["That's enough carbon, and enough heat. Plunge it in oil or water."]
}

test "a chisel that's let cool on the anvil is judged cool, even if the hammer had landed" {
  set_time_limit(16m)
  tab = open_with_new_bar(visits: [(:charcoal, 14)])
  tab.click("Anvil")
  if each(false, true) {
    wait(3s)
    expect verdicts(tab) == ["On granite, 936 cells would dent (yellow)."]
  }

  tab.press("c")
  for _ in 0..=8 {
    expect verdicts(tab) == ["On granite, 36 cells would dent (yellow)."]
    expect speech(tab)
      == ["The blade dented. It cooled too slowly. Heat it in the forge, and then quench it."]
    wait(250ms)
  }

  look(tab)
  expect (cell_hue(tab, 9, 20), cell_hue(tab, 9, 60)) == (:gray, :yellow)
}

test "a chisel that tempers itself while it's let cool on the anvil is passed, and praised" {
  set_time_limit(16m)
  visits = [(Station.charcoal, 14), (Station.oil, 4)]
  tab = open_with_new_bar(visits: visits)
  tab.click("Anvil")
  tab.press("c")
  expect verdicts(tab) == ["It cuts granite without a mark."]
  expect speech(tab) == ["The edge held. Test it on something else, or take a new bar."]
  var model = after_visits(visits)
  model.carry_to(:anvil)
  wait_to_cool(edit model)
  expect_cooled_like(tab, model.chisel)
}
