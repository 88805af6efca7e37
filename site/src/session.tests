// That the ringed cell's figures, the chart and the ledger follow the steel. Most of these tests do
// the same things on the page and to a smithy of their own, and compare the two.
import test_tabs { css, role, wait }
import ./readings { balance_of, cell_at, charted, figures_of, point_at_cell }
import ./rules/medium { Medium }
import ./shop/handling { after_visits, spend, wait_steps }
import ./viewer { figures, lens_shown, open_smithy, open_with_new_bar }

with test_tabs

test "the figures, the chart and the ledger are those of the steel, after just as long" {
  set_time_limit(8m)
  visits = [(Station.charcoal, 4), (Station.forge, 2), (Station.water, 2)]
  tab = open_with_new_bar(visits: visits)
  tab.click("Pause")
  wait(1s)
  chisel = after_visits(visits).chisel
  expect figures(tab) == figures_of(chisel, shape.edge)
  for (column, row) in [(9, 5), (12, 50), (2, 30)] {
    point_at_cell(tab, column, row)
    expect figures(tab) == figures_of(chisel, cell_at(column, row))
  }

  // Pointing beside the blade keeps the last cell.
  point_at_cell(tab, 0, 60)
  expect figures(tab) == figures_of(chisel, cell_at(2, 30))

  // The chart has the new bar, and then five points for each second.
  for (line, cell) in [("probe", cell_at(2, 30)), ("core", shape.core)] {
    curve = charted(tab, line)
    expect curve.size == 1 + 5 * 8
    expect (curve[0] - 20.0).abs() < 0.6
    expect (curve[40] - F64(chisel.degrees(cell))).abs() < 0.6
  }

  tab.click(role(:tab, "Ledger"))
  expect tab.texts(css("thead th")) == ["With", "Heat in", "Heat out", "Carbon in", "Carbon out"]
  var ledger: List<Text> = ["New bar", "18,720,000", "0", "1,684,800", "0"]
  for other in [Medium.air, :charcoal, :forge, :water] {
    (heat, carbon, k) = (chisel.heat, chisel.carbon, Int(other))
    ledger.push(other.label)
    ledger.append(
      [heat.gained[k], heat.lost[k], carbon.gained[k], carbon.lost[k]].map(
        units => units.with_commas()
      )
    )
  }

  expect chisel.carbon.lost[Int(Medium.forge)] > 0
  expect tab.texts(css("tbody :is(th, td)")) == ledger
}

test "another job keeps the chisel, and a new bar starts the steel, the lens and the chart afresh" {
  set_time_limit(8m)
  tab = open_with_new_bar()
  tab.click("Forge")
  wait(2s)
  tab.click(role(:tab, "Heat"))
  hot = figures(tab)
  tab.click("Iron")
  expect figures(tab) == hot and hot[0] != "20 °C"
  expect lens_shown(tab) == ["Heat"]

  if each(true, false) { tab.click("New bar") } else { tab.press("n") }
  expect figures(tab) == ["20 °C", "0.18%", "142 HV"]
  expect lens_shown(tab) == ["Surface"]
  wait(1s)
  expect charted(tab, "probe").map(degrees => degrees.round()) == List.filled(6, 20.0)
}

test "the keyboard can ring another cell, without taking the tongs" {
  set_time_limit(8m)
  tab = open_smithy()
  tab.click("No charcoal")
  wait(2s)
  tab.click("Pause")
  point_at_cell(tab, 8, 60)
  by_pointing = figures(tab)
  point_at_cell(tab, 9, 63)
  expect figures(tab) != by_pointing

  // The lenses' tabs take the arrows, even with Shift, so the ring can't have those.
  tab.click(role(:tab, "Heat"))
  for key in ["w", "w", "w", "a"] { tab.press("shift+{key}") }
  expect figures(tab) == by_pointing
  expect lens_shown(tab) == ["Heat"]
  expect tab.has_text(css(".guide"), "The smith is showing you.")
}

test "the keys take the ring through every row and column, and never off the steel" {
  set_time_limit(16m)
  tab = open_with_new_bar()
  var model = Smithy()
  tab.click("Forge")
  wait(2s)
  spend(edit model, 2, :forge)
  tab.click("Pause")

  // Each leg is a press too long. The last follows the bevel in to the edge.
  var column = 9, row = 63
  for (key, across, down, presses) in [
    ("w", 0, -1, 64),
    ("a", -1, 0, 10),
    ("d", 1, 0, 18),
    ("s", 0, 1, 64),
  ] {
    for _ in 0..presses {
      tab.press("shift+{key}")
      row = (row + down).clamp(0, 63)
      column = (column + across).clamp(9 - shape.width(row) / 2, 8 + shape.width(row) / 2)
      expect figures(tab) == figures_of(model.chisel, cell_at(column, row))
    }
  }
}

test "a cell that had too little carbon doesn't read as having enough" {
  set_time_limit(16m)
  visits = [(Station.charcoal, 12), (Station.water, 3)]
  tab = open_with_new_bar(visits: visits)
  model = after_visits(visits)
  cell = model.chisel.carbon.amounts.find_where(carbon => 3460 <= carbon < 3500)
    else panic("no cell is just short")
  point_at_cell(tab, shape.sites[cell].column, shape.sites[cell].row)
  expect tab.is_visible("Soft and tough: it had too little carbon.")
  expect figures(tab)[1] == "0.34%"
}

test "a paused ledger is that of the chisel as it stands, even just after a new bar" {
  set_time_limit(8m)
  tab = open_with_new_bar()
  tab.click(role(:tab, "Ledger"))
  tab.click("Forge")
  wait(1.75s)
  var model = Smithy()
  model.carry_to(:forge)
  wait_steps(edit model, 105)
  if each(false, true) {
    tab.click("New bar")
    model = Smithy()
  }

  tab.click("Pause")
  wait(1s)
  expect figures(tab) == figures_of(model.chisel, shape.edge)
  expect tab.texts(css(".balance")) == balance_of(model.chisel)
}

test "the smith's next lesson starts the chart afresh" {
  set_time_limit(16m)
  tab = open_smithy()
  tab.click("No charcoal")
  wait(23s)
  expect charted(tab, "core").any(degrees => degrees > 780.0)
  wait(2s)
  expect tab.attribute("Too hot for water", "aria-pressed") == "true"
  expect charted(tab, "core").all(degrees => degrees.round() == 20.0)
}

test "the forge waits while the tab is hidden" {
  set_time_limit(8m)
  tab = open_with_new_bar()
  tab.click("Forge")
  tab.hide()
  wait(10s)
  tab.show()
  wait(250ms)

  // There have been two frames since, and no frame makes up for more than a quarter of a second.
  var model = Smithy()
  model.carry_to(:forge)
  wait_steps(edit model, 30)
  expect figures(tab) == figures_of(model.chisel, shape.edge)
}
