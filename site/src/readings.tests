// The page's figures, and what they should be for a smithy that a test has treated the same way.
import test_tabs { BrowserTab, css }
import ./rules/blow
import ./rules/shape { Cell }
import ./rules/steel { Steel }
import ./viewer { cell_pixel }

pub fn cell_at(column: Int, row: Int) -> Cell { shape.nearest_cell(shape.Site { column, row }) }

pub fn point_at_cell(tab: BrowserTab, column: Int, row: Int) {
  (left, top) = cell_pixel(tab, column, row)
  tab.point_at(css("#close-up"), left, top)
}

pub fn figures_of(chisel: Steel, cell: Cell) -> List<Text> {
  carbon = chisel.carbon.amounts[cell]
  [
    "{chisel.degrees(cell)} °C",
    "{carbon / 10_000}.{(carbon % 10_000 / 100).zero_pad(2)}%",
    "{blow.hardness_at(chisel, cell)} HV",
  ]
}

// The temperatures on one line of the chart, which runs from 1,100 degrees at the top down to 0.
pub fn charted(tab: BrowserTab, line: Str) -> List<F64> {
  points = tab.attribute(css("polyline.{line}"), "points") else panic("there's no line")
  points.words().list().map(point => {
    depth = point.cut(',').1?.to_float() else panic("{point} isn't a point")
    1100.0 - depth * 11.0
  })
}

pub fn balance_of(chisel: Steel) -> List<Text> {
  (heat, carbon) = (chisel.heat.total().with_commas(), chisel.carbon.total().with_commas())
  ["The chisel holds {heat} units of heat and {carbon} of carbon."]
}
