// Hands the chisel's cells to the GPU, and says where they are in its picture.
import gpu
import graphics { Grid }
import shading { Vec2, vec2 }
import ../rules/blow
import ../rules/shape { Cell, Site, columns, rows }
import ../rules/stock { per_degree }
import ../shop/smithy { Smithy }

// What a shader knows of one cell. Its film is in degrees too, and a mark is 1 or 0.
pub data Sample {
  degrees: F32 = 0,
  film: F32 = 0,
  carbon: F32 = 0,
  hardness: F32 = 0,
  chip: F32 = 0,
  dent: F32 = 0,
}

pub Sample is vector

// The grid is a rectangle, so the sites beside the blade repeat the nearest cell.
pub fn upload(shop: Smithy) -> Grid<Sample> {
  var grid = Grid.filled(columns, rows, Sample {})
  grid.cells = gpu.Buffer.of(List.filled_by(columns * rows, k => {
    sample_of(shop, shape.nearest_cell(Site { column: k % columns, row: k / columns }))
  }))

  grid
}

fn sample_of(shop: Smithy, cell: Cell) -> Sample {
  mark = if shop.marks is some(marks) { marks[cell] } else { blow.Mark.sound }
  Sample {
    degrees: F32(shop.chisel.heat.amounts[cell]) / per_degree,
    film: F32(shop.chisel.films[cell]) / per_degree,
    carbon: F32(shop.chisel.carbon.amounts[cell]),
    hardness: F32(blow.hardness_at(shop.chisel, cell)),
    chip: if mark == :chip { 1 } else { 0 },
    dent: if mark == :dent { 1 } else { 0 },
  }
}

// Here and below, `at` is measured in cells from the middle of the chisel's head.
pub fn sample_at(grid: Grid<Sample>, at: Vec2) -> Sample {
  grid.sample(at / vec2(columns, rows) + vec2(0.5, 0), (a, b, t) => a + (b - a) * t)
}

// The picture smooths the steps of the blade into two straight bevels.
pub fn half_width(y: F32) -> F32 {
  min(F32(columns) / 2, (rows - y) / shape.rows_per_taper + 0.35)
}

pub fn outline(at: Vec2) -> F32 {
  chamfer = (at.x.abs() - at.y - F32(columns) / 2 + 1) * 0.7
  max(max(at.x.abs() - half_width(at.y), chamfer), max(-at.y, at.y - rows))
}
