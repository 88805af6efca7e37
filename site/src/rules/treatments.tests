// Ways to treat a whole chisel at once, which several files of tests share.
import ./grain { ticks_per_second }
import ./medium { Medium }
import ./shape { Cell }
import ./steel { Steel }

pub fn soak(edit chisel: Steel, medium: Medium, seconds: Int) {
  around = List.filled(shape.cell_count, medium)
  for _ in 0..seconds * ticks_per_second { chisel.tick(around) }
}

// A chisel that has gone straight from the charcoal into this medium.
pub fn packed_and_cooled(medium: Medium, seconds: Int) -> Steel {
  var chisel = Steel()
  soak(edit chisel, :charcoal, 16)
  soak(edit chisel, medium, seconds)
  chisel
}

pub fn hard_cells(chisel: Steel) -> Int { chisel.grains.count(grain => grain is :hard(_)) }

pub fn cracked_cells(chisel: Steel) -> List<Cell> {
  List.filled_by(shape.cell_count, cell => Cell(cell)).filter(cell => chisel.is_cracked(cell))
}
