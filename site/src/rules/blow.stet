// The test blow, which marks where the chisel would fail and leaves the steel as it was.
import ./film { Color }
import ./shape { Cell, cell_count, edge }
import ./steel { Steel }
import ./strength { hardness, toughness }

// What the chisel is driven into, and the hardness and toughness that its edge needs for that.
pub table Job | label: Str | hardness: Int | toughness: Int | temper: Color {
  granite     | "Granite"  | 745           | 27             | :straw
  iron        | "Iron"     | 695           | 45             | :purple
  oak         | "Oak"      | 635           | 56             | :blue
}

pub type Mark = sound | chip | dent | crack

// The hammer jars this many rows of the head, which need this much toughness.
pub const head_rows = 3
const head_shock = 20

// The mark on each cell.
pub fn strike(chisel: Steel, job: Job) -> List<Mark> {
  claim never panics
  claim result.size == cell_count
  claim every cell in 0..cell_count {
    if result[cell] == :chip { chisel.grains[cell] is :hard(_) }
  }

  // Whatever the job, the cracked cells are marked as that, and no others are.
  claim every cell in 0..cell_count { (result[cell] == :crack) == chisel.is_cracked(cell) }

  // Any other cell chips just when it's too brittle for its row.
  claim every cell in 0..cell_count {
    (result[cell] == :chip) == (is_too_brittle(chisel, cell, job) and not chisel.is_cracked(cell))
  }

  // A row that's too weak dents wherever it doesn't chip and isn't cracked, and no other row dents.
  claim every cell in 0..cell_count {
    (result[cell] == :dent)
      == (is_too_weak(chisel, shape.sites[cell].row, job) and result[cell] is not (:chip | :crack))
  }

  // So an edge that's too brittle for the job, or too soft for it, is never passed as sound.
  claim if toughness(chisel.grains[edge]) < job.toughness { result[edge] is :chip | :crack }
  claim if max(hardness_at(chisel, edge - 1), hardness_at(chisel, edge)) < job.hardness {
    result[edge] != :sound
  }

  prove every cell in 0..cell_count { 0 <= shape.sites[cell].row < shape.rows }
  yields = List.filled_by(shape.rows, row => row_yields(chisel, row, job))
  List.filled_by(cell_count, cell => {
    row = shape.sites[cell].row
    if chisel.is_cracked(cell) {
      Mark.crack
    } else if toughness(chisel.grains[cell]) < shock(row, job) {
      Mark.chip
    } else if yields[row] {
      Mark.dent
    } else {
      Mark.sound
    }
  })
}

// The top three rows need a toughness of 20. The edge needs the job's, and ten rows up it's half.
spec fn toughness_needed(row: Int, job: Job) -> Int {
  require row < 64

  if row < 3 { 20 } else { job.toughness * 10 / (73 - row) }
}

spec fn is_too_brittle(chisel: Steel, cell: Cell, job: Job) -> Bool {
  toughness(chisel.grains[cell]) < toughness_needed(shape.sites[cell].row, job)
}

// Each row needs as much hardness in all as the two cells of the edge do.
spec fn is_too_weak(chisel: Steel, row: Int, job: Job) -> Bool {
  require 0 <= row < shape.rows

  shape.cells_in(row).sum(cell => hardness_at(chisel, cell)) < 2 * job.hardness
}

pub fn hardness_at(chisel: Steel, cell: Cell) -> Int {
  claim if result > strength.unhardened_limit { chisel.grains[cell] is :hard(_) }

  hardness(chisel.grains[cell], chisel.carbon.amounts[cell])
}

// Every row carries the whole force of the blow, and its cells share that. So a hard skin holds up
// a soft core, and the narrow rows near the edge give way first.
fn row_yields(chisel: Steel, row: Int, job: Job) -> Bool {
  require 0 <= row < shape.rows
  claim result == is_too_weak(chisel, row, job)

  shape.cells_in(row).sum(cell => hardness_at(chisel, cell))
    < job.hardness * shape.width(shape.rows - 1)
}

// The shock is sharpest at the edge, and fades along the blade.
fn shock(row: Int, job: Job) -> Int {
  claim if row < shape.rows { result == toughness_needed(row, job) }

  if row < head_rows { return head_shock }
  job.toughness * 10 / (10 + max(shape.rows - 1 - row, 0))
}
