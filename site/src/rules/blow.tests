import ./medium { Medium }
import ./treatments { packed_and_cooled, soak }

// Warms the shank of a hardened chisel until the edge is this hot, and then quenches it.
fn tempered(degrees: Int) -> Steel {
  var chisel = packed_and_cooled(:water, 4)
  around = shape.sites.map(site => if site.row < 30 { Medium.flame } else { Medium.air })
  while chisel.degrees(shape.edge) < degrees { chisel.tick(around) }
  soak(edit chisel, :water, 3)
  chisel
}

fn edge_marks(chisel: Steel) -> List<Mark> { Job.all.map(job => strike(chisel, job)[shape.edge]) }

test "a new bar dents along its blade, and nowhere else" {
  for cell, mark in strike(Steel(), :granite) {
    expect mark == (if shape.sites[cell].row >= 49 { Mark.dent } else { Mark.sound })
  }
}

test "an untempered chisel chips at both ends, but not in its core" {
  marks = strike(packed_and_cooled(:water, 4), :granite)
  expect (marks[0], marks[shape.core], marks[shape.edge]) == (:chip, :sound, :chip)
  expect not marks.has(:dent)
}

test "straw suits granite, purple suits iron, blue suits oak, and gray suits nothing" {
  expect edge_marks(tempered(225)) == [:sound, :chip, :chip]
  expect edge_marks(tempered(275)) == [:dent, :sound, :chip]
  expect edge_marks(tempered(310)) == [:dent, :dent, :sound]
  expect edge_marks(tempered(380)) == [:dent, :dent, :dent]
}

test "a well tempered chisel has no mark anywhere" {
  expect strike(tempered(225), :granite).all(mark => mark == :sound)
}

test "cracks take the place of chips and dents for every job, and leave the other marks alone" {
  var chisel = Steel()
  soak(edit chisel, :charcoal, 50)
  soak(edit chisel, :water, 4)
  for job in Job.all {
    marks = strike(chisel, job)
    for cell, mark in marks { expect (mark == :crack) == shape.skin.has(cell) }
    expect marks[shape.columns + 1] == :chip and marks[shape.core] == :sound
  }
}
