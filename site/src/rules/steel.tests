import ./grain { ticks_per_second }
import ./treatments { hard_cells, packed_and_cooled, soak }

// A bar that's red hot all over its skin, so that carbon can move.
fn red_hot() -> Steel {
  var chisel = Steel()
  soak(edit chisel, :forge, 5)
  expect shape.skin.all(cell => chisel.grains[cell] == :hot)
  chisel
}

test "charcoal and water give a hard skin around a soft core" {
  chisel = packed_and_cooled(:water, 4)
  expect shape.skin.all(cell => chisel.grains[cell] is :hard(_))
  expect chisel.grains[shape.core] == :soft(:too_lean)
  expect chisel.carbon.total() == chisel.carbon.opening + chisel.carbon.gained[Int(Medium.charcoal)]
}

test "oil hardens the thin blade, but is too slow for the shank" {
  chisel = packed_and_cooled(:oil, 10)
  expect chisel.grains[shape.edge] is :hard(_)
  expect chisel.grains[shape.flank] == :soft(:too_slow)
}

test "air is too slow to harden anything" {
  expect packed_and_cooled(:air, 25).grains.all(grain => grain == :soft(:too_slow))
}

test "the forge alone hardens nothing, and burns carbon out of the skin" {
  var chisel = Steel()
  soak(edit chisel, :forge, 10)
  soak(edit chisel, :water, 4)
  expect hard_cells(chisel) == 0 and chisel.grains[shape.edge] == :soft(:too_lean)
  expect chisel.carbon.amounts[shape.edge] < mild_carbon
}

test "both sides of the chisel warm alike" {
  var chisel = Steel()
  soak(edit chisel, :forge, 1)
  for cell, site in shape.sites {
    mirrored = shape.nearest_cell(shape.Site { ..site, column: shape.columns - 1 - site.column })
    expect chisel.heat.amounts[cell] == chisel.heat.amounts[mirrored]
  }
}

test "colors come in order, outlast cooling, and go only at the wheel" {
  var chisel = Steel(), seen = List<film.Color>()
  flame = List.filled(cell_count, Medium.flame)
  while chisel.color(shape.core) != :blue {
    chisel.tick(flame)
    if seen.last() != chisel.color(shape.core) { seen.push(chisel.color(shape.core)) }
  }

  expect seen == [:bright, :straw, :bronze, :purple, :blue]
  soak(edit chisel, :water, 4)
  soak(edit chisel, :air, 1)
  expect chisel.degrees(shape.core) < 50 and chisel.color(shape.core) == :blue
  soak(edit chisel, :wheel, 1)
  expect chisel.color(shape.core) == :bright
}

// The rows above `level` are in one medium, and the rest are in another.
data Dip { above: Medium, below: Medium, level: u8 }

test "only the media that touch the chisel appear in its books" (dips: [Dip; 3]) {
  start = if each(false, true) { red_hot() } else { Steel() }
  var chisel = copy start
  for dip in dips {
    around = shape.sites.map(site => if site.row < dip.level / 4 { dip.above } else { dip.below })
    for _ in 0..8 { chisel.tick(around) }
  }

  for medium in Medium.all {
    if dips.any(dip => dip.above == medium or dip.below == medium) { continue }
    expect entries(chisel, medium) == entries(start, medium)
  }
}

fn entries(chisel: Steel, medium: Medium) -> List<Int> {
  (heat, carbon, k) = (chisel.heat, chisel.carbon, Int(medium))
  [heat.gained[k], heat.lost[k], carbon.gained[k], carbon.lost[k]]
}

test "a medium that's only at the inner cells moves no heat or carbon" {
  inside = Medium.all[each(0..7)]
  around =
    List.filled_by(cell_count, cell => if shape.skin.has(cell) { Medium.air } else { inside })
  var chisel = red_hot(), in_air = red_hot()
  for _ in 0..ticks_per_second { chisel.tick(around) }
  soak(edit in_air, :air, 1)
  expect chisel.heat == in_air.heat and chisel.carbon == in_air.carbon
}
