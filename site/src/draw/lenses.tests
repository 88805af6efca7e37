import shading { vec2 }
import ../viewer { Hue, hue_of_light }

fn hue_through(lens: Lens, cell: Sample) -> Hue {
  hue_of_light(color_at(lens, vec2(2.5, 30.5), cell, cell))
}

test "cut open, all soft steel is copper, and all that's harder is blue" {
  for hardness in 120..=850 {
    expect hue_through(:cut, Sample { hardness: F32(hardness) })
      == if hardness <= 260 { Hue.orange } else { Hue.blue }
  }
}

test "a chip is red and a dent is yellow, through every lens" (lens: Lens) {
  expect hue_through(lens, Sample { chip: 1 }) == :red
  expect hue_through(lens, Sample { dent: 1 }) == :yellow
}
