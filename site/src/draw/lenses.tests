import shading { vec2 }
import ../viewer { Hue, hue_of_light }

fn hue_through(lens: Lens, cell: Sample) -> Hue {
  hue_of_light(color_at(lens, vec2(2.5, 30.5), cell, cell))
}

test "cut open, all soft steel is dark gray, and all that's harder is pale" {
  for hardness in 120..=850 {
    expect hue_through(:cut, Sample { hardness: F32(hardness) })
      == if hardness <= 260 { Hue.gray } else { Hue.white }
  }
}

test "cut open, no steel has any color, and the softest hardened steel is far from the rest" {
  for hardness in 30..=850 {
    color = hardness_color(F32(hardness))
    expect color.r == color.g and color.g == color.b
  }

  expect hardness_color(261).r > 3 * hardness_color(260).r
}

test "a chip is red and a dent is yellow, through every lens" (lens: Lens) {
  expect hue_through(lens, Sample { chip: 1 }) == :red
  expect hue_through(lens, Sample { dent: 1 }) == :yellow
}
