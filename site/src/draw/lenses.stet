// The ways to look at the chisel, and the marks of a test blow.
import shading { Rgb, Vec2, fract, gray, noise, rgb, saturate, smoothstep }
import ../rules/strength
import ./brush { tile_random }
import ./cells { Sample }
import ./surface

pub table Lens | label: Str {
  surface      | "Surface"
  heat         | "Heat"
  carbon       | "Carbon"
  cut          | "Cut open"
}

// The surface blends from cell to cell, and the other lenses show each cell by itself.
pub fn color_at(lens: Lens, at: Vec2, blended: Sample, cell: Sample) -> Rgb {
  within = (at.map(fract) - 0.5).map(shading.abs)
  grid = 1 - 0.3 * smoothstep(0.36, 0.5, max(within.x, within.y))
  color = match lens {
    :surface => surface.color_at(at, blended)
    :heat => heat_color(cell.degrees) * grid
    :carbon => carbon_color(cell.carbon) * grid
    :cut => hardness_color(cell.hardness) * (grid * (0.85 + tile_random(at * 3) * 0.25))
  }

  with_marks(color, at, blended)
}

fn heat_color(degrees: F32) -> Rgb {
  ramp(
    degrees / 1050,
    rgb(0.01, 0.03, 0.2),
    rgb(0.35, 0.03, 0.4),
    rgb(0.9, 0.14, 0.03),
    rgb(1, 0.85, 0.2),
  )
}

fn carbon_color(carbon: F32) -> Rgb {
  ramp(
    carbon / 11_000,
    rgb(0.85, 0.85, 0.7),
    rgb(0.2, 0.62, 0.16),
    rgb(0.02, 0.25, 0.24),
    rgb(0.005, 0.03, 0.08),
  )
}

// Like an etched section, soft steel is dark gray and hardened steel is pale. The gap between them
// lets even a well tempered skin stand out.
fn hardness_color(hardness: F32) -> Rgb {
  soft = F32(strength.unhardened_limit)
  if hardness < soft + 1 { return gray(0.07 + 0.08 * hardness / soft) }
  gray(0.5).mix(gray(1.1), ((hardness - soft) / (850 - soft)).powi(2))
}

// Goes through four colors as `t` goes from 0 to 1.
fn ramp(t: F32, first: Rgb, second: Rgb, third: Rgb, last: Rgb) -> Rgb {
  first.mix(second, saturate(t * 3)).mix(third, saturate(t * 3 - 1)).mix(last, saturate(t * 3 - 2))
}

// A chip is red and crazed with cracks, and a dent is yellow and creased.
fn with_marks(color: Rgb, at: Vec2, sample: Sample) -> Rgb {
  cracks = smoothstep(0.01, 0.06, (noise(at * 0.8) - 0.5).abs())
  creases = smoothstep(0.05, 0.15, (fract((at.y + at.x.abs() * 0.5) / 2) - 0.5).abs())
  color
    .mix(rgb(0.95, 0.02, 0.04) * (0.25 + cracks * 0.75), smoothstep(0.4, 0.6, sample.chip))
    .mix(rgb(0.95, 0.72, 0.02) * (0.3 + creases * 0.7), smoothstep(0.4, 0.6, sample.dent))
}
