// The outside of the chisel: ground steel, tinted by its film and glowing with its heat.
import shading { Rgb, Vec2, exp, noise, rgb, smoothstep, vec2 }
import ../rules/film { Color }
import ./brush { mottle }
import ./cells { Sample }
import ./materials { incandescence }

pub fn color_at(at: Vec2, sample: Sample) -> Rgb {
  scale = past(sample.film, Color.black.from_degrees, 70)
  flakes = smoothstep(0.5, 0.7, mottle(at * 0.55)) * scale
  scratches = (noise(at * vec2(5, 0.12)) - 0.5) * 0.16
  across = at.x / max(cells.half_width(at.y), 0.1)
  sheen = 0.72 + 0.5 * exp(-(across + 0.35).powi(2) * 7) - across * 0.1
  rim = smoothstep(-1.1, -0.8, cells.outline(at))
  reflected = tint(sample.film) * (sheen + scratches + flakes * 0.5 - rim * across * 0.4)
  glow = incandescence(sample.degrees - flakes * 35)
  reflected / (1 + glow.r * 6) + glow
}

// The colors change at the same thicknesses as their names do in the rules.
pub fn tint(thickness: F32) -> Rgb {
  rgb(0.56, 0.6, 0.66)
    .mix(rgb(0.85, 0.6, 0.17), past(thickness, Color.straw.from_degrees, 22))
    .mix(rgb(0.55, 0.18, 0.04), past(thickness, Color.bronze.from_degrees, 14))
    .mix(rgb(0.27, 0.035, 0.33), past(thickness, Color.purple.from_degrees, 12))
    .mix(rgb(0.02, 0.1, 0.58), past(thickness, Color.blue.from_degrees, 14))
    .mix(rgb(0.17, 0.28, 0.36), past(thickness, Color.gray.from_degrees, 32))
    .mix(rgb(0.06, 0.063, 0.075), past(thickness, Color.black.from_degrees, 90))
}

// Eases from 0 to 1 within `blur` of a threshold.
fn past(thickness: F32, threshold: Int, blur: F32) -> F32 {
  smoothstep(-blur, blur, thickness - F32(threshold))
}
