// The troughs of oil and water, seen in section. x is measured from the middle of the trough.
import shading { Rgb, Vec2, exp, modulo, noise, rgb, sin, smoothstep, vec2 }
import ../shop/station { bench_y, fill_y }
import ./brush { Brush, box, mirrored }
import ./materials { iron, wood }

// `pace` is how quickly its waves and glints move.
pub data Liquid { shallow: Rgb, deep: Rgb, pace: F32 }

pub const oil = Liquid { shallow: rgb(0.55, 0.24, 0.01), deep: rgb(0.05, 0.014, 0.002), pace: 0.4 }
pub const water = Liquid { shallow: rgb(0.03, 0.27, 0.42), deep: rgb(0.004, 0.03, 0.1), pace: 1 }

// `boil` runs from 0 to 1, as the chisel gives up heat faster.
pub fn paint_trough(edit paint: Brush, at: Vec2, liquid: Liquid, boil: F32, time: F32) {
  tub = max(box(at, vec2(0, 77.5), vec2(11, 19.5), rounding: 1), -hollow(at))
  paint.solid(max(hollow(at) - 1, 58.5 - at.y), wood(vec2(at.y, at.x)) * 0.25)

  clock = time * liquid.pace
  swell = sin(at.x * 0.6 + clock * 2) * 0.18 + (noise(vec2(at.x * 0.7, clock * 9)) - 0.6) * boil * 3
  depth = at.y - fill_y - swell
  drift = vec2(clock * 0.25, 0)
  glints = (1 - (noise(at * vec2(0.3, 0.5) + drift) - noise(at * 0.37 - drift)).abs()).powi(12)
  color = liquid.deep.mix(liquid.shallow, smoothstep(bench_y + 6, fill_y - 8, at.y).powi(2))
  paint.flat(
    max(hollow(at) - 0.5, -depth),
    color * (0.9 + glints * 0.45 + exp(-depth.abs() * 2.5) * 3),
  )

  paint.solid(tub, wood(vec2(at.y, at.x)) * 1.3)
  hoop = box(mirrored(vec2(at.x, modulo(at.y - 5, 13))), vec2(10.3, 6.5), vec2(1.2, 1))
  paint.solid(max(hoop, fill_y - at.y), iron(at) * 2)
}

fn hollow(at: Vec2) -> F32 { box(at, vec2(0, 70), vec2(9.2, 24.2), rounding: 1) }
