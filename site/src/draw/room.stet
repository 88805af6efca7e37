// The backdrop: a stone wall with its window and lantern, the beam above and the bench below.
import shading { Rgb, Vec2, exp, fract, gray, modulo, noise, rgb, sin, smoothstep, vec2 }
import ../shop/station { bench_y }
import ./brush { Brush, arch, box, circle, mottle, stroke, tile_random }
import ./lighting { Lighting, lantern_at, window_at }
import ./materials { iron, masonry, wood }

pub const rail_y: F32 = 6

pub fn color_at(at: Vec2, lights: Lighting) -> Rgb {
  var paint = lights.brush_at(at)
  shade = smoothstep(-45, 30, at.y) * (0.45 + 0.55 * smoothstep(bench_y, bench_y - 30, at.y))
  paint.solid(-1, rgb(0.04, 0.042, 0.056) * (masonry(at, vec2(13, 6.5)) * shade))
  if (at - window_at).length() < 28 { paint_window(edit paint, at - window_at, lights.time) }
  if (at - lantern_at).length() < 28 { paint_lantern(edit paint, at - lantern_at, lights.time) }
  paint_horseshoes(edit paint, at - vec2(83, 24))
  paint_timbers(edit paint, at)
  paint.color.rgb()
}

fn paint_window(edit paint: Brush, at: Vec2, time: F32) {
  opening = arch(at, Vec2.zero(), 12, 17)
  paint.solid(opening - 2, gray(0.2) * (0.6 + mottle(at * 0.5) * 0.7))
  paint.flat(opening, night_sky(at, time))

  far_hills = 8 - sin(at.x * 0.2 + 1) * 2 - noise(vec2(at.x * 0.4, 0)) - at.y
  near_hills = 13 + sin(at.x * 0.17) * 2 - noise(vec2(at.x * 1.5, 4)) - at.y
  paint.flat(max(opening, far_hills), rgb(0.03, 0.05, 0.14))
  paint.flat(max(opening, near_hills), rgb(0.008, 0.018, 0.05))
  moon = max(circle(at, vec2(5, -4), 2.8), -circle(at, vec2(3.8, -4.8), 2.6))
  paint.flat(moon, rgb(1.7, 1.7, 1.4))

  paint.solid(max(opening, min(at.x.abs(), (at.y - 3).abs()) - 0.4), gray(0.04))
  paint.solid(box(at, vec2(0, 18), vec2(16, 1.2)), wood(at))
}

fn night_sky(at: Vec2, time: F32) -> Rgb {
  dusk = rgb(0.012, 0.03, 0.16).mix(rgb(0.2, 0.17, 0.42), smoothstep(-8, 10, at.y))
  cloud = smoothstep(0.5, 0.8, mottle(at * vec2(0.1, 0.4) + vec2(time * 0.04, 0)))
  luck = tile_random(at)
  star = smoothstep(0.25, 0.05, (at.map(fract) - 0.5).length()) * smoothstep(0.94, 1, luck)
  (dusk + star * (1 + 0.5 * sin(time * 2 + luck * 900))).mix(rgb(0.22, 0.22, 0.42), cloud * 0.7)
}

fn paint_lantern(edit paint: Brush, at: Vec2, time: F32) {
  wick = (at - vec2(sin(time * 3) * 0.1, 0.8)) * vec2(1.6, 0.8)
  paint.solid(stroke(at, vec2(0, -22), vec2(0, -5), 0.25), gray(0.02))
  paint.solid(
    min(arch(at, vec2(0, -2.6), 3.2, -2), box(at, vec2(0, 0.4), vec2(3, 4.2))),
    gray(0.02),
  )
  paint.flat(
    box(at, Vec2.zero(), vec2(2.4, 3.3)),
    rgb(0.8, 0.36, 0.07) + rgb(7, 5, 2.2) * exp(-wick.length() * 1.4),
  )
  paint.shine(rgb(0.5, 0.26, 0.07) * exp(-at.length() * 0.25))
}

fn paint_horseshoes(edit paint: Brush, at: Vec2) {
  if at.x.abs() > 10.5 or at.y.abs() > 8 { return }
  paint.solid(box(at, Vec2.zero(), vec2(10, 1.1)), wood(at))
  shoe = vec2(modulo(at.x + 3.4, 6.8) - 3.4, (at.y - 2.6) * 0.82)
  ring = max(circle(shoe, Vec2.zero(), 2).abs() - 0.5, shoe.y - shoe.x.abs() * 1.3)
  paint.solid(ring, iron(at) * 2.2)
}

fn paint_timbers(edit paint: Brush, at: Vec2) {
  timber = wood(at)
  rafter = (modulo(at.x, 52) - 26).abs() + at.y
  paint.solid(max(rafter.abs() * 0.7 - 1.6, at.y), timber * 0.5)
  paint.solid((at.y - 2.5).abs() - 3, timber * 0.9)
  paint.solid((at.y - rail_y).abs() - 0.6, gray(0.22))
  paint.solid(bench_y - at.y, timber * 0.3)
  paint.solid((at.y - bench_y - 1.3).abs() - 1.3, timber * 1.3)
}
