// The three sources of heat. In each painter, x is measured from the middle of the station.
import shading { Rgb, Vec2, exp, floor, modulo, noise, rgb, saturate, smoothstep, vec2 }
import ../shop/station { bench_y, fill_y, flame_reach, flame_y }
import ./brush { Brush, arch, box, circle, mirrored, mottle, stroke, tile_random }
import ./materials { brass, incandescence, iron, masonry }

const brick: Rgb = rgb(0.24, 0.085, 0.05)

pub fn paint_charcoal_box(edit paint: Brush, at: Vec2, time: F32) {
  paint.shine(rgb(0.3, 0.035, 0.004) * smoothstep(15, 0, (at - vec2(0, fill_y)).length()))
  paint.solid(box(at, vec2(0, 78.5), vec2(12, 17.5), rounding: 1), iron(at) * 0.45)
  paint.solid(box(mirrored(at), vec2(11.3, 61), vec2(1.8, 1)), iron(at) * 0.8)
  if at.y > fill_y + 1 {
    paint.solid(circle(vec2(at.x.abs(), modulo(at.y, 4)), vec2(10.8, 2), 0.5), brass * 0.7)
  }

  bed = max(box(at, vec2(0, 70), vec2(9.6, 24)), heap(at))
  paint.flat(bed, coals(at, 2.6, 800 + smoothstep(fill_y, 80, at.y) * 70, time))
}

pub fn paint_forge(edit paint: Brush, at: Vec2, time: F32) {
  half_width = 8.5 + smoothstep(10, 38, at.y) * 6.5
  mouth = arch(at, vec2(0, 48), 11, bench_y - 2)
  paint.solid(at.x.abs() - half_width, brick * masonry(at, vec2(5.2, 2.6)))
  keystones = vec2(at.x.atan2(48 - at.y) * 13, 1.3 + (mouth - 1.3) * 0.8)
  paint.solid(
    max(mouth - 2.6, at.y - 48),
    rgb(0.25, 0.2, 0.17) * masonry(keystones, vec2(3.4, 2.6)),
  )
  paint.flat(mouth, rgb(0.01, 0.002, 0.001) + flames(at, time))
  paint.flat(max(mouth, heap(at)), coals(at, 3.4, 1010 - smoothstep(fill_y, 95, at.y) * 70, time))
}

pub fn paint_burner(edit paint: Brush, at: Vec2, jet_length: F32, time: F32) {
  side = mirrored(at)
  pipe = box(at, vec2(0, 60), vec2(13, 28), rounding: 5).abs() - 0.7
  paint.solid(max(pipe, flame_y - at.y), rgb(0.6, 0.22, 0.1))
  paint.solid(
    box(at, vec2(0, 94), vec2(7, 7), rounding: 5),
    brass * (0.8 + exp(-(at.x + 2).powi(2) * 0.3)),
  )
  paint.solid(
    box(side, vec2(12.4, flame_y), vec2(1.3, flame_reach + 0.3), rounding: 0.8),
    brass * 1.3,
  )

  // Each side has three jets, which point at the chisel.
  along = (11.1 - side.x) / jet_length
  wobble = (noise(vec2(side.x * 0.6 + time * 14, at.y * 0.5 + at.x)) - 0.5) * along * 2
  off_axis = ((at.y - flame_y + wobble).abs() - 1.5).abs() - 1.5
  is_lit = smoothstep(0, 0.03, along)
  jet = exp(-off_axis.powi(2) / (0.2 + along.abs() * 1.6)) * smoothstep(1.1, 0.3, along)
  cone = exp(-off_axis.powi(2) * 7) * smoothstep(0.55, 0.1, along)
  paint.shine((rgb(0.04, 0.22, 1.5) * jet + rgb(0.5, 1.4, 1.6) * cone) * is_lit)
}

// The uneven top of a bed of coals.
fn heap(at: Vec2) -> F32 { fill_y + 0.7 - noise(vec2(at.x * 0.7, 1)) * 1.8 - at.y }

// Dark lumps, with the fire showing in the cracks between them.
fn coals(at: Vec2, lump_size: F32, degrees: F32, time: F32) -> Rgb {
  crack = exp(-distance_to_crack(at / lump_size) * 5)
  breath = noise(at * 0.22 + vec2(0, time * 0.7)) - 0.5
  crust = mottle(at * 1.2)
  rgb(0.016, 0.011, 0.012) * crust
    + incandescence(degrees - (1 - crack) * (230 + crust * 170) + breath * 190)
}

// Each square of a grid has one lump, and a crack runs where the two nearest are equally near.
fn distance_to_crack(at: Vec2) -> F32 {
  var nearest: F32 = 9, second: F32 = 9
  for k in 0..9 {
    tile = at.map(floor) + vec2(F32(k % 3) - 1, F32(k / 3) - 1)
    luck = tile_random(tile)
    distance = (tile + vec2(luck, shading.fract(luck * 57)) - at).length()
    second = min(second, max(nearest, distance))
    nearest = min(nearest, distance)
  }

  second - nearest
}

fn flames(at: Vec2, time: F32) -> Rgb {
  height = (fill_y - at.y) / 26
  sway = noise(at * 0.15 + vec2(0, time * 1.6)) * 1.2
  tongues = mottle(at * vec2(0.3, 0.1) + vec2(sway, time * 2.4))
  fuel = saturate(tongues * 1.25 + 0.2 - height - (at.x / 17).powi(2))
  incandescence(580 + smoothstep(0, 0.22, fuel) * 240 + fuel * 250) * (1 + fuel * fuel * 1.5)
}
