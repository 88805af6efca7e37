// The colors and patterns of what the smithy is made from.
import shading { Rgb, Vec2, floor, fract, noise, rgb, saturate, smoothstep, vec2 }
import ./brush { box, mottle, tile_random }

pub const brass: Rgb = rgb(0.75, 0.45, 0.12)

pub fn iron(at: Vec2) -> Rgb { rgb(0.13, 0.145, 0.18) * (0.85 + noise(at * 1.3) * 0.3) }

// The grain runs along x.
pub fn wood(at: Vec2) -> Rgb {
  rgb(0.13, 0.055, 0.022).mix(rgb(0.4, 0.2, 0.08), mottle(at * vec2(0.07, 1.4)))
}

// Courses of blocks of this size, as a brightness that's about 1 on a block and low in the mortar.
pub fn masonry(at: Vec2, size: Vec2) -> F32 {
  course = floor(at.y / size.y)
  tiles = at / size + vec2(course * 0.43, 0)
  within = (tiles.map(fract) - 0.5) * size
  depth = box(within, Vec2.zero(), size / 2 - 0.12, rounding: 0.9) + (noise(at * 0.8) - 0.5) * 0.35
  face = 0.55 + tile_random(tiles) * 0.4 + mottle(at * 0.5) * 0.45 - within.y / size.y * 0.3
  0.35 + (face - 0.35) * smoothstep(0.1, -0.4, depth)
}

// The light that hot things give off, from a dull red at 500 degrees to yellow at 1,050.
pub fn incandescence(degrees: F32) -> Rgb {
  heat = saturate((degrees - 450) / 600)
  rgb(3.2 * heat.powi(3), 0.85 * heat.powi(6), 0.1 * heat.powi(9))
}
