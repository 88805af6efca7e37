// Everything in the smithy is cut out of flat color by its distance from a pixel. A distance is
// negative inside a shape, so `min` joins two shapes and `max` keeps what they share.
import shading { Rgb, Rgba, Vec2, floor, noise, random, saturate, smoothstep, transparent, vec2 }

// One pixel's color, as it's painted from back to front. `color` is premultiplied.
pub data Brush { light: Rgb, pixel_size: F32, color: Rgba = transparent }

// How much of this pixel a shape covers.
pub fn Brush.coverage(self, distance: F32) -> F32 { saturate(0.5 - distance / @pixel_size) }

// Paints a shape in a color that doesn't depend on the light.
pub fn Brush.flat(edit self, distance: F32, color: Rgb, opacity: F32 = 1) {
  @color = @color.mix(color.opaque(), @coverage(distance) * opacity)
}

// Paints a shape in the room's light, with a darker rim that rounds it off.
pub fn Brush.solid(edit self, distance: F32, color: Rgb) {
  @flat(distance, color * @light * (0.5 + 0.5 * smoothstep(0, -0.6, distance)))
}

pub fn Brush.shine(edit self, light: Rgb) { @color += light.with_alpha(0) }

pub fn circle(at: Vec2, center: Vec2, radius: F32) -> F32 { (at - center).length() - radius }

pub fn box(at: Vec2, center: Vec2, half_size: Vec2, rounding: F32 = 0.3) -> F32 {
  beyond = (at - center).map(shading.abs) - half_size + rounding
  beyond.map(part => max(part, 0)).length() + min(max(beyond.x, beyond.y), 0) - rounding
}

pub fn stroke(at: Vec2, from: Vec2, to: Vec2, radius: F32) -> F32 {
  along = saturate((at - from).dot(to - from) / (to - from).length_squared())
  circle(at, from.mix(to, along), radius)
}

// An opening with a round top, whose curve is centered on `center`.
pub fn arch(at: Vec2, center: Vec2, radius: F32, sill_y: F32) -> F32 {
  max(circle(vec2(at.x, min(at.y, center.y)), center, radius), at.y - sill_y)
}

// Folds the left half onto the right, so that a shape is painted on both.
pub fn mirrored(at: Vec2) -> Vec2 { vec2(at.x.abs(), at.y) }

// A number from 0 to 1 that's the same all over one square of a grid.
pub fn tile_random(at: Vec2) -> F32 {
  random(floor(at.x).to_int_clamped(-999, 999) * 2003 + floor(at.y).to_int_clamped(-999, 999))
}

// Noise with both large and small bumps, from 0 to 1.
pub fn mottle(at: Vec2) -> F32 {
  noise(at) * 0.55 + noise(at * 2.3 + 7) * 0.3 + noise(at * 5.1 + 3) * 0.15
}
