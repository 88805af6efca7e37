// Everything is lit by the same few lights, and a hot chisel is one of them.
import shading { Rgb, Vec2, noise, rgb, vec2 }
import ../shop/station { Station }
import ./brush { Brush }

pub const window_at: Vec2 = vec2(116, 26)
pub const lantern_at: Vec2 = vec2(160, 27)

// `glow` is the chisel's own light, and `pixel_size` is in the room's units.
pub data Lighting { time: F32, glow_at: Vec2, glow: Rgb, pixel_size: F32 }

pub fn Lighting.brush_at(self, at: Vec2) -> Brush {
  flicker = 0.8 + noise(vec2(@time * 5, 0)) * 0.4
  light = rgb(0.17, 0.22, 0.34)
    + rgb(2.3, 0.85, 0.2) * (falloff(at, vec2(Station.forge.x - 6, 60), 38) * flicker)
    + rgb(0.3, 0.48, 0.75) * falloff(at, window_at + vec2(-14, 38), 52)
    + rgb(1.5, 1.05, 0.55) * falloff(at, lantern_at + vec2(12, 22), 58)
    + @glow * falloff(at, @glow_at, 22)
  Brush { light, pixel_size: @pixel_size }
}

fn falloff(at: Vec2, source: Vec2, reach: F32) -> F32 {
  1 / (1 + (at - source).length_squared() / (reach * reach)).powi(2)
}
