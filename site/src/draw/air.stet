// Draws the motes that are in the air and in the troughs.
import gpu
import graphics { RenderPass }
import shading { Quad, Rgba, Vec2, gray, noise, rgb, smoothstep, vec2 }
import ../shop/motes { Mote }
import ./materials { incandescence }

pub fn draw(edit pass: RenderPass, all: [Mote]) {
  pass.draw_quads(
    gpu.Buffer.of(all),
    :premultiplied,
    mote => quad(mote),
    (pixel, mote) => color_at(mote, pixel.uv * 2 - 1),
  )
}

fn quad(mote: Mote) -> Quad {
  match mote.kind {
    :ember | :spark => Quad.stroke(mote.at, mote.at + mote.velocity * 0.04 + 0.01, 0.22)
    :bubble => Quad.square(mote.at, 0.12 + mote.luck.powi(2) * 0.35 + mote.age * 0.4)
    :steam | :smoke => Quad.square(mote.at, 2.5 + mote.age * 11)
    :flare => Quad.rectangle(mote.at, vec2(6, 15) * (1 - mote.age * 0.6), 0)
  }
}

// `at` runs from -1 to 1 across the mote.
fn color_at(mote: Mote, at: Vec2) -> Rgba {
  center = smoothstep(1, 0, at.length())
  fade = smoothstep(0, 0.08, mote.age) * (1 - mote.age).powi(2)
  puff = center * fade * (0.3 + noise(at * 2.2 + mote.luck * 90))
  skin = smoothstep(1, 0.85, at.length()) * (1 - center * 0.9)
  match mote.kind {
    :ember | :spark => (incandescence(1080 - mote.age * 380) * (center * 2)).with_alpha(0)
    :bubble => rgb(0.8, 0.9, 1).opaque() * (skin * skin * 0.7)
    :steam => rgb(0.72, 0.78, 0.88).opaque() * (puff * 0.4)
    :smoke => gray(0.1).opaque() * (puff * 0.6)
    :flare => (incandescence(1050 - mote.age * 250) * (puff * 1.3)).with_alpha(0)
  }
}
