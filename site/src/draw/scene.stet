// Draws the smithy from back to front, and then makes its bright parts glow.
import browser
import gpu
import graphics { Frame, RenderPass, Texture }
import shading { Camera2d, Quad, Rgb, Vec2, black, direction, smoothstep, tanh, transparent, vec2 }
import ../rules/shape
import ../shop/motes { Mote }
import ../shop/smithy { Smithy }
import ./air
import ./bench
import ./chisel { Inspection }
import ./hoist { Hoist }
import ./lighting { Lighting }
import ./materials { incandescence }
import ./room
import ./surface

const halo_samples = 32

// This is a share of the picture's height. If it grew in the close-up, the samples would show
// apart.
const halo_radius: F32 = 0.035

// Turning by this much each time spreads samples evenly around a point.
const golden_angle: F32 = 2.39996

pub fn draw(
  canvas: HTMLCanvasElement,
  camera: Camera2d,
  shop: Smithy,
  specks: [Mote],
  time: F32,
  inspection: Inspection = Inspection {},
) {
  var frame = Frame.new(canvas)
  lights = Lighting {
    time,
    glow_at: shop.place_of(shape.core),
    glow: incandescence(F32(shop.chisel.degrees(shape.flank))),
    pixel_size: camera.size.y / F32(frame.height),
  }

  picture = frame.render_to_texture(frame.width, frame.height, transparent, (edit pass) => {
    pass.camera = camera
    pass.fill(pixel => room.color_at(pixel.position_2d(), lights))
    bench.draw(edit pass, shop, lights)
    chisel.draw(edit pass, shop, inspection, lights)
    draw_hoist(edit pass, shop, lights)
    air.draw(edit pass, specks)
  })

  halo = frame.render_to_texture(192, 128, transparent, (edit pass) => {
    pass.fill(pixel => halo_at(picture, pixel.uv, camera.size))
  })

  frame.render_to_screen(black, (edit pass) => pass.fill(pixel => {
    (pixel.sample(picture, pixel.uv) + pixel.sample(halo, pixel.uv) * 0.25).rgb().map(tanh)
  }))
}

fn halo_at(picture: Texture, uv: Vec2, view_size: Vec2) -> Rgb {
  var sum = black
  for k in 0..halo_samples {
    offset = direction(F32(k) * golden_angle) * (F32(k) / halo_samples * halo_radius)
    color = picture.sample(uv + offset * view_size.y / view_size).rgb()
    sum += color * smoothstep(0.8, 1.8, max(color.r, color.b))
  }

  sum / halo_samples
}

fn draw_hoist(edit pass: RenderPass, shop: Smithy, lights: Lighting) {
  pass.draw_quads(
    gpu.Buffer.of([Hoist.of(shop.tongs)]),
    :premultiplied,
    rig => rig.quad(),
    (pixel, rig) => rig.color_at(pixel.position_2d(), lights),
  )
}
