// Draws the stations, each on a quad of its own.
import gpu
import graphics { RenderPass }
import shading { Quad, Vec2, vec2 }
import ../shop/smithy { Smithy }
import ../shop/station { Station, bench_y }
import ./anvil
import ./brush { Brush }
import ./fires
import ./lighting { Lighting }
import ./troughs
import ./wheel

const station_width: F32 = 42

// This is above the top of any picture, since the chimney goes through the roof.
const chimney_top: F32 = -300

pub fn draw(edit pass: RenderPass, shop: Smithy, lights: Lighting) {
  draw_fires(edit pass, if shop.is_flame_low() { 2.5 } else { 9 }, lights)
  for (stop, liquid) in [(Station.oil, troughs.oil), (Station.water, troughs.water)] {
    boil = if shop.tongs.station() == stop { shop.boil() } else { 0 }
    draw_station(edit pass, stop, 56, lights, (edit paint, at) => {
      troughs.paint_trough(edit paint, at, liquid, boil, lights.time)
    })
  }

  draw_station(edit pass, :wheel, 58, lights, (edit paint, at) => {
    wheel.paint_wheel(edit paint, at, lights.time)
  })

  (block, angle) = (anvil.block_color(shop.job), anvil.hammer_angle(shop.steps_on_anvil))
  draw_station(edit pass, :anvil, 14, lights, (edit paint, at) => {
    anvil.paint_hammer(edit paint, at, angle)
    anvil.paint_anvil(edit paint, at, block)
  })
}

fn draw_fires(edit pass: RenderPass, jet_length: F32, lights: Lighting) {
  time = lights.time
  draw_station(edit pass, :charcoal, 46, lights, (edit paint, at) => {
    fires.paint_charcoal_box(edit paint, at, time)
  })

  draw_station(edit pass, :forge, chimney_top, lights, (edit paint, at) => {
    fires.paint_forge(edit paint, at, time)
  })

  draw_station(edit pass, :flame, 54, lights, (edit paint, at) => {
    fires.paint_burner(edit paint, at, jet_length, time)
  })
}

// `painter` gets each place from `top` down to the bench, with x measured from the station's
// middle.
fn draw_station(
  edit pass: RenderPass,
  stop: Station,
  top: F32,
  lights: Lighting,
  painter: pure fn(edit Brush, Vec2),
) {
  quad = Quad.rectangle(vec2(stop.x, (top + bench_y) / 2), vec2(station_width, bench_y - top), 0)
  pass.draw_quads(
    gpu.Buffer.of([quad]),
    :premultiplied,
    item => item,
    (pixel, item) => {
      var paint = lights.brush_at(pixel.position_2d())
      painter(edit paint, pixel.position_2d() - vec2(item.center.x, 0))
      paint.color
    },
  )
}
