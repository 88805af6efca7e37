// Draws the chisel through a lens.
import gpu
import graphics { RenderPass }
import shading { Quad, Vec2, black, exp, floor, rgb, vec2, white }
import ../rules/shape { Cell }
import ../shop/smithy { Smithy }
import ../shop/station { cell_size, chisel_size }
import ./brush { circle }
import ./cells
import ./cracks
import ./lenses { Lens }
import ./lighting { Lighting }

// A new lens is drawn down the chisel like a saw cut, as `opened` goes from 0 to 1.
pub data Inspection { lens: Lens = :surface, opened: F32 = 1, probe: Cell? = none }

pub fn draw(edit pass: RenderPass, shop: Smithy, inspection: Inspection, lights: Lighting) {
  grid = cells.upload(shop)
  (lens, saw_row) = (inspection.lens, inspection.opened * F32(shape.rows + 6))
  pass.draw_quads(
    gpu.Buffer.of([shop.tongs.at]),
    :premultiplied,
    head => Quad.rectangle(head + vec2(0, chisel_size.y / 2), chisel_size + 2, 0),
    (pixel, head) => {
      at = (pixel.position_2d() - head) / cell_size
      (blended, cell) = (cells.sample_at(grid, at), cells.sample_at(grid, at.map(floor) + 0.5))
      color = lenses.color_at(if at.y < saw_row { lens } else { :surface }, at, blended, cell)
      saw = rgb(3, 2, 1) * exp(-(at.y - saw_row).abs() * 2)
      distance = cells.outline(at) * cell_size
      var paint = lights.brush_at(pixel.position_2d())
      paint.flat(distance - 0.1 - lights.pixel_size, black, opacity: 0.95)
      paint.flat(distance, if lens == :surface { color } else { color + saw })
      paint.color
    },
  )

  cracks.draw(edit pass, shop, lights.pixel_size)
  if inspection.probe is some(cell) { draw_ring(edit pass, shop.place_of(cell), lights) }
}

fn draw_ring(edit pass: RenderPass, place: Vec2, lights: Lighting) {
  pass.draw_quads(
    gpu.Buffer.of([place]),
    :premultiplied,
    center => Quad.square(center, 1),
    (pixel, center) => {
      distance = circle(pixel.position_2d(), center, 0.5).abs()
      var paint = lights.brush_at(center)
      paint.flat(distance - 0.13, black)
      paint.flat(distance - 0.07, white)
      paint.color
    },
  )
}
