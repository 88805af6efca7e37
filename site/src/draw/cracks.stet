// Draws cracks as jagged lines that run in from the skin. Places are measured in cells from the
// middle of the chisel's head.
import gpu
import graphics { RenderPass }
import shading { Quad, Rgba, Vec2, black, direction, gray, random, vec2 }
import ../rules/shape { Cell, Site }
import ../rules/steel { Steel }
import ../shop/smithy { Smithy }
import ../shop/station { cell_size }
import ./brush { Brush, stroke }
import ./cells

// A cell is about a pixel wide in the room, so each stretch of this many also gets one long line.
const stretch_cells = 8
const zigzags = 4

// `cell` is the cracked cell that the line starts in.
data Line { cell: Int, from: Vec2, to: Vec2, is_long: Bool }

pub fn draw(edit pass: RenderPass, shop: Smithy, pixel_size: F32) {
  head = shop.tongs.at
  pass.draw_quads(
    gpu.Buffer.of(lines(shop.chisel)),
    :premultiplied,
    line => Quad.stroke(
      head + line.from * cell_size,
      head + line.to * cell_size,
      1 + 3 * pixel_size,
    ),
    (pixel, line) => color_at(
      line,
      (pixel.position_2d() - head) / cell_size,
      pixel_size / cell_size,
    ),
  )
}

// Cracks spread up from the edge, so a long line that's given to the lowest cell stays there.
fn lines(chisel: Steel) -> List<Line> {
  var found = List<Line>(), stretches = Set<(Int, Int)>()
  for cell in reverse shape.skin {
    if not chisel.is_cracked(cell) { continue }
    stretch = stretch_of(shape.sites[cell])
    found.push(line_from(cell, is_long: not stretches.has(stretch)))
    stretches.add(stretch)
  }

  found.sorted_by(line => line.is_long)
}

// The two sides are out of step, so that their lines don't meet.
fn stretch_of(site: Site) -> (Int, Int) {
  side = site.column / (shape.columns / 2)
  (side, (site.row + side * stretch_cells / 2) / stretch_cells)
}

fn line_from(cell: Cell, is_long: Bool = false) -> Line {
  site = shape.sites[cell]
  middle = vec2(F32(site.column - shape.columns / 2) + 0.5, F32(site.row) + 0.5)
  heading = inward(middle).normalize_or_zero().rotate(direction((random(cell) - 0.5) * 0.7))
  length = if is_long { 5.5 + random(cell + shape.cell_count) * 2 } else { 0.9 }
  Line { cell, from: middle - heading * 0.5, to: middle + heading * length, is_long }
}

// The tip is too narrow for a line to go across it, so there it goes up.
fn inward(at: Vec2) -> Vec2 {
  if at.y < 1 { return vec2(0, 1) }
  across = -shading.sign(at.x)
  if cells.half_width(at.y) < 2.3 { vec2(across * 0.3, -1) } else { vec2(across, -0.3) }
}

// A black line with a white lip shows on both scale and bright steel, and no other mark is either.
// A long one is at least two pixels wide, or it would fade to gray in the room.
fn color_at(line: Line, at: Vec2, pixel_size: F32) -> Rgba {
  radius = if line.is_long { max(0.24, pixel_size) } else { 0.1 }
  outline = cells.outline(at)
  var paint = Brush { light: black, pixel_size }
  paint.flat(max(distance_to(line, at - vec2(0.5, 1.5) * radius) - radius, outline), gray(0.8))
  paint.flat(max(distance_to(line, at) - radius, outline), black)
  paint.color
}

fn distance_to(line: Line, at: Vec2) -> F32 {
  var nearest: F32 = 99
  for k in 0..zigzags {
    nearest = min(nearest, stroke(at, corner(line, k), corner(line, k + 1), 0))
  }

  nearest
}

// The corners are to the left and the right by turns.
fn corner(line: Line, k: Int) -> Vec2 {
  span = line.to - line.from
  swing = if k == 0 {
    0
  } else {
    F32(k % 2 * 2 - 1) * (0.05 + random(line.cell * 7 + k) * 0.08)
  }

  line.from + span * (F32(k) / zigzags) + vec2(span.y, -span.x) * swing
}
