// The trolley, its chain, and the scissor tongs that grip the chisel's head.
import shading { Quad, Rgba, Vec2, modulo, smoothstep, vec2 }
import ../shop/tongs { Tongs }
import ./brush { Brush, box, circle, mirrored, stroke }
import ./lighting { Lighting }
import ./materials { brass, iron }
import ./room { rail_y }

const tongs_height: F32 = 12

pub data Hoist { head: Vec2, trolley_x: F32 }

// At the anvil, the tongs rise and then roll aside to make way for the hammer.
pub fn Hoist.of(tongs: Tongs) -> Hoist {
  away = vec2(smoothstep(0.3, 1, tongs.retreat) * 14, smoothstep(0, 0.7, tongs.retreat) * 18)
  Hoist { head: tongs.at - away, trolley_x: tongs.trolley_x - away.x }
}

pub fn Hoist.quad(self) -> Quad {
  Quad.rectangle(vec2(@head.x, @head.y / 2 + 3), vec2(24, @head.y + 2), 0)
}

pub fn Hoist.color_at(self, at: Vec2, lights: Lighting) -> Rgba {
  var paint = lights.brush_at(at)
  trolley = vec2(@trolley_x, rail_y)
  paint_chain(edit paint, at, trolley, @head - vec2(0, tongs_height))
  paint.solid(box(at, trolley + vec2(0, 0.8), vec2(4, 1.3), rounding: 1), iron(at) * 1.6)
  paint.solid(circle(mirrored(at - trolley), vec2(2.5, -0.8), 1.4), brass)
  paint_tongs(edit paint, mirrored(at - @head))
  paint.color
}

// The links are counted from the bottom, so that they move with the tongs.
fn paint_chain(edit paint: Brush, at: Vec2, top: Vec2, bottom: Vec2) {
  if at.y < top.y or at.y > bottom.y { return }
  x = at.x - top.mix(bottom, (at.y - top.y) / (bottom.y - top.y)).x
  link = vec2(x, (modulo(at.y - bottom.y, 2.8) - 1.4).abs())
  facing = stroke(link, Vec2.zero(), vec2(0, 0.4), 0.55).abs() - 0.2
  paint.solid(min(facing, stroke(link, vec2(0, 0.8), vec2(0, 1.5), 0.24)), iron(link) * 3.5)
}

fn paint_tongs(edit paint: Brush, at: Vec2) {
  (ring, elbow, pivot) = (vec2(0, -tongs_height), vec2(3, -8.5), vec2(0, -5.5))
  (knuckle, tip) = (vec2(5.8, -1.2), vec2(4.6, 2))
  arms = min(stroke(at, ring, elbow, 0.35), stroke(at, elbow, pivot, 0.5))
  jaws = min(stroke(at, pivot, knuckle, 0.55), stroke(at, knuckle, tip, 0.6))

  // The tongs are darkened in firelight, which would otherwise turn them pink.
  paint.solid(min(arms, jaws), iron(at) * 2.4 / (0.5 + paint.light.r * 1.2))
  paint.solid(
    min(circle(at, pivot, 0.7), min(circle(at, ring, 0.6), circle(at, elbow, 0.5))),
    brass,
  )
}
