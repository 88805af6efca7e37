// The polishing wheel, which never stops turning. x is measured from its axle.
import shading { Vec2, direction, noise, rgb, smoothstep, vec2 }
import ../shop/station { bench_y, wheel_radius, wheel_y }
import ./brush { Brush, box, circle, mirrored, mottle, stroke }
import ./materials { brass, iron, wood }

const sandstone = rgb(0.4, 0.35, 0.27)

pub fn paint_wheel(edit paint: Brush, at: Vec2, time: F32) {
  axle = vec2(0, wheel_y)
  paint.solid(box(at, vec2(0, 90), vec2(8, 1)), wood(at))
  paint.solid(stroke(mirrored(at), axle, vec2(10, bench_y), 1.5), wood(vec2(at.y, at.x)) * 1.3)

  spun = (at - axle).rotate(direction(-time * 4))
  radius = spun.length()
  grit = 0.45 + mottle(spun * 0.4) * 0.6 + noise(vec2(radius * 2.5, 0)) * 0.25
  bevel = smoothstep(wheel_radius - 1.6, wheel_radius - 1.3, radius)
  paint.solid(radius - wheel_radius, sandstone * (grit - bevel * 0.3))
  paint.solid(circle(at, axle, 3), iron(spun) * 0.7)
  paint.solid(box(spun, Vec2.zero(), vec2(1.2, 1.2)), brass)
}
