// The anvil, the block that lies on it, and the hammer. x is measured from the anvil's middle.
import shading { Rgb, Vec2, direction, exp, mix, rgb, sin, smoothstep, vec2 }
import ../rules/blow { Job }
import ../shop/smithy { step_seconds, steps_to_strike }
import ../shop/station { Station, block_y }
import ./brush { Brush, box, circle, mirrored, mottle, stroke }
import ./materials { brass, iron, wood }

const handle_length: F32 = 15
const raised_angle: F32 = 1.25

pub table block_color(job: Job) -> Rgb {
  :granite => rgb(0.48, 0.56, 0.68)
  :iron    => rgb(0.05, 0.09, 0.2)
  :oak     => rgb(0.6, 0.3, 0.08)
}

// The hammer draws back, falls, bounces on the chisel's head and is raised again.
pub fn hammer_angle(steps_on_anvil: Int) -> F32 {
  since_blow = F32(steps_on_anvil - steps_to_strike) * step_seconds
  if since_blow < 0 {
    drawn_back = raised_angle + 0.3 * smoothstep(-0.8, -0.3, since_blow)
    return drawn_back * sin(min(-since_blow * 10, 1.57))
  }

  mix(
    sin(since_blow * 16).abs() * exp(-since_blow * 9) * 0.3,
    raised_angle,
    smoothstep(0.5, 1.5, since_blow),
  )
}

pub fn paint_anvil(edit paint: Brush, at: Vec2, block: Rgb) {
  face_y = block_y + 5
  body = box(at, vec2(2.5, face_y + 2.8), vec2(11, 2.8))
  horn = max(circle(at, vec2(-5, face_y - 8), 13.6), max(face_y + 0.7 - at.y, at.x))
  waist = max(
    box(at, vec2(1, face_y + 9), vec2(9.5, 6)),
    -circle(mirrored(at - vec2(1, 0)), vec2(8.5, face_y + 9), 4.2),
  )
  polish = exp(-(at.y - face_y).abs() * 0.7) * 2.5
  paint.solid(box(at, vec2(1, 95), vec2(11.5, 4), rounding: 1), wood(vec2(at.y, at.x)))
  paint.solid(min(min(body, horn), waist), iron(at) * (1.1 + polish))
  paint.solid(
    box(at, vec2(0, block_y + 2.5), vec2(6.5, 2.5), rounding: 0.7),
    block * (0.35 + mottle(at.rotate(direction(0.6)) * 1.6) * 1.1),
  )
}

pub fn paint_hammer(edit paint: Brush, at: Vec2, angle: F32) {
  pivot = vec2(handle_length, Station.anvil.lowest - 4.5)
  paint.solid(box(at, vec2(pivot.x + 1, 68), vec2(1.8, 34)), wood(vec2(at.y, at.x)) * 0.8)
  swung = (at - pivot).rotate(direction(-angle))
  paint.solid(stroke(swung, vec2(2, 0), vec2(-handle_length - 3.5, 0), 0.9), wood(swung) * 1.8)
  paint.solid(
    box(swung, vec2(-handle_length, 0), vec2(3.2, 4.5), rounding: 0.9),
    iron(swung) * (1.2 + smoothstep(3, 3.3, swung.y.abs()) * 1.5),
  )
  paint.solid(circle(at, pivot, 1.3), brass)
}
