// The two views of the smithy. In each, `aspect` is the picture's width over its height.
import shading { Camera2d, Vec2, vec2 }
import ../shop/station { chisel_size, room }

// Shows the whole bench, at the foot of the picture.
pub fn wide(aspect: F32) -> Camera2d {
  size = covering(room, aspect)
  Camera2d { top_left: (room - size) * vec2(0.5, 1), size }
}

// Follows the chisel, whose head is at this place.
pub fn close(aspect: F32, head: Vec2) -> Camera2d {
  size = covering(chisel_size + 7.2, aspect)
  Camera2d { top_left: head + vec2(0, chisel_size.y / 2) - size / 2, size }
}

fn covering(subject: Vec2, aspect: F32) -> Vec2 {
  width = max(subject.x, subject.y * aspect)
  vec2(width, width / aspect)
}
