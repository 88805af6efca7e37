// The two canvases: the whole smithy, and a close-up that follows the chisel.
import browser
import graphics
import shading { Camera2d, Vec2, vec2 }
import ../draw/cameras
import ../draw/chisel { Inspection }
import ../draw/scene
import ../session

var room_canvas: HTMLCanvasElement? = none
var close_canvas: HTMLCanvasElement? = none

pub fn draw() {
  if @room_canvas is some(canvas) {
    scene.draw(canvas, cameras.wide(fit(canvas)), session.shop, session.air.all, session.time)
  }

  if @close_canvas is some(canvas) {
    scene.draw(
      canvas,
      cameras.close(fit(canvas), session.shop.tongs.at),
      session.shop,
      session.air.all,
      session.time,
      inspection: Inspection { lens: session.lens, opened: session.opened, probe: session.probe },
    )
  }
}

// Sizes a canvas to its place on the page, and returns its width over its height.
fn fit(canvas: HTMLCanvasElement) -> F32 {
  graphics.resize_to_display(canvas, most_pixels: 2_500_000)
  F32(max(canvas.width, 1)) / F32(max(canvas.height, 1))
}

fn aspect_of(event: PointerEvent) -> F32 { F32(event.width / event.height) }

fn place_of(event: PointerEvent, camera: Camera2d) -> Vec2 {
  camera.top_left + camera.size * vec2(F32(event.x / event.width), F32(event.y / event.height))
}

fn place_in_room(event: PointerEvent) -> Vec2 { place_of(event, cameras.wide(aspect_of(event))) }

pub view Room() {
  <canvas
    id="room"
    role="img"
    aria-label="A smithy, with a chisel hanging from tongs. Drag to carry the chisel."
    on.mount={@room_canvas = element}
    on.pointerdown={if event.button == 0 { session.grab(event.id, place_in_room(event)) }}
    on.pointermove={session.drag_to(event.id, place_in_room(event))}
    on.pointerup={session.let_go(event.id)}
    on.pointercancel={session.cancel_drag(event.id)}
  ></canvas>
}

pub view CloseUp() {
  fn point(event: PointerEvent) {
    session.point_at(place_of(event, cameras.close(aspect_of(event), session.shop.tongs.at)))
  }

  <canvas
    id="close-up"
    role="img"
    aria-label="The chisel, close up"
    on.mount={@close_canvas = element}
    on.pointerdown={point(event)}
    on.pointermove={point(event)}
  ></canvas>
}
