// The page: it passes the pointer to the smithy, steps it 60 times a second, and draws it.
import browser
import gpu
import graphics
import shading { vec2 }
import ./draw/scene
import ./shop/smithy { Smithy, step_seconds }
import ./shop/station

var shop = Smithy()
var room_canvas: HTMLCanvasElement? = none
var has_gpu: Bool? = none
var is_dragging = false

// A browser may take its GPU away, as after a long sleep, and then have none for a while.
task find_gpu {
  loop {
    @has_gpu = await gpu.start()
    if @has_gpu == true {
      await gpu.lost()
      @has_gpu = none
    }

    await sleep(2s)
  }
}

task play {
  run while @has_gpu == true and @room_canvas is some(canvas)

  var last_frame = await Window.next_frame(), unspent = step_seconds / 4
  loop {
    now = await Window.next_frame()

    // Steps are all the same length. A hidden tab gets no frames, so the gap is limited.
    unspent = min(unspent + F32((now - last_frame) / 1000.0), 0.26)
    last_frame = now
    while unspent >= step_seconds {
      @shop.step()
      unspent -= step_seconds
    }

    graphics.resize_to_display(canvas)
    scene.draw(
      canvas,
      scene.wide_camera(F32(canvas.width) / F32(canvas.height)),
      @shop,
      F32(now / 1000.0),
    )
  }
}

fn drag(event: PointerEvent) {
  if not @is_dragging { return }
  camera = scene.wide_camera(F32(event.width / event.height))
  at = camera.top_left + camera.size * vec2(F32(event.x / event.width), F32(event.y / event.height))
  @shop.tongs.reach_for(at - vec2(0, station.chisel_size.y / 2))
}

view Page() {
  <main>
    <canvas
      id="room"
      role="img"
      aria-label="A smithy. Drag to carry the chisel."
      on.mount={@room_canvas = element}
      on.pointerdown={
        @is_dragging = true
        drag(event)
      }
      on.pointermove={drag(event)}
      on.pointerup={@is_dragging = false}
      on.pointercancel={@is_dragging = false}
    ></canvas>
    if @has_gpu == false { <p>"This page needs WebGPU."</p> }
  </main>
}
