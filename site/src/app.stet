// The page: it finds the GPU, steps the session 60 times a second, and lays out the panels.
import gpu
import ./panels/controls { JobButtons, StationButtons, Toolbar }
import ./panels/guide { Guide }
import ./panels/inspector { Inspector, Verdict }
import ./panels/notebook { Notebook }
import ./panels/pictures { Room }
import ./rules/steel { Steel }
import ./session
import ./shop/smithy { Smithy, step_seconds }
import ./teaching/smith { Smith }

// Whatever a handler or a task does, the steel changes only by a step, or by being put aside for a
// new bar.
claim never uses Steel.tick except [Smithy.step]
claim never uses Smithy.step except [session.step_shop]
claim never uses Smithy.take_new_bar except [session.take_new_bar, Smith.begin]
claim never uses Smith.begin except [session.watch, Smith.step]

var has_gpu: Bool? = none

// A browser may take its GPU away, as after a long sleep, and then have none for a while.
task find_gpu {
  loop {
    @has_gpu = await gpu.start()
    if @has_gpu == true {
      await gpu.lost()
      @has_gpu = none
    }

    await sleep(2s)
  }
}

task play {
  run while @has_gpu == true

  var last_frame = await Window.next_frame(), unspent = step_seconds / 4
  loop {
    now = await Window.next_frame()

    // Steps are all the same length. A hidden tab gets no frames, so the gap is limited.
    unspent = min(unspent + F32((now - last_frame) / 1000.0), 0.26)
    last_frame = now
    while unspent >= step_seconds {
      session.animate()
      unspent -= step_seconds
    }

    pictures.draw()
  }
}

view Page() {
  <main class="dark" on.keydown={controls.press(event)}>
    <header>
      <h1>"Colors in the Steel"</h1>
      <JobButtons/>
      <Toolbar/>
    </header>
    <div class="stage">
      <Room/>
      <StationButtons/>
      <Verdict/>
      if @has_gpu == false {
        <p class="alert warning" role="alert">"This page needs WebGPU to light the forge."</p>
      }
    </div>
    <div class="desk"><Guide/><Notebook/></div>
    <Inspector/>
  </main>
}
