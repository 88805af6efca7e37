// The buttons and keys that work the tongs and the ring.
import icons { Icon }
import widgets/dialog
import widgets/shortcuts { Command }
import ../rules/blow { Job }
import ../session
import ../shop/station { Station }

const nudge: F32 = 4

type Order =
  | carry(Station)
  | lift
  | cool
  | raise
  | lower
  | ring(across: Int, down: Int)
  | new_bar
  | pause
  | help

const commands: List<Command<Order>> = Station.all.map(stop => Command {
  id: Order.carry(stop),
  label: stop.label,
  keys: "{Int(stop) + 1}",
})
  + [
    Command { id: Order.lift, label: "Lift the chisel out", keys: "l" },
    Command { id: Order.cool, label: "Let it cool", keys: "c" },
    Command { id: Order.raise, label: "Raise it a little", keys: "w" },
    Command { id: Order.lower, label: "Lower it a little", keys: "s" },
    Command { id: Order.ring(0, -1), label: "Ring the cell above", keys: "shift+w" },
    Command { id: Order.ring(0, 1), label: "Ring the cell below", keys: "shift+s" },
    Command { id: Order.ring(-1, 0), label: "Ring the cell to the left", keys: "shift+a" },
    Command { id: Order.ring(1, 0), label: "Ring the cell to the right", keys: "shift+d" },
    Command { id: Order.new_bar, label: "Take a new bar", keys: "n" },
    Command { id: Order.pause, label: "Pause or go on", keys: "p" },
    Command { id: Order.help, label: "Show these keys", keys: "?" },
  ]

var listener = shortcuts.Listener()
var shows_keys = false

pub fn press(event: KeyEvent) {
  order = @listener.press(event, commands) else return
  match order {
    :carry(stop) => session.carry_to(stop)
    :lift => session.lift()
    :cool => session.let_it_cool()
    :raise => session.lower_by(-nudge)
    :lower => session.lower_by(nudge)
    :ring(across, down) => session.move_ring(across, down)
    :new_bar => session.take_new_bar()
    :pause => session.toggle_pause()
    :help => @shows_keys = true
  }
}

// Each button sits on the front of the bench, below its station.
pub view StationButtons() {
  live chosen = session.shop.tongs.destination()

  <div class="stations" role="group" aria-label="Carry the chisel to">
    for stop in Station.all {
      <button
        style.left="{F64(stop.x / station.room.x) * 100.0}%"
        aria-pressed={@chosen == stop}
        on.click={session.carry_to(stop)}
      >
        {stop.label}
      </button>
    }
  </div>
}

pub view Toolbar() {
  <div class="row toolbar">
    <button class="small" on.click={session.lift()}><Icon name={icons.arrow_up}/>"Lift out"</button>
    <button class="small" disabled={session.shop.chisel.is_cool()} on.click={session.let_it_cool()}>
      <Icon name={icons.thermometer_snowflake}/>"Let it cool"
    </button>
    <button class="small" on.click={session.take_new_bar()}>
      <Icon name={icons.rotate_ccw}/>"New bar"
    </button>
    <button
      class="small icon"
      aria-label="Pause"
      aria-pressed={session.is_paused}
      on.click={session.toggle_pause()}
    >
      <Icon name={if session.is_paused { icons.play } else { icons.pause }}/>
    </button>
    <button class="small icon wide-only" aria-label="Keys" on.click={@shows_keys = true}>
      <Icon name={icons.keyboard}/>
    </button>
  </div>
  if @shows_keys {
    <dialog.Dialog aria-label="Keys" on.close={@shows_keys = false}>
      <div class="row keys-title">
        <h2>"Keys"</h2>
        <button on.click={@shows_keys = false}>"Close"</button>
      </div>
      <shortcuts.Sheet commands={commands}/>
    </dialog.Dialog>
  }
}

pub view JobButtons() {
  <div class="row">
    <span class="muted">"Test it on"</span>
    <div class="segmented" role="group" aria-label="Test it on">
      for job in Job.all {
        <button class="small" aria-pressed={session.shop.job == job} on.click={session.choose(job)}>
          {job.label}
        </button>
      }
    </div>
  </div>
}
