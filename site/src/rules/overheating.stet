// How long a cell has been too hot in its latest heat, which begins each time that it comes up to
// red heat.
import ./grain { Grain, critical, ticks_per_second }
import ./history { Reading }

// A cell is overheated once it has had this many ticks in all at `too_hot` or more.
pub const too_hot = 1000
pub const overheated_ticks = 5 * ticks_per_second

// The count after one more tick at this temperature. `before` is the grain as that tick began.
pub fn after(ticks_too_hot: Int, before: Grain, degrees: Int) -> Int {
  is_new_heat = degrees >= critical and before is not :hot
  (if is_new_heat { 0 } else { ticks_too_hot }) + (if degrees >= too_hot { 1 } else { 0 })
}

// Whether the cell came up to 780 degrees at this tick.
spec fn begins_heat(history: [Reading], tick: Int) -> Bool {
  require 0 <= tick < history.size

  history[tick].degrees >= 780 and (tick == 0 or history[tick - 1].degrees < 780)
}

// The tick at which the cell's latest heat began, or 0 if it has had none.
spec fn latest_heat(history: [Reading]) -> Int {
  claim 0 <= result <= history.size
  claim result == 0 or (result < history.size and begins_heat(history, result))
  claim every later in result + 1..history.size { not begins_heat(history, later) }

  if history.size == 0 { return 0 }
  last = history.size - 1
  if begins_heat(history, last) { last } else { latest_heat(history[..last]) }
}

// What the count has to be, over a cell's whole life.
pub spec fn in_latest_heat(history: [Reading]) -> Int {
  history[latest_heat(history)..].count(reading => reading.degrees >= 1000)
}
