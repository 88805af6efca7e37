// The rule of hardening, stated over a cell's whole life. A grain remembers very little, and these
// proofs show that it remembers enough.
import ./grain { Grain, critical, least_carbon, most_slow_ticks, sets_at, slow_above }

// What one cell was like during one tick.
pub data Reading { degrees: Int, carbon: Int }

spec fn grain_after(history: [Reading]) -> Grain {
  last = history.last() else return :soft(:never_hot)
  grain_after(history[..history.size - 1]).after(last.degrees, last.carbon)
}

spec fn slow_ticks(history: [Reading]) -> Int {
  history.count(reading => reading.degrees > slow_above)
}

// Whether the cell was hot enough at the tick `heated`, and cooled quickly from then to `until`.
spec fn cooled_fast(history: [Reading], heated: Int, until: Int) -> Bool {
  0 <= heated < until <= history.size
    and history[heated].degrees >= critical
    and slow_ticks(history[heated + 1..until]) <= most_slow_ticks
}

spec fn was_quenched(history: [Reading], heated: Int, cooled: Int) -> Bool {
  cooled_fast(history, heated, cooled)
    and cooled < history.size
    and history[cooled].degrees <= sets_at
    and history[cooled].carbon >= least_carbon
}

// A cell is hard only if it got hot enough, cooled fast enough and had enough carbon.
pub proof fn hard_only_if_quenched(history: [Reading]) {
  claim if grain_after(history) is :hard(_) {
    any cooled in 0..history.size {
      any heated in 0..cooled { was_quenched(history, heated, cooled) }
    }
  }

  if history.size > 0 {
    hard_only_if_quenched(history[..history.size - 1])
    counts_slow_ticks(history[..history.size - 1])
  }
}

// A grain that's cooling knows how many slow ticks it has had since it was last hot.
proof fn counts_slow_ticks(history: [Reading]) {
  claim if grain_after(history) is :hot {
    history.size > 0 and history[history.size - 1].degrees >= critical
  }

  claim if grain_after(history) is :cooling(ticks) {
    ticks <= most_slow_ticks and any heated in 0..history.size {
      history[heated].degrees >= critical and slow_ticks(history[heated + 1..]) == ticks
    }
  }

  if history.size > 0 { counts_slow_ticks(history[..history.size - 1]) }
}

// A cell that's quenched does harden, at the first tick when it's cool enough.
pub proof fn hard_if_quenched(history: [Reading], heated: Int) {
  require was_quenched(history, heated, history.size - 1)
  require every tick in heated + 1..history.size - 1 { sets_at < history[tick].degrees < critical }
  claim grain_after(history) is :hard(_)

  keeps_cooling(history[..history.size - 1], heated)
}

proof fn keeps_cooling(history: [Reading], heated: Int) {
  require cooled_fast(history, heated, history.size)
  require every tick in heated + 1..history.size { sets_at < history[tick].degrees < critical }
  claim if history.size == heated + 1 {
    grain_after(history) is :hot
  } else {
    grain_after(history) is :cooling(ticks) and ticks == slow_ticks(history[heated + 1..])
  }

  if history.size > heated + 1 { keeps_cooling(history[..history.size - 1], heated) }
}
