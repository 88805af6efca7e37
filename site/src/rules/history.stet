// The rule of hardening, stated over a cell's whole life. A grain remembers very little, and these
// proofs show that it remembers enough.
import ./grain { Grain, Hardened, critical, least_carbon, most_slow_ticks, sets_at, slow_above }

// The proofs below share these limits with the code, so here are the figures that the README gives.
claim critical == 780 and slow_above == 400 and sets_at == 150 and least_carbon == 3500
claim 2 * most_slow_ticks == 3 * grain.ticks_per_second

// What one cell was like during one tick.
pub data Reading { degrees: Int, carbon: Int }

pub spec fn grain_after(history: [Reading]) -> Grain {
  last = history.last() else return :soft(:never_hot)
  grain_after(history[..history.size - 1]).after(last.degrees, last.carbon)
}

spec fn slow_ticks(history: [Reading]) -> Int {
  history.count(reading => reading.degrees > slow_above)
}

// Whether the cell was hot enough at the tick `heated`, and cooled quickly from then to `until`.
spec fn cooled_fast(history: [Reading], heated: Int, until: Int) -> Bool {
  0 <= heated < until <= history.size
    and history[heated].degrees >= critical
    and slow_ticks(history[heated + 1..until]) <= most_slow_ticks
}

spec fn was_quenched(history: [Reading], heated: Int, cooled: Int) -> Bool {
  cooled_fast(history, heated, cooled)
    and cooled < history.size
    and history[cooled].degrees <= sets_at
    and history[cooled].carbon >= least_carbon
}

// This is the brief's rule: a cell is hard only if it got hot enough, cooled fast enough and had
// enough carbon. `hard_if_quenched`, below, is its converse.
pub proof fn hard_only_if_quenched(history: [Reading]) {
  claim if grain_after(history) is :hard(_) {
    any cooled in 0..history.size {
      any heated in 0..cooled { was_quenched(history, heated, cooled) }
    }
  }

  remembers_its_quench(history)
}

// Whether a hard cell's memories are those of a quench that began at `heated` and set it at
// `cooled`.
pub spec fn remembers(steel: Hardened, history: [Reading], heated: Int, cooled: Int) -> Bool {
  was_quenched(history, heated, cooled)
    and is_between(history, heated + 1, cooled)
    and steel.carbon == history[cooled].carbon
    and steel.slow_ticks == slow_ticks(history[heated + 1..cooled])
    and is_peak_since(steel.temper, history, cooled)
}

// Whether the cell was neither red hot nor cool enough to set, at each of these ticks.
spec fn is_between(history: [Reading], from: Int, until: Int) -> Bool {
  require 0 <= from and until <= history.size

  every tick in from..until { sets_at < history[tick].degrees < critical }
}

// Whether this is the highest temperature from the tick `cooled` on, counting `sets_at` as one.
spec fn is_peak_since(temper: Int, history: [Reading], cooled: Int) -> Bool {
  require 0 <= cooled

  sets_at <= temper < critical
    and (every tick in cooled..history.size { history[tick].degrees <= temper })
    and (temper == sets_at or any tick in cooled..history.size { history[tick].degrees == temper })
}

// A hard cell's hardness and toughness come from its latest quench, and the most heat it has had
// since.
pub proof fn remembers_its_quench(history: [Reading]) {
  claim if grain_after(history) is :hard(steel) {
    any cooled in 0..history.size {
      any heated in 0..cooled { remembers(steel, history, heated, cooled) }
    }
  }

  if history.size > 0 {
    remembers_its_quench(history[..history.size - 1])
    counts_slow_ticks(history[..history.size - 1])
  }
}

// A grain that's cooling knows how many slow ticks it has had since it was last hot.
proof fn counts_slow_ticks(history: [Reading]) {
  claim if grain_after(history) is :hot {
    history.size > 0 and history[history.size - 1].degrees >= critical
  }

  claim if grain_after(history) is :cooling(ticks) {
    ticks <= most_slow_ticks and any heated in 0..history.size {
      history[heated].degrees >= critical
        and slow_ticks(history[heated + 1..]) == ticks
        and is_between(history, heated + 1, history.size)
    }
  }

  if history.size > 0 { counts_slow_ticks(history[..history.size - 1]) }
}

// A cell that's quenched does harden, at the first tick when it's cool enough.
pub proof fn hard_if_quenched(history: [Reading], heated: Int) {
  require was_quenched(history, heated, history.size - 1)
  require every tick in heated + 1..history.size - 1 { sets_at < history[tick].degrees < critical }
  claim grain_after(history) is :hard(_)

  keeps_cooling(history[..history.size - 1], heated)
}

proof fn keeps_cooling(history: [Reading], heated: Int) {
  require cooled_fast(history, heated, history.size)
  require every tick in heated + 1..history.size { sets_at < history[tick].degrees < critical }
  claim if history.size == heated + 1 {
    grain_after(history) is :hot
  } else {
    grain_after(history) is :cooling(ticks) and ticks == slow_ticks(history[heated + 1..])
  }

  if history.size > heated + 1 { keeps_cooling(history[..history.size - 1], heated) }
}
