// What the steel in one cell has become, which depends on its carbon and on every temperature that
// it has had. Temperatures are in degrees Celsius, and carbon is in parts per million.

pub const ticks_per_second = 180

// To harden, a cell has to reach `critical`, spend no more than `most_slow_ticks` above
// `slow_above` on the way down, and have `least_carbon` when it gets to `sets_at`.
pub const critical = 780
pub const slow_above = 400
pub const sets_at = 150
pub const most_slow_ticks = 270
pub const least_carbon = 3500

pub type Softness = never_hot | too_slow | too_lean

// `temper` is the highest temperature that the cell has had since it hardened.
pub data Hardened { carbon: Int, slow_ticks: Int, temper: Int } where sets_at <= temper < critical

pub type Grain = soft(Softness) | hot | cooling(slow_ticks: Int) | hard(Hardened)

// The grain after one more tick at this temperature.
pub fn Grain.after(self, degrees: Int, carbon: Int) -> Grain {
  if degrees >= critical { return :hot }
  match self {
    :soft(_) => self
    :hot => cool(0, degrees, carbon)
    :cooling(slow_ticks) => cool(slow_ticks, degrees, carbon)
    :hard(steel) if degrees > steel.temper => :hard(Hardened { ..steel, temper: degrees })
    :hard(_) => self
  }
}

fn cool(slow_ticks: Int, degrees: Int, carbon: Int) -> Grain {
  if degrees > slow_above {
    if slow_ticks < most_slow_ticks { :cooling(slow_ticks + 1) } else { :soft(:too_slow) }
  } else if degrees > sets_at {
    :cooling(slow_ticks)
  } else if carbon < least_carbon {
    :soft(:too_lean)
  } else {
    :hard(Hardened { carbon, slow_ticks, temper: sets_at })
  }
}
