// How hard and how tough a grain is. Hardness resists dents and is on the Vickers scale. Toughness
// resists chips, and runs from 0 to 100.
import ./grain { Grain, Hardened, least_carbon, sets_at }

// Steel that hasn't hardened is never harder than this.
pub const unhardened_limit = 260
claim unhardened_limit == 260  // This is the figure that the README gives.

// Tempering at this temperature undoes all of the hardening.
const fully_tempered = 700

pub fn hardness(grain: Grain, carbon: Int) -> Int {
  claim if result > unhardened_limit { grain is :hard(_) }

  // Hardening does show, in steel that hasn't been tempered far past its last color.
  claim if grain is :hard(steel) and steel.carbon >= least_carbon and steel.temper <= 600 {
    result > unhardened_limit
  }

  match grain {
    :hot => 30
    :soft(_) | :cooling(_) => min(120 + carbon / 80, unhardened_limit)
    :hard(steel) => tempered_hardness(steel)
  }
}

fn tempered_hardness(steel: Hardened) -> Int {
  gain = (70 + steel.carbon / 15).clamp(0, 590)
  unhardened_limit + gain * max(fully_tempered - steel.temper, 0) / (fully_tempered - sets_at)
}

// Hard steel is tougher for being tempered, for having less carbon, and for a gentler quench.
pub fn toughness(grain: Grain) -> Int {
  :hard(steel) = grain else return 100
  min(37 + (steel.temper - sets_at) / 3 - steel.carbon / 400 + steel.slow_ticks / 12, 100)
}

// Rewarming trades hardness for toughness, and cooling again never trades it back.
pub proof fn tempering_goes_one_way(steel: Hardened, degrees: Int, carbon: Int) {
  require degrees < grain.critical

  spec before = Grain.hard(steel)
  claim hardness(before.after(degrees, carbon), carbon) <= hardness(before, carbon)
  claim toughness(before.after(degrees, carbon)) >= toughness(before)
}
