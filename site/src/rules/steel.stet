// The whole chisel, which moves on a tick at a time. No other module can change its cells.
import ./film { Film }
import ./grain { Grain, critical, sets_at }
import ./history { Reading, grain_after }
import ./medium { Medium }
import ./overheating
import ./shape { Cell, cell_count }
import ./stock { Amount, Stock, per_degree }

// A new bar is mild steel, with too little carbon to harden.
pub const mild_carbon = 1800

const conduction_rate = 1700
const red_heat = critical * per_degree

// Carbon is far slower than heat, so it moves only on some ticks, and only through red-hot steel.
const ticks_per_seep = 12
const seep_rate = 210

// With this much carbon, the core is no longer lean, and can't give as the skin sets around it.
const rich_core = 3500

// Why a cell first cracked. If both were so, it's put down to overheating.
pub type Crack = overheated | no_lean_core

// The medium at each cell's place in the smithy.
pub type Surroundings = List<Medium> where it.size == cell_count

// `histories` has what each cell was like at every tick so far. Only proofs see it, so it costs
// nothing.
pub type Steel {
  pub readonly heat: Stock,
  pub readonly carbon: Stock,
  pub readonly grains: List<Grain>,
  pub readonly films: List<Film>,
  pub readonly ticks_too_hot: List<Int>,
  pub readonly cracks: List<Crack?>,
  pub readonly ticks: Int = 0,
  pub readonly histories: ProofOnly<List<List<Reading>>>,
}
  claim @grains.size == cell_count and @films.size == cell_count and @histories.size == cell_count
  claim every cell in 0..cell_count {
    agrees(@grains[cell], @heat.amounts[cell] / per_degree, @carbon.amounts[cell])
  }
  // Each grain is what its cell's whole history has made it.
  claim every cell in 0..cell_count { @grains[cell] == grain_after(@histories[cell]) }
  // Each cell knows how long it has been too hot in its latest heat.
  claim @ticks_too_hot.size == cell_count and every cell in 0..cell_count {
    @ticks_too_hot[cell] == overheating.in_latest_heat(@histories[cell])
  }
  claim @cracks.size == cell_count
  // Nothing mends a crack, or changes its cause.
  claim every method { keeps_cracks(old self, self) }
  // Whatever changes the steel adds the truth to each history, and rewrites none of it.
  claim every method {
    every cell in 0..cell_count {
      @histories[cell] == old @histories[cell] + [reading(@heat, @carbon, cell)]
    }
  }

pub spec fn keeps_cracks(before: Steel, after: Steel) -> Bool {
  every cell in 0..cell_count {
    before.cracks[cell] is none or after.cracks[cell] == before.cracks[cell]
  }
}

// Whether the cell's film is as thick as it was, and its color as late.
pub spec fn keeps_color(before: Steel, after: Steel, cell: Cell) -> Bool {
  after.films[cell] >= before.films[cell] and Int(after.color(cell)) >= Int(before.color(cell))
}

spec fn reading(heat: Stock, carbon: Stock, cell: Cell) -> Reading {
  Reading { degrees: heat.amounts[cell] / per_degree, carbon: carbon.amounts[cell] }
}

// Whether a grain is true to its cell's present temperature and carbon.
spec fn agrees(state: Grain, degrees: Int, carbon: Int) -> Bool {
  match state {
    :hot => degrees >= critical
    :cooling(_) => sets_at < degrees < critical
    :soft(:too_slow) => degrees < critical
    :soft(:never_hot | :too_lean) => degrees < critical and carbon < grain.least_carbon
    :hard(hardened) => degrees <= hardened.temper < critical and hardened.carbon == carbon
  }
}

pub fn Steel.new() -> Steel {
  claim every grain in result.grains { grain == :soft(:never_hot) }
  claim every past in result.histories { past.size == 0 }
  claim every crack in result.cracks { crack is none }

  prove grain_after([]) == :soft(:never_hot)
  Steel {
    heat: Stock(Medium.air.degrees * per_degree),
    carbon: Stock(mild_carbon),
    grains: List.filled(cell_count, Grain.soft(:never_hot)),
    films: List.filled(cell_count, 0),
    ticks_too_hot: List.filled(cell_count, 0),
    cracks: List.filled(cell_count, none),
    histories: proof_only(range_list(0, cell_count).map(_ => [])),
  }
}

pub fn Steel.degrees(self, cell: Cell) -> Int { @heat.amounts[cell] / per_degree }

// The thin edge cools long before the core. Until every cell is this cool, heat can creep back down
// and temper it.
pub fn Steel.is_cool(self) -> Bool {
  claim result == every cell in 0..cell_count { @degrees(cell) <= 150 }

  @heat.amounts.all(heat => heat / per_degree <= sets_at)
}

pub fn Steel.color(self, cell: Cell) -> film.Color { film.color(@films[cell]) }

pub fn Steel.is_overheated(self, cell: Cell) -> Bool {
  claim result == (overheating.in_latest_heat(@histories[cell]) >= 5 * grain.ticks_per_second)

  @ticks_too_hot[cell] >= overheating.overheated_ticks
}

pub fn Steel.is_cracked(self, cell: Cell) -> Bool { @cracks[cell] is not none }

// Why the chisel is cracked, or none if it's whole. One overheated cell is enough for that cause.
pub fn Steel.crack(self) -> Crack? {
  claim (result is none) == @is_whole()
  claim (result == :overheated) == any cell in 0..cell_count { @cracks[cell] == :overheated }

  if @cracks.has(:overheated) { return :overheated }
  if @cracks.has(:no_lean_core) { :no_lean_core } else { none }
}

pub spec fn Steel.is_whole(self) -> Bool {
  every cell in 0..cell_count { not @is_cracked(cell) }
}

pub fn Steel.tick(edit self, around: Surroundings) {
  // The books are never balanced by rewriting what was there at the start.
  claim @heat.opening == old @heat.opening and @carbon.opening == old @carbon.opening

  claim @ticks == old @ticks + 1
  claim is_fairly_booked(old @heat, @heat, around)
  claim is_fairly_booked(old @carbon, @carbon, around)
  claim only_charcoal_adds(old @carbon, @carbon)

  // Carbon neither enters nor leaves a cell that isn't red hot.
  claim every cell in 0..cell_count {
    (old self).degrees(cell) >= critical or @carbon.amounts[cell] == old @carbon.amounts[cell]
  }

  // Each grain sees every temperature that its cell has, which is what history.stet assumes.
  claim every cell in 0..cell_count {
    @grains[cell] == (old @grains[cell]).after(@degrees(cell), @carbon.amounts[cell])
  }

  claim every cell in 0..cell_count { around[cell] == :wheel or @films[cell] >= old @films[cell] }

  // A whole cell cracks just when the rule says, and remembers whether it was overheated then.
  claim every cell in 0..cell_count {
    if not (old self).is_cracked(cell) {
      @is_cracked(cell) == must_crack(old self, self, cell, around[cell])
        and (@cracks[cell] == :overheated) == (@is_cracked(cell) and @is_overheated(cell))
    }
  }

  conduct(edit @heat, around)
  if @ticks % ticks_per_seep == 0 { seep(edit @carbon, @grains, around) }
  @ticks += 1
  grow_films(edit @films, @heat.amounts, around)

  // Overheating and cracking both go by the grains as the tick found them, so those change last.
  count_overheating(edit @ticks_too_hot, @grains, @heat.amounts)
  crack_skin(edit @cracks, @grains, @heat, @carbon, @ticks_too_hot, around)
  change_grains(edit @grains, @heat.amounts, @carbon.amounts)
  @histories = proof_only(
    range_list(0, cell_count).map(cell => @histories[cell] + [reading(@heat, @carbon, cell)])
  )
}

// The rule of cracking, for the tick that made `after` of `before`.
spec fn must_crack(before: Steel, after: Steel, cell: Cell, touching: Medium) -> Bool {
  shape.skin.has(cell)
    and touching == :water
    and before.grains[cell] is not :hard(_)
    and after.grains[cell] is :hard(_)
    and (after.is_overheated(cell) or after.carbon.amounts[shape.core] >= 3500)
}

// The rule of hardening holds of each cell of any chisel that the page could have.
pub proof fn hard_cells_earned_it(chisel: Steel, cell: Cell) {
  spec past = chisel.histories[cell]
  claim if chisel.grains[cell] is :hard(hardened) {
    any cooled in 0..past.size {
      any heated in 0..cooled { history.remembers(hardened, past, heated, cooled) }
    }
  }

  history.remembers_its_quench(past)
}

// Nothing is ever struck from the books, and a medium gets an entry only by touching the skin.
spec fn is_fairly_booked(before: Stock, after: Stock, around: Surroundings) -> Bool {
  every k, medium in Medium.all {
    (gain, loss) = (after.gained[k] - before.gained[k], after.lost[k] - before.lost[k])
    gain >= 0
      and loss >= 0
      and (gain + loss == 0 or any cell in shape.skin { around[cell] == medium })
  }
}

spec fn only_charcoal_adds(before: Stock, after: Stock) -> Bool {
  every k, medium in Medium.all { medium == :charcoal or after.gained[k] == before.gained[k] }
}

fn conduct(edit heat: Stock, around: Surroundings) {
  claim is_fairly_booked(old heat, heat, around)

  for cell in shape.skin {
    medium = around[cell]
    heat.exchange(cell, medium, medium.degrees * per_degree, medium.heat_rate)
  }

  for link in shape.links { heat.share(link, conduction_rate) }
}

fn seep(edit carbon: Stock, grains: [Grain], around: Surroundings) {
  proved require grains.size == cell_count
  claim is_fairly_booked(old carbon, carbon, around) and only_charcoal_adds(old carbon, carbon)
  claim every cell in 0..cell_count {
    grains[cell] is :hot or carbon.amounts[cell] == old carbon.amounts[cell]
  }

  for cell in shape.skin {
    medium = around[cell]
    if grains[cell] is :hot {
      carbon.exchange(cell, medium, medium.carbon, medium.carbon_rate)
    }
  }

  for link in shape.links {
    if grains[link.first] is :hot and grains[link.second] is :hot { carbon.share(link, seep_rate) }
  }
}

fn grow_films(edit films: [Film], heats: [Amount], around: Surroundings) {
  for cell, heat in heats { films[cell] = film.after(films[cell], heat, around[cell]) }
}

fn count_overheating(edit ticks_too_hot: [Int], grains: [Grain], heats: [Amount]) {
  for cell, heat in heats {
    if heat >= red_heat {
      ticks_too_hot[cell] = overheating.after(ticks_too_hot[cell], grains[cell], heat / per_degree)
    }
  }
}

fn crack_skin(
  edit cracks: [Crack?],
  grains: [Grain],
  heat: Stock,
  carbon: Stock,
  ticks_too_hot: [Int],
  around: Surroundings,
) {
  proved require cracks.size == cell_count
    and grains.size == cell_count
    and ticks_too_hot.size == cell_count

  for at, cell in shape.skin {
    invariant every other in 0..cell_count {
      if old cracks[other] is none and around[other] == :water and shape.skin[..at].has(other) {
        cracks[other] == crack_in_water(other, grains[other], heat, carbon, ticks_too_hot[other])
      } else {
        cracks[other] == old cracks[other]
      }
    }

    if around[cell] == :water and cracks[cell] is none {
      cracks[cell] = crack_in_water(cell, grains[cell], heat, carbon, ticks_too_hot[cell])
    }
  }
}

// What water does to a cell of the skin in one tick. It can crack only as it sets hard.
fn crack_in_water(
  cell: Cell,
  before: Grain,
  heat: Stock,
  carbon: Stock,
  ticks_too_hot: Int,
) -> Crack? {
  if before is :hard(_) { return none }
  if before.after(heat.amounts[cell] / per_degree, carbon.amounts[cell]) is not :hard(_) {
    return none
  }

  if ticks_too_hot >= overheating.overheated_ticks { return :overheated }
  if carbon.amounts[shape.core] >= rich_core { :no_lean_core } else { none }
}

fn change_grains(edit grains: [Grain], heats: [Amount], carbons: [Amount]) {
  for cell, heat in heats {
    // Only red heat changes a soft grain, and most of a long wait in the air is spent like this.
    if heat < red_heat and grains[cell] is :soft(_) { continue }
    grains[cell] = grains[cell].after(heat / per_degree, carbons[cell])
  }
}

// This shows the prover that a Steel can exist, which a claim about the page's vars needs.
pub spec fn some_steel() -> Steel {
  Steel {
    heat: stock.some_stock(),
    carbon: stock.some_stock(),
    grains: range_list(0, cell_count).map(_ => Grain.soft(:never_hot)),
    films: range_list(0, cell_count).map(_ => 0),
    ticks_too_hot: range_list(0, cell_count).map(_ => 0),
    cracks: range_list(0, cell_count).map(_ => none),
    histories: range_list(0, cell_count).map(_ => []),
  }
}
