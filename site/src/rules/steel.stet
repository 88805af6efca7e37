// The whole chisel, which moves on a tick at a time. No other module can change its cells.
import ./film { Film }
import ./grain { Grain, critical, sets_at }
import ./medium { Medium }
import ./shape { Cell, cell_count }
import ./stock { Stock, per_degree }

// A new bar is mild steel, with too little carbon to harden.
pub const mild_carbon = 1800

const conduction_rate = 1700

// Carbon is far slower than heat, so it moves only on some ticks, and only through red-hot steel.
const ticks_per_seep = 12
const seep_rate = 210

// The medium at each cell's place in the smithy.
pub type Surroundings = List<Medium> where it.size == cell_count

pub type Steel {
  pub readonly heat: Stock,
  pub readonly carbon: Stock,
  pub readonly grains: List<Grain>,
  pub readonly films: List<Film>,
  pub readonly ticks: Int = 0,
}
  claim @grains.size == cell_count and @films.size == cell_count
  claim every cell in 0..cell_count {
    agrees(@grains[cell], @heat.amounts[cell] / per_degree, @carbon.amounts[cell])
  }

// Whether a grain is true to its cell's present temperature and carbon.
spec fn agrees(state: Grain, degrees: Int, carbon: Int) -> Bool {
  match state {
    :hot => degrees >= critical
    :cooling(_) => sets_at < degrees < critical
    :soft(_) => degrees < critical
    :hard(hardened) => degrees <= hardened.temper < critical and hardened.carbon == carbon
  }
}

pub fn Steel.new() -> Steel {
  claim every grain in result.grains { grain == :soft(:never_hot) }

  Steel {
    heat: Stock(Medium.air.degrees * per_degree),
    carbon: Stock(mild_carbon),
    grains: List.filled(cell_count, Grain.soft(:never_hot)),
    films: List.filled(cell_count, 0),
  }
}

pub fn Steel.degrees(self, cell: Cell) -> Int { @heat.amounts[cell] / per_degree }

pub fn Steel.color(self, cell: Cell) -> film.Color { film.color(@films[cell]) }

pub fn Steel.tick(edit self, around: Surroundings) {
  // The books are never balanced by rewriting what was there at the start.
  claim @heat.opening == old @heat.opening and @carbon.opening == old @carbon.opening

  // Nothing is ever struck from the books, and a medium gets an entry only by touching the skin.
  claim every medium: Medium {
    only_grows(old @heat, @heat, medium) and only_grows(old @carbon, @carbon, medium)
  }

  claim every medium: Medium {
    touches_skin(medium, around)
      or (has_no_entry(old @heat, @heat, medium) and has_no_entry(old @carbon, @carbon, medium))
  }

  // Only charcoal ever adds carbon.
  claim every medium: Medium {
    medium == :charcoal or @carbon.gained[Int(medium)] == old @carbon.gained[Int(medium)]
  }

  // Carbon neither enters nor leaves a cell that isn't red hot.
  claim every cell in 0..cell_count {
    (old self).degrees(cell) >= critical or @carbon.amounts[cell] == old @carbon.amounts[cell]
  }

  // Each grain sees every temperature that its cell has, which is what history.stet assumes.
  claim every cell in 0..cell_count {
    @grains[cell] == (old @grains[cell]).after(@degrees(cell), @carbon.amounts[cell])
  }

  claim every cell in 0..cell_count { around[cell] == :wheel or @films[cell] >= old @films[cell] }

  conduct(edit @heat, around)
  if @ticks % ticks_per_seep == 0 { seep(edit @carbon, @grains, around) }
  @ticks += 1
  for cell in 0..cell_count {
    invariant every done in 0..cell {
      agrees(@grains[done], @heat.amounts[done] / per_degree, @carbon.amounts[done])
    }

    heat = @heat.amounts[cell]
    @grains[cell] = @grains[cell].after(heat / per_degree, @carbon.amounts[cell])
    @films[cell] = film.after(@films[cell], heat, around[cell])
  }
}

spec fn touches_skin(medium: Medium, around: [Medium]) -> Bool {
  require around.size == cell_count

  any cell in shape.skin { around[cell] == medium }
}

spec fn only_grows(before: Stock, after: Stock, medium: Medium) -> Bool {
  after.gained[Int(medium)] >= before.gained[Int(medium)]
    and after.lost[Int(medium)] >= before.lost[Int(medium)]
}

spec fn has_no_entry(before: Stock, after: Stock, medium: Medium) -> Bool {
  after.gained[Int(medium)] == before.gained[Int(medium)]
    and after.lost[Int(medium)] == before.lost[Int(medium)]
}

fn conduct(edit heat: Stock, around: Surroundings) {
  for cell in shape.skin {
    medium = around[cell]
    heat.exchange(cell, medium, medium.degrees * per_degree, medium.heat_rate)
  }

  for link in shape.links { heat.share(link, conduction_rate) }
}

fn seep(edit carbon: Stock, grains: [Grain], around: Surroundings) {
  proved require grains.size == cell_count
  claim every cell in 0..cell_count {
    grains[cell] is :hot or carbon.amounts[cell] == old carbon.amounts[cell]
  }

  for cell in shape.skin {
    medium = around[cell]
    if grains[cell] is :hot {
      carbon.exchange(cell, medium, medium.carbon, medium.carbon_rate)
    }
  }

  for link in shape.links {
    if grains[link.first] is :hot and grains[link.second] is :hot { carbon.share(link, seep_rate) }
  }
}
