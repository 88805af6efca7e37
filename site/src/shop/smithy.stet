// One chisel in the smithy. Wherever the tongs hold it decides what each of its cells touches.
import shading { Vec2, saturate, vec2 }
import ../rules/blow { Job, Mark }
import ../rules/grain { ticks_per_second }
import ../rules/medium { Medium }
import ../rules/shape { Cell }
import ../rules/steel { Steel, Surroundings }
import ./station { Station }
import ./tongs { Tongs }

pub const steps_per_second = 60
pub const step_seconds: F32 = 1.0 / F32(steps_per_second)

// The hammer lands this long after the chisel is stood on the anvil.
pub const steps_to_strike = 66

// With the flame on any of this many rows, the edge heats too fast for its color to keep up.
const tip_rows = 16

// `marks` are those of the test blow, and last until the chisel leaves the anvil. `struck` is the
// chisel as the hammer found it, which only proofs see. `last_at_wheel` is the chisel's tick when
// it was last down at the wheel.
pub type Smithy {
  pub readonly chisel: Steel,
  pub tongs: Tongs,
  pub readonly job: Job = :granite,
  pub readonly marks: List<Mark>? = none,
  pub readonly steps_on_anvil: Int = 0,
  pub readonly struck: ProofOnly<Steel?> = proof_only(none),
  pub readonly last_at_wheel: Int? = none,
}
  // The marks are those of a blow on this same bar, for the job that's chosen now.
  claim if @marks is some(marks) {
    @struck is some(then) and is_same_bar(then, @chisel) and marks == blow.strike(then, @job)
  }
  // Each crack that they show is still there.
  claim if @marks is some(marks) {
    every cell in 0..shape.cell_count { marks[cell] != :crack or @chisel.is_cracked(cell) }
  }
  // Only time changes the steel, short of taking a new bar.
  claim every method except [step, take_new_bar] { identical(@chisel, old @chisel) }
  claim every method except [step, take_new_bar] { @last_at_wheel == old @last_at_wheel }

// Whether the later chisel is the earlier one, with only time gone by.
pub spec fn is_same_bar(earlier: Steel, later: Steel) -> Bool {
  every cell in 0..shape.cell_count {
    (start, whole) = (earlier.histories[cell], later.histories[cell])
    start.size <= whole.size and whole[..start.size] == start
  }
}

// Whether a step has left the bar its cracks, and its colors wherever it isn't now on the wheel.
pub spec fn keeps_cracks_and_colors(before: Steel, after: Smithy) -> Bool {
  steel.keeps_cracks(before, after.chisel) and every cell in 0..shape.cell_count {
    after.polishes(cell) or steel.keeps_color(before, after.chisel, cell)
  }
}

// Whether the bar has its job and its cracks, however many steps later. It has its colors too,
// unless it has been down at the wheel since.
pub spec fn is_same_work(before: Smithy, after: Smithy) -> Bool {
  (then, now) = (before.chisel, after.chisel)
  was_at_wheel = after.last_at_wheel is some(tick) and tick > then.ticks
  has_its_colors = every cell in 0..shape.cell_count { steel.keeps_color(then, now, cell) }

  after.job == before.job
    and now.ticks >= then.ticks
    and steel.keeps_cracks(then, now)
    and (was_at_wheel or (after.last_at_wheel == before.last_at_wheel and has_its_colors))
}

// Whether the chisel has only been left alone, with the tongs keeping their goal.
pub spec fn has_only_waited(before: Smithy, after: Smithy) -> Bool {
  after.tongs.hand is none
    and identical(after.tongs.goal, before.tongs.goal)
    and is_same_work(before, after)
}

// Whether no cell is in a fire, even one that's burning low, and the tongs aren't heading into one.
pub spec fn Smithy.is_out_of_the_fires(self) -> Bool {
  not @tongs.is_heading_into_fire() and every cell in 0..shape.cell_count {
    not @tongs.station().medium_at(@place_of(cell)).is_fire()
  }
}

spec fn Smithy.polishes(self, cell: Cell) -> Bool {
  @tongs.station() == :wheel and station.is_on_wheel(@place_of(cell))
}

spec fn Smithy.is_under_water(self, cell: Cell) -> Bool {
  @tongs.station() == :water and @place_of(cell).y > station.fill_y
}

pub fn Smithy.new() -> Smithy { Smithy { chisel: Steel(), tongs: Tongs() } }

// Starts again with a new bar, which waits above the charcoal.
pub fn Smithy.take_new_bar(edit self) { self = Smithy { ..Smithy(), job: @job } }

pub fn Smithy.carry_to(edit self, stop: Station) { @tongs.reach_for(vec2(stop.x, stop.lowest)) }

pub fn Smithy.lift(edit self) { @tongs.reach_for(vec2(@tongs.goal.x, tongs.carry_y)) }

// Ends any drag, and sends the tongs to the air above any fire that they're in or heading for.
pub fn Smithy.leave_to_cool(edit self) {
  claim @tongs.hand is none and not @tongs.is_heading_into_fire()
  claim @job == old @job
  claim if (old self).tongs.is_heading_into_fire() {
    @tongs.goal.y == tongs.carry_y
  } else {
    identical(@tongs.goal, old @tongs.goal)
  }

  if @tongs.destination() is :charcoal | :forge | :flame { @lift() } else { @tongs.cancel_drag() }
}

// A chisel that's cool may still be in a fire, or short of where it was sent, until the tongs stop.
pub fn Smithy.has_cooled(self) -> Bool { @tongs.has_stopped() and @chisel.is_cool() }

pub proof fn stops_out_of_the_fires(shop: Smithy) {
  require shop.tongs.has_stopped() and not shop.tongs.is_heading_into_fire()
  claim shop.is_out_of_the_fires()

  // Tongs stop within 0.3 of their place, so those that head no lower than `clear_y` are raised.
  prove shop.tongs.at.y <= station.raised_y or shop.tongs.destination() == shop.tongs.station()
  prove every cell in 0..shape.cell_count {
    shop.tongs.at.y > station.raised_y or not (shop.place_of(cell).y > station.open_air_y)
  } by {
    station.hangs_above_everything(cell, shop.tongs.at)
  }
}

// If the chisel is on the anvil, it's struck again.
pub fn Smithy.choose(edit self, job: Job) {
  @forget_the_blow()
  @job = job
}

pub fn Smithy.place_of(self, cell: Cell) -> Vec2 { station.place_of(shape.sites[cell], @tongs.at) }

pub fn Smithy.cell_at(self, place: Vec2) -> Cell? {
  at = ((place - @tongs.at) / station.cell_size).map(shading.floor)
  site = shape.Site {
    column: at.x.to_int_clamped(-99, 99) + shape.columns / 2,
    row: at.y.to_int_clamped(-99, 99),
  }

  if shape.contains(site) { shape.nearest_cell(site) } else { none }
}

pub fn Smithy.was_just_struck(self) -> Bool { @steps_on_anvil == steps_to_strike }

// The flame is turned down while the chisel is swung, and while it would scorch the thin tip.
pub fn Smithy.is_flame_low(self) -> Bool {
  @tongs.station() == :flame and ((@tongs.goal - @tongs.at).length() > 6 or @is_tip_in_flame())
}

fn Smithy.is_tip_in_flame(self) -> Bool {
  for cell in 0..shape.cell_count {
    is_tip = shape.sites[cell].row >= shape.rows - tip_rows
    if is_tip and Station.flame.medium_at(@place_of(cell)) == :flame { return true }
  }

  false
}

pub fn Smithy.surroundings(self) -> Surroundings {
  claim every cell in 0..shape.cell_count {
    if result[cell] == :wheel { @polishes(cell) and @tongs.is_down_at_wheel() }
  }

  claim every cell in 0..shape.cell_count { (result[cell] == :water) == @is_under_water(cell) }

  // However the chisel is held or moved, its last 16 rows get the flame's heat only from the shank.
  claim every cell in 0..shape.cell_count {
    if result[cell] == :flame { shape.sites[cell].row < shape.rows - 16 }
  }

  prove every cell in 0..shape.cell_count {
    @tongs.at.y > tongs.clear_y or not @is_under_water(cell)
  } by {
    station.hangs_above_everything(cell, @tongs.at)
  }

  // Placing every cell takes time, and a chisel that's clear of the bench touches only air.
  is_down = @tongs.at.y > tongs.clear_y
  if not is_down or @is_flame_low() { return List.filled(shape.cell_count, Medium.air) }
  here = @tongs.station()
  List.filled_by(shape.cell_count, cell => here.medium_at(@place_of(cell)))
}

// How hard the oil or water is boiling around the chisel, from 0 to 1.
pub fn Smithy.boil(self) -> F32 {
  around = @surroundings()
  wet = shape.skin.filter(cell => around[cell] is :oil | :water)
  saturate(F32(wet.sum(cell => max(@chisel.degrees(cell) - 60, 0))) / 12_000)
}

pub fn Smithy.step(edit self) {
  claim keeps_cracks_and_colors(old @chisel, self)
  claim if old @tongs.hand is none { has_only_waited(old self, self) }

  // No step cracks a cell that isn't under the water.
  claim every cell in 0..shape.cell_count {
    if @chisel.is_cracked(cell) and not (old @chisel).is_cracked(cell) { @is_under_water(cell) }
  }

  // Marks come only as the hammer lands, from the steel as it is then, and only last on the anvil.
  claim if not @tongs.is_on_anvil() { @marks is none }
  claim if @was_just_struck() {
    @marks == blow.strike(@chisel, @job)
  } else {
    @marks is none or @marks == old @marks
  }

  claim @job == old @job

  // A second of steps is a second of ticks, which is what "cooled fast enough" is measured in.
  claim (@chisel.ticks - old @chisel.ticks) * steps_per_second == ticks_per_second

  // Only being down at the wheel counts as being there, and not passing above it.
  claim if @tongs.station() == :wheel and @tongs.at.y > tongs.clear_y {
    @last_at_wheel == @chisel.ticks
  } else {
    @last_at_wheel == old @last_at_wheel
  }

  @tongs.step(step_seconds)
  around = @surroundings()
  for done in 0..ticks_per_second / steps_per_second {
    invariant @chisel.ticks == old @chisel.ticks + done

    @chisel.tick(around)
  }

  if @tongs.is_down_at_wheel() { @last_at_wheel = @chisel.ticks }
  if @tongs.is_on_anvil() { @swing_hammer() } else { @forget_the_blow() }
}

fn Smithy.swing_hammer(edit self) {
  proved require @tongs.is_on_anvil()

  @steps_on_anvil += 1
  if @steps_on_anvil == steps_to_strike { @land_blow() }
}

// The hammer lands at once, wherever it is in its swing, and even if it has landed before.
pub fn Smithy.land_blow(edit self) {
  proved require @tongs.is_on_anvil()

  @marks = blow.strike(@chisel, @job)
  @struck = proof_only(@chisel)
  @steps_on_anvil = steps_to_strike
}

fn Smithy.forget_the_blow(edit self) { (@marks, @steps_on_anvil) = (none, 0) }
