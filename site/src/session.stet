// All that the page remembers, and the things that a person can do to it. Each function that a
// handler calls claims what it does to the steel, apart from the two that take a new bar.
import shading { Vec2, vec2 }
import ./draw/lenses { Lens }
import ./records { Diary }
import ./rules/blow { Job }
import ./rules/grain
import ./rules/shape { Cell }
import ./rules/steel { Steel }
import ./shop/motes { Motes }
import ./shop/smithy { Smithy, step_seconds }
import ./shop/station { Station }
import ./shop/tongs
import ./teaching/lessons { Lesson }
import ./teaching/smith { Smith }

// Shaders lose precision as their clock grows, so it starts again after half an hour.
const steps_per_lap = 30 * 60 * smithy.steps_per_second

pub var shop = Smithy()
pub var air = Motes()
pub var is_paused = false
var steps = 0

// This is none while the apprentice has the tongs.
pub var teacher: Smith? = none

// The close-up shows `opened` of the chisel through the lens, and gives the figures for `probe`.
pub var lens = Lens.surface
pub var opened: F32 = 1
pub var probe: Cell = shape.edge

// The notebook is written up a few times a second. `noted` is the chisel as it was then, or at the
// latest pause.
pub var diary = Diary()
pub var noted = Steel()

// The ledger is of this bar, and at most a fifth of a second old. In a pause, it's up to date.
tested claim 0 <= (@shop.chisel.ticks - @noted.ticks) * 5 <= grain.ticks_per_second

tested claim if @is_paused {
  @noted.heat == @shop.chisel.heat and @noted.carbon == @shop.chisel.carbon
}

pub live time = F32(@steps % steps_per_lap) * step_seconds

task begin_first_lesson { watch(:straw) }

// One step of all that's on the screen.
pub fn animate() {
  // Colors never run backward and cracks never go, unless the smith has gone on to another lesson
  // with another bar.
  claim smithy.keeps_cracks_and_colors(old @shop.chisel, @shop)
    or @teacher?.lesson != old @teacher?.lesson
  claim if old @is_paused { identical(@shop, old @shop) }

  // No chisel leaves the anvil cut open.
  claim if (old @shop).tongs.is_on_anvil() and not @shop.tongs.is_on_anvil() { @lens != :cut }

  @opened = min(@opened + step_seconds * 1.2, 1)
  if @is_paused { return }
  pass_time()
  @air.step(@shop)
}

// The part of a step that counts even if nobody sees it, as when a wait is skipped.
fn pass_time() {
  was_on_anvil = @shop.tongs.is_on_anvil()
  go_on_with_lesson()
  step_shop()
  look_on()

  // The chisel is shown cut open for as long as it stands on the anvil.
  if @shop.was_just_struck() { look_through(:cut) }
  if @lens == :cut and was_on_anvil and not @shop.tongs.is_on_anvil() { look_through(:surface) }
}

// app.stet claims that nothing else steps the steel.
fn step_shop() { @shop.step() }

// The smith changes the lens only between stages, so a watcher can choose another meanwhile.
fn go_on_with_lesson() {
  claim identical(@shop.chisel, old @shop.chisel) or @teacher?.lesson != old @teacher?.lesson
  claim if old @teacher is none { @teacher is none and identical(@shop, old @shop) }

  (lesson, before) = (@teacher?.lesson, @teacher?.stage().lens)
  if edit @teacher is some(working) { working.step(edit @shop) }
  if @teacher?.lesson != lesson { turn_page() }
  if @teacher?.stage().lens is some(after) and before != after { look_through(after) }
}

// The notebook follows the work, and has no effect on it.
fn look_on() {
  claim identical(@shop, old @shop) and identical(@teacher, old @teacher)

  @steps += 1
  if @steps % (smithy.steps_per_second / records.entries_per_second) == 0 { write_up() }
}

fn write_up() {
  @diary.note(@shop.chisel)
  @noted = @shop.chisel
}

// Each new bar gets a fresh page of the notebook.
fn turn_page() { (@diary, @noted) = (Diary(), @shop.chisel) }

pub fn look_through(chosen: Lens) {
  claim @lens == chosen
  claim identical(@shop, old @shop) and identical(@teacher, old @teacher)

  if chosen != @lens { (@lens, @opened) = (chosen, 0) }
}

pub fn point_at(place: Vec2) {
  claim identical(@shop, old @shop)

  @probe = @shop.cell_at(place) else @probe
}

// Rings a neighbor of the ringed cell, or the closest cell to it where the steel ends.
pub fn move_ring(across: Int, down: Int) {
  claim identical(@shop, old @shop)

  @probe = shape.nearest_cell(shape.sites[@probe].shifted(across, down))
}

pub fn toggle_pause() {
  claim identical(@shop, old @shop)

  @is_paused = not @is_paused
  @noted = @shop.chisel
}

pub fn carry_to(stop: Station) {
  claim identical(@shop.chisel, old @shop.chisel)
  claim @shop.tongs.hand is none

  take_tongs()
  @shop.carry_to(stop)
}

pub fn lift() {
  claim identical(@shop.chisel, old @shop.chisel)
  claim @shop.tongs.hand is none

  take_tongs()
  @shop.lift()
}

// Takes at once all the steps that waiting would, but leaves out the motes, which nobody would see.
pub fn let_it_cool() {
  claim every cell in 0..shape.cell_count { @shop.chisel.degrees(cell) <= 150 }

  // It does nothing to a chisel that's cool already, and leaves no other in a fire.
  spec was_cool = (old @shop).chisel.is_cool()
  claim if was_cool {
    identical((@shop, @teacher, @is_paused), old (@shop, @teacher, @is_paused))
  }

  claim was_cool or (@teacher is none and @shop.is_out_of_the_fires() and @shop.tongs.has_stopped())
  claim was_cool or @shop.tongs.hand is none

  // The tongs keep their goal, unless that's in a fire, and then they go up.
  claim if was_cool or not (old @shop).tongs.is_heading_into_fire() {
    identical(@shop.tongs.goal, old @shop.tongs.goal)
  } else {
    @shop.tongs.goal.y == tongs.carry_y
  }

  // It's still the same work: the job and the cracks stay, and only the wheel takes colors off.
  claim smithy.is_same_work(old @shop, @shop)

  // On the anvil it has the marks of a blow on the cooled chisel, and anywhere else it has none.
  claim was_cool
    or if @shop.tongs.is_on_anvil() {
      @shop.marks == blow.strike(@shop.chisel, @shop.job)
    } else {
      @shop.marks is none
    }

  if @shop.chisel.is_cool() { return }
  take_tongs()
  @shop.leave_to_cool()
  skip_the_wait()

  // Any blow that landed during the wait, or before it, was on a chisel that was still hot.
  if @shop.tongs.is_on_anvil() {
    @shop.land_blow()
    look_through(:cut)
  }

  proof smithy.stops_out_of_the_fires(@shop)
}

// The chisel is hot, so there's at least one step to take.
fn skip_the_wait() {
  proved require @teacher is none and @shop.tongs.hand is none
  claim @teacher is none and smithy.has_only_waited(old @shop, @shop) and @shop.has_cooled()
  claim @shop.tongs.is_on_anvil() or @shop.marks is none

  loop {
    invariant @teacher is none and smithy.has_only_waited(old @shop, @shop)

    pass_time()
    if @shop.has_cooled() { return }
  }
}

// Begins a drag, which brings the middle of the chisel to this place.
pub fn grab(pointer: Int, at: Vec2) {
  claim identical(@shop.chisel, old @shop.chisel)

  // A press during another pointer's drag does nothing. Any other press has the tongs.
  claim if old @shop.tongs.hand is some(hand) and hand.pointer != pointer {
    identical((@shop, @teacher, @is_paused), old (@shop, @teacher, @is_paused))
  } else {
    @shop.tongs.hand?.pointer == pointer and @teacher is none
  }

  if not @shop.tongs.is_free_for(pointer) { return }
  take_tongs()
  @shop.tongs.grab(pointer, head_for(at))
}

pub fn drag_to(pointer: Int, at: Vec2) {
  claim identical(@shop.chisel, old @shop.chisel)

  // A pointer that has no drag, or whose drag has ended, moves nothing, and ends neither a lesson
  // nor a pause.
  claim if old @shop.tongs.hand?.pointer != pointer {
    identical((@shop, @teacher, @is_paused), old (@shop, @teacher, @is_paused))
  } else {
    @shop.tongs.hand?.pointer == pointer
  }

  if not @shop.tongs.is_held_by(pointer) { return }
  take_tongs()
  @shop.tongs.drag_to(head_for(at))
}

fn head_for(middle: Vec2) -> Vec2 { middle - vec2(0, station.chisel_size.y / 2) }

pub fn let_go(pointer: Int) {
  claim identical(@shop.chisel, old @shop.chisel)
  claim if old @shop.tongs.hand?.pointer != pointer {
    identical(@shop, old @shop)
  } else {
    @shop.tongs.hand is none
  }

  if @shop.tongs.is_held_by(pointer) { @shop.tongs.let_go() }
}

pub fn cancel_drag(pointer: Int) {
  claim identical(@shop.chisel, old @shop.chisel)
  claim if old @shop.tongs.hand?.pointer != pointer {
    identical(@shop, old @shop)
  } else {
    @shop.tongs.hand is none
  }

  if @shop.tongs.is_held_by(pointer) { @shop.tongs.cancel_drag() }
}

pub fn lower_by(distance: F32) {
  claim identical(@shop.chisel, old @shop.chisel)
  claim @shop.tongs.hand is none

  take_tongs()
  @shop.tongs.reach_for(@shop.tongs.goal + vec2(0, distance))
}

pub fn take_new_bar() {
  claim @shop.tongs.hand is none

  take_tongs()
  @shop.take_new_bar()
  turn_page()
  look_through(:surface)
}

pub fn choose(job: Job) {
  claim identical(@shop.chisel, old @shop.chisel)

  take_tongs()
  @shop.choose(job)
}

pub fn watch(lesson: Lesson) {
  claim @shop.tongs.hand is none

  take_new_bar()
  @teacher = Smith.begin(lesson, edit @shop)
}

fn take_tongs() { (@teacher, @is_paused) = (none, false) }
