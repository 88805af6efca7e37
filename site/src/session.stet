// All that the page remembers, and the things that a person can do to it.
import shading { Vec2, vec2 }
import ./rules/blow { Job }
import ./shop/smithy { Smithy, step_seconds }
import ./shop/station { Station }

// Shaders lose precision as their clock grows, so it starts again after half an hour.
const steps_per_lap = 30 * 60 * smithy.steps_per_second

pub var shop = Smithy()
pub var is_paused = false
var steps = 0

pub live time = F32(@steps % steps_per_lap) * step_seconds

pub fn step() {
  if @is_paused { return }
  @shop.step()
  @steps += 1
}

pub fn toggle_pause() { @is_paused = not @is_paused }

pub fn carry_to(stop: Station) {
  take_tongs()
  @shop.carry_to(stop)
}

pub fn lift() {
  take_tongs()
  @shop.lift()
}

// Brings the middle of the chisel to this place.
pub fn drag_to(at: Vec2) {
  take_tongs()
  @shop.tongs.reach_for(at - vec2(0, station.chisel_size.y / 2))
}

pub fn lower_by(distance: F32) {
  take_tongs()
  @shop.tongs.reach_for(@shop.tongs.goal + vec2(0, distance))
}

pub fn take_new_bar() {
  take_tongs()
  @shop.take_new_bar()
}

pub fn choose(job: Job) {
  take_tongs()
  @shop.choose(job)
}

fn take_tongs() { @is_paused = false }
