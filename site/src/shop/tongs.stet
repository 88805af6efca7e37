// The tongs hang from a trolley on a beam, and carry the chisel edge down.
import shading { Vec2, clamp, mix, saturate, vec2 }
import ./station { Station }

// With its head above this height, the chisel passes over everything on the bench.
pub const clear_y: F32 = 28
pub const carry_y: F32 = 24
const highest_y: F32 = 22

// The chisel can be moved this far to either side of a station's middle.
const play: F32 = 3
const top_speed: F32 = 170

// `at` is the middle of the chisel's head. `retreat` goes from 0 to 1 as the tongs leave the chisel
// standing on the anvil.
pub type Tongs {
  pub readonly at: Vec2,
  pub readonly goal: Vec2,
  pub readonly trolley_x: F32,
  pub readonly retreat: F32 = 0,
}

pub fn Tongs.new() -> Tongs {
  at = vec2(Station.charcoal.x, carry_y)
  Tongs { at, goal: at, trolley_x: at.x }
}

pub fn Tongs.station(self) -> Station { station.nearest(@at.x) }

// The station that the chisel is being lowered into, if any.
pub fn Tongs.destination(self) -> Station? {
  if @goal.y > clear_y { station.nearest(@goal.x) } else { none }
}

pub fn Tongs.has_arrived(self) -> Bool { (@goal - @at).length() < 0.3 }

pub fn Tongs.is_on_anvil(self) -> Bool {
  @station() == :anvil and @at.y > Station.anvil.lowest - 0.3
}

// Heads for the closest place that the chisel fits.
pub fn Tongs.reach_for(edit self, wanted: Vec2) {
  near = station.nearest(wanted.x)
  x = if wanted.y > clear_y {
    clamp(wanted.x, near.x - play, near.x + play)
  } else {
    clamp(wanted.x, Station.charcoal.x - play, Station.anvil.x + play)
  }

  @goal = vec2(x, clamp(wanted.y, highest_y, near.lowest))
}

// The chisel goes up, across and then down, so that it never passes through a wall.
pub fn Tongs.step(edit self, seconds: F32) {
  here = @station()
  is_lined_up = here == station.nearest(@goal.x) and (@at.x - here.x).abs() <= play + 1
  x = if @at.y <= clear_y { @goal.x } else { clamp(@goal.x, here.x - play, here.x + play) }
  y = if is_lined_up { @goal.y } else { min(@goal.y, carry_y) }
  @at += (vec2(x, y) - @at).map(gap => clamp(gap * 14, -top_speed, top_speed)) * seconds
  @trolley_x = mix(@trolley_x, @at.x, seconds * 40)
  @retreat = saturate(@retreat + seconds * (if @is_on_anvil() { 1.6 } else { -10 }))
}
