// The tongs hang from a trolley on a beam, and carry the chisel edge down.
import shading { Vec2, clamp, mix, saturate, vec2 }
import ./station { Station }

// With its head above this height, the chisel passes over everything on the bench.
pub const clear_y: F32 = 28
pub const carry_y: F32 = 24
const highest_y: F32 = 22

// The chisel can be moved this far to either side of a station's middle.
const play: F32 = 3
const top_speed: F32 = 170

// The wheel takes colors off, so a hand has to stay this long to show that it isn't just passing.
const seconds_to_stay: F32 = 1

// The pointer that began a drag, where it wants the chisel's head, and how long it has stayed at
// that station.
pub data Hand { pointer: Int, at: Vec2, seconds: F32 }

// `at` is the middle of the chisel's head. `retreat` goes from 0 to 1 as the tongs leave the chisel
// standing on the anvil. There's a `hand` for as long as a drag goes on.
pub type Tongs {
  pub readonly at: Vec2,
  pub readonly goal: Vec2,
  pub readonly trolley_x: F32,
  pub readonly retreat: F32 = 0,
  pub readonly hand: Hand? = none,
}
  // A drag heads down to the wheel only after a whole second there, or if the chisel is down
  // already.
  claim every method {
    if @hand is some(hand) and @destination() == :wheel { hand.seconds >= 1 or @is_down_at_wheel() }
  }
  // Only a press begins a drag, so one that has ended stays ended, and none changes hands.
  claim every method except [grab, follow] { @hand is none or @hand?.pointer == old @hand?.pointer }

pub fn Tongs.new() -> Tongs {
  at = vec2(Station.charcoal.x, carry_y)
  Tongs { at, goal: at, trolley_x: at.x }
}

pub fn Tongs.station(self) -> Station { station.nearest(@at.x) }

// The station that the chisel is being lowered into, if any.
pub fn Tongs.destination(self) -> Station? {
  if @goal.y > clear_y { station.nearest(@goal.x) } else { none }
}

pub spec fn Tongs.is_heading_into_fire(self) -> Bool {
  @destination() is some(stop) and stop.is_fire()
}

// Between two stations the chisel is kept at the height for carrying, so it may stop above its
// goal.
pub fn Tongs.has_stopped(self) -> Bool {
  gap = @next_stop() - @at
  gap.x.abs() < 0.3 and gap.y.abs() < 0.3
}

pub fn Tongs.is_on_anvil(self) -> Bool {
  @station() == :anvil and @at.y > Station.anvil.lowest - 0.3
}

pub fn Tongs.is_down_at_wheel(self) -> Bool { @station() == :wheel and @at.y > clear_y }

// Heads for this place at once, and ends any drag.
pub fn Tongs.reach_for(edit self, wanted: Vec2) { (@goal, @hand) = (closest_fit(wanted), none) }

pub fn Tongs.is_held_by(self, pointer: Int) -> Bool { @hand?.pointer == pointer }

pub fn Tongs.is_free_for(self, pointer: Int) -> Bool { @hand is none or @is_held_by(pointer) }

// Begins a drag, or goes on with this pointer's.
pub fn Tongs.grab(edit self, pointer: Int, wanted: Vec2) {
  require @is_free_for(pointer)

  if @hand is none { @follow(Hand { pointer, at: wanted, seconds: 0 }) } else { @drag_to(wanted) }
}

pub fn Tongs.drag_to(edit self, wanted: Vec2) {
  hand = @hand else return
  has_stayed = station.nearest(hand.at.x) == station.nearest(wanted.x)
  @follow(Hand { ..hand, at: wanted, seconds: if has_stayed { hand.seconds } else { 0 } })
}

pub fn Tongs.let_go(edit self) {
  if @hand is some(hand) { @reach_for(hand.at) }
}

// The hand has gone without letting go, so a chisel that was waiting above the wheel stays there.
pub fn Tongs.cancel_drag(edit self) { @hand = none }

fn Tongs.follow(edit self, hand: Hand) {
  (@goal, @hand) = (closest_fit(hand.at), hand)
  may_come_down = hand.seconds >= seconds_to_stay or @is_down_at_wheel()
  if @destination() == :wheel and not may_come_down { @goal.y = carry_y }
}

// The closest place that the chisel fits.
fn closest_fit(wanted: Vec2) -> Vec2 {
  near = station.nearest(wanted.x)
  x = if wanted.y > clear_y {
    clamp(wanted.x, near.x - play, near.x + play)
  } else {
    clamp(wanted.x, Station.charcoal.x - play, Station.anvil.x + play)
  }

  vec2(x, clamp(wanted.y, highest_y, near.lowest))
}

// The chisel goes up, across and then down, so that it never passes through a wall.
fn Tongs.next_stop(self) -> Vec2 {
  here = @station()
  is_lined_up = here == station.nearest(@goal.x) and (@at.x - here.x).abs() <= play + 1
  x = if @at.y <= clear_y { @goal.x } else { clamp(@goal.x, here.x - play, here.x + play) }
  y = if is_lined_up { @goal.y } else { min(@goal.y, carry_y) }
  vec2(x, y)
}

pub fn Tongs.step(edit self, seconds: F32) {
  @at += (@next_stop() - @at).map(gap => clamp(gap * 14, -top_speed, top_speed)) * seconds
  @trolley_x = mix(@trolley_x, @at.x, seconds * 40)
  @retreat = saturate(@retreat + seconds * (if @is_on_anvil() { 1.6 } else { -10 }))
  if @hand is some(hand) { @follow(Hand { ..hand, seconds: hand.seconds + seconds }) }
}
