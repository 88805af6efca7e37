// An apprentice for the tests, who goes by the smith's words and never looks at the steel.
import shading { Vec2, vec2 }
import ../shop/handling { Bath, hand_of, stroke }
import ../shop/smithy { Smithy, steps_per_second }
import ../shop/station { Station }
import ../shop/tongs { carry_y }
import ./advice { next_step }

// The steps between hearing something and doing it.
pub type Delay = Int where 0 <= it <= steps_per_second

// The delays are used in turn, one for each station that the smith names.
pub data Apprentice { plunges_in: Bath, quenches_in: Bath, delays: [Delay; 6] }

pub fn Apprentice.new(bath: Bath, delay: Delay) -> Apprentice {
  Apprentice { plunges_in: bath, quenches_in: bath, delays: [delay; 6] }
}

// A drag goes up, across and down, and takes this many steps for each. So it's over in a second.
pub type Pace = Int where 1 <= it <= steps_per_second / 3

// Does as the smith says until it says that the chisel held, and returns all that it said. With a
// pace, the apprentice drags the chisel, and otherwise uses the stations' buttons.
pub fn Apprentice.follow(self, edit shop: Smithy, pace: Pace? = none) -> List<Text> {
  var heard = List<Text>(), errands = List<(Int, Station)>(), done = 0, ahead = List<Vec2>()
  for now in 0..120 * steps_per_second {
    words = next_step(shop)
    if heard.last() != words {
      heard.push(words)
      if words.contains("held") { return heard }
      if words.ends_with("Take a new bar.") { panic("it cracked after: {heard.join(" / ")}") }
      if @station_named(words) is some(stop) {
        errands.push((now + @delays[errands.size % @delays.size], stop))
      }
    }

    while errands.get(done) is some((due, stop)) and due <= now {
      if pace is some(steps) {
        ahead = route(hand_of(shop), stop, steps).reversed()
      } else {
        shop.carry_to(stop)
      }

      done += 1
    }

    if ahead.pop() is some(place) { shop.tongs.grab(1, place) } else { shop.tongs.let_go() }
    shop.step()
  }

  panic("there's no sound chisel after two minutes of: {heard.join(" / ")}")
}

fn Apprentice.station_named(self, words: Str) -> Station? {
  if words.contains("Keep it in") { return none }
  if words.contains("oil or water") { return @plunges_in.stop }
  if words.contains("Quench it! Water may crack it.") { return :oil }
  if words.contains("Quench it!") { return @quenches_in.stop }
  Station.all.first_where(stop => words.contains(stop.name))
}

fn route(from: Vec2, stop: Station, pace: Pace) -> List<Vec2> {
  (raised, above, lowered) =
    (vec2(from.x, carry_y), vec2(stop.x, carry_y), vec2(stop.x, stop.lowest))
  if from == lowered { return [] }
  if from.x == lowered.x and from.y > tongs.clear_y { return stroke(from, lowered, pace) }
  stroke(from, raised, pace) + stroke(raised, above, pace) + stroke(above, lowered, pace)
}
