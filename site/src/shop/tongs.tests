// This asks more than `has_stopped`, since the tongs may stop above their goal.
pub fn is_at_goal(tongs: Tongs) -> Bool { (tongs.goal - tongs.at).length() < 0.3 }

// The tongs are sent somewhere, in the room or out of it, and then get this many steps.
pub data Tug { x: i16, y: i8, steps: u8, is_drag: Bool }

pub fn Tug.pull(self, edit tongs: Tongs) {
  wanted = vec2(F32(@x % 300), F32(@y))
  if @is_drag { tongs.grab(1, wanted) } else { tongs.reach_for(wanted) }
}

test "however it's tugged, the chisel stays out of the walls and the bench" (tugs: List<Tug>) {
  var tongs = Tongs()
  for tug in tugs {
    tug.pull(edit tongs)
    for _ in 0..tug.steps {
      tongs.step(1.0 / 60.0)
      expect tongs.at.y <= tongs.station().lowest
      expect tongs.at.y <= clear_y or (tongs.at.x - tongs.station().x).abs() <= 4
    }
  }
}

test "the chisel gets from any station to any other within two seconds" {
  var tongs = Tongs()
  for stop in [Station.all[each(0..7)], Station.all[each(0..7)]] {
    tongs.reach_for(vec2(stop.x, stop.lowest))
    for _ in 0..120 { tongs.step(1.0 / 60.0) }
    expect is_at_goal(tongs) and tongs.station() == stop
  }
}

test "a chisel that's pulled up and aside leaves its trough before it moves aside" {
  var tongs = Tongs()
  tongs.reach_for(vec2(Station.oil.x, 64))
  for _ in 0..120 { tongs.step(1.0 / 60.0) }
  tongs.reach_for(vec2(Station.oil.x + 11, 0))
  for _ in 0..10 { tongs.step(1.0 / 60.0) }
  expect tongs.at.y > clear_y and tongs.at.x <= Station.oil.x + 3
}
