// Ways to handle a chisel in the smithy, which several files of tests share.
import shading { Vec2, vec2 }
import ../rules/blow { Job }
import ../rules/shape { edge }
import ../teaching/advice { next_step }
import ../words { verdict }
import ./smithy { Smithy, steps_per_second }
import ./station { Station }

pub table Bath | stop: Station {
  oil          | :oil
  water        | :water
}

pub fn wait_steps(edit shop: Smithy, steps: Int) {
  for _ in 0..steps { shop.step() }
}

pub fn wait_seconds(edit shop: Smithy, seconds: Int) {
  wait_steps(edit shop, seconds * steps_per_second)
}

pub fn wait_until(edit shop: Smithy, is_ready: fn(Smithy) -> Bool) {
  for _ in 0..60 * steps_per_second {
    if is_ready(shop) { return }
    shop.step()
  }

  panic("after a minute, the advice is still: {next_step(shop)}")
}

pub fn spend(edit shop: Smithy, seconds: Int, stop: Station) {
  shop.carry_to(stop)
  wait_seconds(edit shop, seconds)
}

// Chooses the station, and then presses W this many times.
pub fn hold_high(edit shop: Smithy, stop: Station, presses: Int) {
  shop.tongs.reach_for(vec2(stop.x, stop.lowest - 4 * F32(presses)))
}

pub type Presses = Int where 0 <= it <= 8
pub type Seconds = Int where 1 <= it <= 15
pub data Visit { stop: Station, presses: Presses, seconds: Seconds }

pub fn Visit.make(self, edit shop: Smithy) {
  hold_high(edit shop, @stop, @presses)
  wait_seconds(edit shop, @seconds)
}

// Moves the hand evenly to this place, and doesn't let go.
pub fn drag(edit shop: Smithy, to: Vec2, steps: Int) {
  for place in stroke(hand_of(shop), to, steps) {
    shop.tongs.grab(1, place)
    shop.step()
  }
}

pub fn hand_of(shop: Smithy) -> Vec2 { shop.tongs.hand?.at else shop.tongs.goal }

pub fn stroke(from: Vec2, to: Vec2, steps: Int) -> List<Vec2> {
  List.filled_by(steps, k => from.mix(to, F32(k + 1) / F32(steps)))
}

pub fn strike(edit shop: Smithy) {
  shop.carry_to(:anvil)
  wait_until(edit shop, now => now.marks is not none)
}

pub fn anvil_says(shop: Smithy) -> Text? { shop.marks.map(marks => verdict(marks, shop.job)) }

pub fn new_bar(job: Job) -> Smithy {
  var shop = Smithy()
  shop.choose(job)
  shop
}

// A new bar for granite, after this many seconds at each of these stations.
pub fn after_visits(visits: [(Station, Int)]) -> Smithy {
  var shop = Smithy()
  for (stop, seconds) in visits { spend(edit shop, seconds, stop) }
  shop
}

// A chisel that has been soaked for 14 seconds, and quenched in the water. It's still black.
pub fn hardened(job: Job) -> Smithy {
  var shop = new_bar(job)
  spend(edit shop, 14, :charcoal)
  spend(edit shop, 6, :water)
  shop
}

pub fn quench_and_polish(edit shop: Smithy) {
  spend(edit shop, 6, :water)
  spend(edit shop, 3, :wheel)
}

// A chisel that's ready for the flame, after 14 seconds in the charcoal.
pub fn polished(job: Job) -> Smithy {
  var shop = new_bar(job)
  spend(edit shop, 14, :charcoal)
  quench_and_polish(edit shop)
  shop
}

// A chisel for granite, just struck. It was quenched this many seconds after its edge turned straw.
pub fn struck_after_straw(presses: Int, seconds_late: Int) -> Smithy {
  var shop = new_bar(:granite)
  spend(edit shop, 16, :charcoal)
  quench_and_polish(edit shop)
  hold_high(edit shop, :flame, presses)
  wait_until(edit shop, now => now.chisel.color(edge) == :straw)
  wait_seconds(edit shop, seconds_late)
  spend(edit shop, 5, :water)
  strike(edit shop)
  shop
}
