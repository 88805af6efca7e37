// The smith's calls, and steps that wait for them, which several files of tests share.
import ../rules/blow { Job }
import ../shop/handling { hold_high, new_bar, spend, wait_seconds, wait_until }
import ../shop/smithy { Smithy }
import ./advice { next_step }

pub const either_bath = "That's enough carbon, and enough heat. Plunge it in oil or water."

pub fn ready_to_plunge(job: Job) -> Smithy {
  var shop = new_bar(job)
  shop.carry_to(:charcoal)
  wait_until(edit shop, now => next_step(now).contains("Plunge"))
  shop
}

pub fn is_called(shop: Smithy) -> Bool { next_step(shop).ends_with("Quench it!") }

pub fn quench_at_the_call(edit shop: Smithy) {
  wait_until(edit shop, is_called)
  spend(edit shop, 5, :water)
}

// A chisel that has had only its blade in the water for this long, so its shank is still hot.
pub fn with_blade_dipped(job: Job, seconds: Int) -> Smithy {
  var shop = ready_to_plunge(job)
  hold_high(edit shop, :water, 5)
  wait_seconds(edit shop, seconds)
  shop
}
