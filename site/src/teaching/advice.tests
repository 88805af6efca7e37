import ../shop/station { Station }

test "an apprentice who follows the advice half a second late makes a sound chisel" {
  var shop = Smithy()
  shop.choose(blow.Job.all[each(0..3)])
  for (word, stop) in [
    ("Pack", Station.charcoal),
    ("Plunge", Station.water),
    ("polish", Station.wheel),
    ("Warm", Station.flame),
    ("Quench it!", Station.water),
    ("anvil", Station.anvil),
  ] {
    wait_until(edit shop, now => next_step(now).contains(word))
    if stop == :wheel { wait_until(edit shop, now => now.chisel.degrees(core) < 100) }
    for _ in 0..30 { shop.step() }
    shop.carry_to(stop)
  }

  wait_until(edit shop, now => now.was_just_struck())
  expect shop.marks?.count(mark => mark != :sound) == 0
  expect next_step(shop).starts_with("The edge held.")
}

fn wait_until(edit shop: Smithy, is_ready: fn(Smithy) -> Bool) {
  for _ in 0..60 * smithy.steps_per_second {
    if is_ready(shop) { return }
    shop.step()
  }

  panic("after a minute, the advice is still: {next_step(shop)}")
}
