import ../shop/station { Station }
import ../words { verdict }
import ./apprentice { Apprentice, spend, wait_until }

test "an apprentice who follows the advice half a second late makes a sound chisel" {
  var shop = Smithy()
  shop.choose(blow.Job.all[each(0..3)])
  for (word, stop) in [
    ("Pack", Station.charcoal),
    ("Plunge", Station.water),
    ("polish", Station.wheel),
    ("Warm", Station.flame),
    ("Quench it!", Station.water),
    ("anvil", Station.anvil),
  ] {
    wait_until(edit shop, now => next_step(now).contains(word))
    if stop == :wheel { wait_until(edit shop, now => now.chisel.degrees(core) < 100) }
    for _ in 0..30 { shop.step() }
    shop.carry_to(stop)
  }

  wait_until(edit shop, now => now.was_just_struck())
  expect shop.marks?.count(mark => mark != :sound) == 0
  expect next_step(shop).starts_with("The edge held.")
}

fn new_bar(job: blow.Job) -> Smithy {
  var shop = Smithy()
  shop.choose(job)
  shop
}

fn ready_to_plunge(job: blow.Job) -> Smithy {
  var shop = new_bar(job)
  shop.carry_to(:charcoal)
  wait_until(edit shop, now => next_step(now).contains("Plunge"))
  shop
}

fn anvil_says(shop: Smithy) -> Text? { shop.marks.map(marks => verdict(marks, shop.job)) }

test "the smith keeps the chisel in the oil after its edge has hardened" {
  var shop = ready_to_plunge(:oak)
  shop.carry_to(:oil)
  wait_until(edit shop, now => now.chisel.grains[edge] is :hard(_))
  spend(edit shop, 1, :oil)
  expect shop.chisel.degrees(core) > 400
  expect next_step(shop) == "Keep it in the oil, until it's cool right through."
}

test "oak, with oil and a second late, leaves no mark" {
  var shop = new_bar(:oak)
  heard = Apprentice(:oil, 60).follow(edit shop)
  expect anvil_says(shop) == "It cuts oak without a mark."
  expect heard.last() == "The edge held. Test it on something else, or take a new bar."
}
