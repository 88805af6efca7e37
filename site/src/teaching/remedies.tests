// What the smith says of a chisel that dents, chips or cracks, and whether that mends it.
import ../rules/blow { Job }
import ../rules/shape { core, edge }
import ../shop/handling {
  Bath, Visit, after_visits, anvil_says, new_bar, spend, strike, struck_after_straw, wait_until,
}
import ../shop/station { Station }
import ./advice { next_step }
import ./apprentice { Apprentice }
import ./cues { with_blade_dipped }

test "a new bar dents, and is sent to the charcoal" {
  var shop = new_bar(:oak)
  strike(edit shop)
  expect anvil_says(shop) == "On oak, 60 cells would dent (yellow)."
  expect next_step(shop) == "The blade dented. The blade needs carbon. Pack it in the charcoal."
}

test "a blade that was quenched late dents, and the advice hardens it again" {
  var shop = struck_after_straw(0, 2)
  expect anvil_says(shop) == "On granite, 4 cells would dent (yellow)."
  expect next_step(shop)
    == "The blade dented. It's too soft for granite. Harden it again, from the charcoal."

  _ = Apprentice(each(Bath.oil, Bath.water), each(30, 0, 60)).follow(edit shop)
  expect anvil_says(shop) == "It cuts granite without a mark."
  expect shop.chisel.color(edge) == :straw
}

test "a head that missed the flame chips, and the advice mends it without hardening it again" {
  var shop = struck_after_straw(2, 0)
  expect anvil_says(shop) == "On granite, 42 cells would chip (red)."
  expect next_step(shop)
    == "The head chipped. It's still brittle in places. Warm it again, all the way down in the flame."

  heard = Apprentice(each(Bath.oil, Bath.water), each(30, 0, 60)).follow(edit shop)
  expect anvil_says(shop) == "It cuts granite without a mark."
  expect shop.chisel.color(edge) == :straw and not heard.any(words => words.contains("charcoal"))
}

test "a chisel with both marks hears of its dents first, and is told how to mend those" {
  var shop = struck_after_straw(2, 1)
  expect next_step(shop)
    == "The blade dented, and the head chipped. "
      + "It's too soft for granite. Harden it again, from the charcoal."
}

test "a chisel that chips while it's hot, and then tempers itself, needs another blow" {
  var shop = with_blade_dipped(:granite, 10)
  strike(edit shop)
  spend(edit shop, 90, :anvil)
  expect next_step(shop)
    == "The blade chipped. Its own heat has tempered it since. Lift it, and try the anvil again."

  shop.lift()
  wait_until(edit shop, now => now.marks is none)
  strike(edit shop)
  expect next_step(shop).starts_with("The edge held.")
}

const was_overheated = "It cracked in the water, because it was overheated. Take a new bar."

const had_no_lean_core =
  "It cracked in the water, because it had no lean core left. Take a new bar."

test "from its first crack, an overheated chisel gets the same words until there's a new bar" {
  var shop = after_visits([(:charcoal, 14), (:forge, 10)])
  shop.carry_to(:water)
  wait_until(edit shop, now => now.chisel.cracks.any(crack => crack is not none))
  expect shop.chisel.degrees(core) > 780 and next_step(shop) == was_overheated
  spend(edit shop, 6, :water)
  strike(edit shop)
  expect anvil_says(shop) == "On granite, it would snap: 144 cells are cracked."
  expect next_step(shop) == was_overheated
  for (stop, seconds) in [(Station.wheel, 3), (Station.charcoal, 10), (Station.oil, 12)] {
    spend(edit shop, seconds, stop)
    expect next_step(shop) == was_overheated
  }

  shop.choose(:oak)
  strike(edit shop)
  expect anvil_says(shop) == "On oak, it would snap: 144 cells are cracked."
  shop.take_new_bar()
  expect next_step(shop) == "The blade needs carbon. Pack it in the charcoal."
}

test "a chisel that was soaked right through keeps that reason, even if it's overheated later" {
  var shop = after_visits([(:charcoal, 50), (:water, 6)])
  expect next_step(shop) == had_no_lean_core
  spend(edit shop, 15, :forge)
  spend(edit shop, 6, :water)
  expect shop.chisel.is_overheated(edge) and shop.chisel.grains[edge] is :hard(_)
  expect next_step(shop) == had_no_lean_core
}

test "one overheated cell among the cracked ones is enough for that reason" {
  shop = after_visits([(:charcoal, 50), (:forge, 6), (:water, 6)])
  expect (shop.chisel.cracks[edge], shop.chisel.cracks[shape.flank]) == (:overheated, :no_lean_core)
  expect next_step(shop) == was_overheated
}

test "whatever was done to a chisel, the smith reports its marks, and leads on to a sound one" (
  job: Job,
  hardened_in: Bath?,
  visits: [Visit; 3],
  pupil: Apprentice,
) {
  expect_report_and_remedy(job, hardened_in, visits, pupil)
}

// Drawn visits seldom crack a chisel.
test "the way from a cracked chisel to a sound one is by a new bar" {
  visits = [(Station.charcoal, 14), (Station.forge, 10), (Station.water, 6)].map(
    ((stop, seconds)) => Visit { stop, presses: 0, seconds }
  )
  expect_report_and_remedy(Job.all[each(0..3)], none, visits, Apprentice(:water, 60))
}

fn expect_report_and_remedy(job: Job, hardened_in: Bath?, visits: [Visit], pupil: Apprentice) {
  var shop = new_bar(job)
  if hardened_in is some(bath) {
    spend(edit shop, 12, :charcoal)
    spend(edit shop, 6, bath.stop)
  }

  for visit in visits { visit.make(edit shop) }
  shop.choose(job)  // This gets a fresh blow, even if it's on the anvil already.
  strike(edit shop)
  marks = shop.marks else panic("it has just been struck")
  words = next_step(shop)
  report = words.cut('.').0
  is_cracked = marks.has(:crack)
  expect report.contains("dented") == (marks.has(:dent) and not is_cracked)
  expect report.contains("chipped") == (marks.has(:chip) and not is_cracked)
  if is_cracked {
    expect words == was_overheated or words == had_no_lean_core
    shop.take_new_bar()
  } else if marks.any(mark => mark != :sound) {
    expect not words.contains("held")
    expect report.contains("head") == marks[..3 * shape.columns].any(mark => mark != :sound)
    expect report.contains("blade") == marks[3 * shape.columns..].any(mark => mark != :sound)
  }

  _ = pupil.follow(edit shop)
  expect anvil_says(shop) == "It cuts {job.name} without a mark."
}
