import shading { vec2 }
import ../shop/handling {
  Bath, after_visits, anvil_says, drag, hardened, hold_high, new_bar, polished, quench_and_polish,
  spend, strike, wait_seconds, wait_steps, wait_until,
}
import ../shop/station { Station }
import ../shop/tongs { carry_y }
import ./apprentice { Apprentice, Pace }
import ./cues { either_bath, is_called, quench_at_the_call, ready_to_plunge }

test "the smith keeps the chisel in the oil after its edge has hardened" {
  var shop = ready_to_plunge(:oak)
  shop.carry_to(:oil)
  wait_until(edit shop, now => now.chisel.grains[edge] is :hard(_))
  spend(edit shop, 1, :oil)
  expect shop.chisel.degrees(core) > 400
  expect next_step(shop) == "Keep it in the oil, until it's cool right through."
}

test "oak, with oil and a second late, ends blue with no mark" {
  var shop = new_bar(:oak)
  heard = Apprentice(:oil, 60).follow(edit shop)
  expect shop.chisel.color(edge) == :blue
  expect anvil_says(shop) == "It cuts oak without a mark."
  expect heard.last() == "The edge held. Test it on something else, or take a new bar."
}

test "granite, in either bath and at once, ends straw with no mark" {
  var shop = new_bar(:granite)
  _ = Apprentice(each(Bath.water, Bath.oil), 0).follow(edit shop)
  expect shop.chisel.color(edge) == :straw
  expect anvil_says(shop) == "It cuts granite without a mark."
}

test "iron, with oil and half a second late, ends purple with no mark" {
  var shop = new_bar(:iron)
  _ = Apprentice(:oil, 30).follow(edit shop)
  expect shop.chisel.color(edge) == :purple
  expect anvil_says(shop) == "It cuts iron without a mark."
}

test "the smith says to keep it in, and names the wheel once no cell could temper another" {
  bath = each(Bath.oil, Bath.water).stop
  var shop = ready_to_plunge(:granite)
  shop.carry_to(bath)
  wait_until(edit shop, now => now.surroundings()[edge] is :oil | :water)
  while shop.chisel.heat.amounts.any(heat => heat >= 151_000) {
    expect next_step(shop) == "Keep it in the {bath.name}, until it's cool right through."
    shop.step()
  }

  expect next_step(shop).contains("polish it on the wheel")
}

test "a chisel that's lifted out too soon is sent back" {
  var shop = ready_to_plunge(:oak)
  shop.carry_to(:water)
  wait_until(edit shop, now => now.chisel.grains[edge] is :hard(_))
  shop.lift()
  wait_until(edit shop, now => now.surroundings()[edge] == :air)
  expect next_step(shop) == "The edge is hard, but the rest is still hot. Cool it in oil or water."
}

fn expect_promised_chisel(job: Job, pupil: Apprentice, pace: Pace? = none) {
  var shop = new_bar(job)
  heard = pupil.follow(edit shop, pace: pace)
  expect anvil_says(shop) == "It cuts {shop.job.name} without a mark."
  expect heard.any(words => words.ends_with("the edge turns {shop.chisel.color(edge).name}."))
}

test "every job comes out right, in either bath, at once or a second late" {
  pupil = Apprentice {
    plunges_in: each(Bath.oil, Bath.water),
    quenches_in: each(Bath.oil, Bath.water),
    delays: [each(0, 30, 60); 6],
  }

  expect_promised_chisel(Job.all[each(0..3)], pupil)
}

test "a new bar comes out right, however the delays vary" (job: Job, pupil: Apprentice) {
  expect_promised_chisel(job, pupil)
}

test "a new bar comes out right, however fast it's dragged" (job: Job, bath: Bath, pace: Pace) {
  expect_promised_chisel(job, Apprentice(bath, 0), pace: pace)
}

fn with_blade_dipped(job: Job, seconds: Int) -> Smithy {
  var shop = ready_to_plunge(job)
  hold_high(edit shop, :water, 5)
  wait_seconds(edit shop, seconds)
  shop
}

test "the call gives the right color when the chisel is held higher in the flame" {
  var shop = ready_to_plunge(Job.all[each(0..3)])
  spend(edit shop, 12, each(Station.oil, Station.water))
  spend(edit shop, 3, :wheel)
  hold_high(edit shop, :flame, each(1, 2))
  quench_at_the_call(edit shop)
  expect shop.chisel.color(edge) == shop.job.temper
}

test "an edge that's dragged out of the flame at the call keeps its temper" {
  var shop = ready_to_plunge(:granite)
  quench_and_polish(edit shop)
  shop.carry_to(:flame)
  wait_until(edit shop, is_called)
  drag(edit shop, vec2(Station.flame.x, carry_y), 20)
  spend(edit shop, 5, :water)
  strike(edit shop)
  expect anvil_says(shop) == "It cuts granite without a mark."
  expect shop.chisel.color(edge) == :straw
}

test "an edge that's lowered slowly through the flame isn't scorched" {
  var shop = ready_to_plunge(:granite)
  quench_and_polish(edit shop)
  drag(edit shop, vec2(Station.wheel.x, carry_y), 30)
  drag(edit shop, vec2(Station.flame.x, carry_y), 30)
  drag(edit shop, vec2(Station.flame.x, Station.flame.lowest), 60)
  expect next_step(shop) == "Warm the shank in the flame, until the edge turns straw."
}

test "a tip that's held in the flame stays cold, until the shank is lowered into it" {
  var shop = ready_to_plunge(:granite)
  quench_and_polish(edit shop)
  hold_high(edit shop, :flame, each(3, 4, 5, 6))
  wait_seconds(edit shop, 5)
  expect shop.is_flame_low() and shop.chisel.degrees(edge) < 30
  shop.carry_to(:flame)
  quench_at_the_call(edit shop)
  expect shop.chisel.color(edge) == :straw
}

const lower_it = "Lower it all the way, so that the flame plays on the shank."

test "a chisel that's held too high in the flame is to be lowered, and then comes out right" {
  var shop = polished(:granite)
  hold_high(edit shop, :flame, each(1..=4))
  wait_steps(edit shop, 120)
  expect next_step(shop) == lower_it
  shop.carry_to(:flame)
  expect next_step(shop) == "Warm the shank in the flame, until the edge turns straw."
  _ = Apprentice(:water, 0).follow(edit shop)
  expect shop.chisel.color(edge) == :straw
  expect anvil_says(shop) == "It cuts granite without a mark."
}

test "a chisel that's sent to the flame by its button is never to be lowered" {
  var shop = polished(:granite)
  shop.carry_to(:flame)
  wait_until(edit shop, now => not next_step(now).starts_with("Warm the shank"))
  expect next_step(shop) == "That's the temper for granite. Quench it!"
}

test "lowering it when told, at once or up to a second late, ends in the promised chisel" {
  var shop = polished(Job.all[each(0..3)])
  hold_high(edit shop, :flame, each(1, 2, 3, 6))
  heard = Apprentice(each(Bath.oil, Bath.water), each(0, 30, 60)).follow(edit shop)
  expect heard[0] == lower_it and not heard.any(words => words.contains("charcoal"))
  expect shop.chisel.color(edge) == shop.job.temper
  expect anvil_says(shop) == "It cuts {shop.job.name} without a mark."
}

type Across = Int where 117 <= it <= 144
type Down = Int where 20 <= it <= 60

test "wherever it's let go at the flame, a chisel is either lifted out, warming or to be lowered" (
  x: Across,
  y: Down,
) {
  var shop = polished(:granite)
  drag(edit shop, vec2(F32(x), F32(y)), 1)
  shop.tongs.let_go()
  wait_steps(edit shop, 90)
  if 28 < y < 56 {
    expect next_step(shop) == lower_it
  } else {
    expect next_step(shop) == "Warm the shank in the flame, until the edge turns straw."
    expect (shop.surroundings()[shape.flank] == :flame) == (y >= 56)
  }
}

test "the shank's own heat gets the call too, whether or not the chisel has left the wheel" {
  var shop = with_blade_dipped(Job.all[each(0..3)], each(4, 5))
  spend(edit shop, 2, :wheel)
  if each(true, false) { shop.lift() }
  quench_at_the_call(edit shop)
  spend(edit shop, 3, :anvil)
  expect shop.chisel.color(edge) == shop.job.temper
  expect anvil_says(shop) == "It cuts {shop.job.name} without a mark."
}

test "an edge that's held against the wheel gets the call too" {
  var shop = with_blade_dipped(:granite, 5)
  hold_high(edit shop, :wheel, 3)
  wait_until(edit shop, now => now.chisel.degrees(edge) >= 215)
  expect shop.surroundings()[edge] == :wheel
  expect next_step(shop) == "That's the temper for granite. Quench it!"
}

test "an apprentice who obeys the call at the wheel isn't sent to the flame on the way out" {
  var shop = with_blade_dipped(:granite, 5)
  shop.carry_to(:wheel)
  wait_until(edit shop, is_called)
  expect Apprentice(:water, 20).follow(edit shop) == [
    "That's the temper for granite. Quench it!",
    "Keep it in the water, until it's cool right through.",
    "The edge is right for granite. Try it on the anvil.",
    "The edge held. Test it on something else, or take a new bar.",
  ]
}

test "the color comes back after the call, at any height on the wheel" {
  var shop = with_blade_dipped(Job.all[each(0..3)], 5)
  spend(edit shop, 2, :wheel)
  hold_high(edit shop, :wheel, each(1..=7))
  quench_at_the_call(edit shop)
  strike(edit shop)
  expect shop.chisel.color(edge) == shop.job.temper
  expect anvil_says(shop) == "It cuts {shop.job.name} without a mark."
}

fn is_short_of_its_color(shop: Smithy) -> Bool {
  Int(shop.chisel.color(edge)) < Int(shop.job.temper)
}

test "a polished chisel that's put in the forge doesn't get the call before its color" {
  var shop = polished(:oak)
  shop.carry_to(:forge)
  var heard = List<Text>()
  for _ in 0..5 * smithy.steps_per_second {
    shop.step()
    expect not (is_called(shop) and is_short_of_its_color(shop))
    heard.push(next_step(shop))
  }

  expect heard.has("It's heating too fast for its color.")
}

test "an edge that's snatched from the forge doesn't get the call in the air either" {
  var shop = polished(:granite)
  spend(edit shop, 2, :water)
  shop.carry_to(:forge)
  wait_until(edit shop, now => now.chisel.degrees(edge) >= 150)
  shop.lift()
  wait_until(edit shop, now => now.surroundings()[edge] == :air)
  expect next_step(shop) == "It's heating too fast for its color."
  expect is_short_of_its_color(shop)
}

test "the call for a bright edge stands all the way from the wheel to the bath" {
  bath = each(Station.water, Station.oil)
  var shop = new_bar(:granite)
  spend(edit shop, 14, :charcoal)
  hold_high(edit shop, :water, 5)
  wait_steps(edit shop, 300)
  hold_high(edit shop, :wheel, 3)
  wait_until(edit shop, is_called)
  expect shop.chisel.color(edge) == :bright
  shop.carry_to(bath)
  wait_until(edit shop, now => not is_called(now))
  expect shop.surroundings()[edge].name == bath.name
  spend(edit shop, 12, bath)
  strike(edit shop)
  expect shop.chisel.color(edge) == :straw
  expect anvil_says(shop) == "It cuts granite without a mark."
}

test "the call stands on a level drag from the wheel to the water" {
  (job, steps) = (Job.all[each(0..3)], each(1, 15, 30, 45, 60, 81, 120))
  var shop = with_blade_dipped(job, 5)
  spend(edit shop, 2, :wheel)
  hold_high(edit shop, :wheel, 3)
  wait_until(edit shop, is_called)
  start = shop.tongs.goal
  for step in 1..=steps + 60 {
    drag(
      edit shop,
      start.mix(vec2(Station.water.x, start.y), F32(min(step, steps)) / F32(steps)),
      1,
    )
    if shop.surroundings()[edge] == :water { return }

    // More than a second late, the edge may really have gone too far.
    is_spoiled = step > 60 and blow.hardness_at(shop.chisel, edge) < job.hardness
    expect is_called(shop) == not is_spoiled
  }

  panic("it never reached the water")
}

test "an edge that's still black gets the call by its heat" {
  var shop = with_blade_dipped(Job.all[each(0..3)], 5)
  shop.lift()
  quench_at_the_call(edit shop)
  spend(edit shop, 3, :anvil)
  expect anvil_says(shop) == "It cuts {shop.job.name} without a mark."
}

test "a black edge hears the call just as it reaches the color's heat" {
  (job, degrees) = each((Job.granite, 205), (Job.iron, 265), (Job.oak, 290))
  var shop = with_blade_dipped(job, 5)
  shop.lift()
  wait_until(edit shop, now => now.chisel.degrees(edge) >= degrees or is_called(now))
  expect shop.chisel.color(edge) == :black and shop.chisel.degrees(edge) >= degrees
  expect next_step(shop) == "That's the temper for {job.name}. Quench it!"
}

test "a color from before the edge hardened has to be polished off" {
  var shop = ready_to_plunge(:granite)
  shop.carry_to(:oil)
  wait_until(edit shop, now => now.chisel.degrees(edge) < 180)
  spend(edit shop, 1, :wheel)
  spend(edit shop, 5, :water)
  expect shop.chisel.grains[edge] is :hard(_) and shop.chisel.color(edge) == :blue
  expect next_step(shop).contains("polish it on the wheel")
}

// A chisel for granite, just struck. It was quenched this many seconds after its edge turned straw.
fn struck_after_straw(presses: Int, seconds_late: Int) -> Smithy {
  var shop = new_bar(:granite)
  spend(edit shop, 16, :charcoal)
  quench_and_polish(edit shop)
  hold_high(edit shop, :flame, presses)
  wait_until(edit shop, now => now.chisel.color(edge) == :straw)
  wait_seconds(edit shop, seconds_late)
  spend(edit shop, 5, :water)
  strike(edit shop)
  shop
}

test "a head that missed the flame chips, and the advice mends it without hardening it again" {
  var shop = struck_after_straw(2, 0)
  expect anvil_says(shop) == "On granite, 42 cells would chip (red)."
  expect next_step(shop)
    == "The head chipped. It's still brittle in places. Warm it again, all the way down in the flame."

  heard = Apprentice(each(Bath.oil, Bath.water), each(30, 0, 60)).follow(edit shop)
  expect anvil_says(shop) == "It cuts granite without a mark."
  expect shop.chisel.color(edge) == :straw and not heard.any(words => words.contains("charcoal"))
}

test "a chisel that's to be warmed again is to be lowered too, after the report of its blow" {
  var shop = struck_after_straw(2, 0)
  hold_high(edit shop, :flame, 4)
  expect next_step(shop) == "The head chipped. {lower_it}"
  wait_steps(edit shop, 120)
  expect next_step(shop) == lower_it
  shop.lift()
  expect next_step(shop).starts_with("It's still brittle in places.")
}

test "a blade that was quenched late dents, and the advice hardens it again" {
  var shop = struck_after_straw(0, 2)
  expect anvil_says(shop) == "On granite, 4 cells would dent (yellow)."
  expect next_step(shop)
    == "The blade dented. It's too soft for granite. Harden it again, from the charcoal."

  _ = Apprentice(each(Bath.oil, Bath.water), each(30, 0, 60)).follow(edit shop)
  expect anvil_says(shop) == "It cuts granite without a mark."
  expect shop.chisel.color(edge) == :straw
}

test "a new bar dents, and is sent to the charcoal" {
  var shop = new_bar(:oak)
  strike(edit shop)
  expect anvil_says(shop) == "On oak, 60 cells would dent (yellow)."
  expect next_step(shop) == "The blade dented. The blade needs carbon. Pack it in the charcoal."
}

test "a chisel with both marks hears of its dents first, and is told how to mend those" {
  var shop = struck_after_straw(2, 1)
  expect next_step(shop)
    == "The blade dented, and the head chipped. "
      + "It's too soft for granite. Harden it again, from the charcoal."
}

test "a chisel that chips while it's hot, and then tempers itself, needs another blow" {
  var shop = with_blade_dipped(:granite, 10)
  strike(edit shop)
  spend(edit shop, 90, :anvil)
  expect next_step(shop)
    == "The blade chipped. Its own heat has tempered it since. Lift it, and try the anvil again."

  shop.lift()
  wait_until(edit shop, now => now.marks is none)
  strike(edit shop)
  expect next_step(shop).starts_with("The edge held.")
}

test "only praise says that the chisel held" (advice: Advice, job: Job) {
  expect advice.words(job).contains("held") == (advice == :praise)
}

const was_overheated = "It cracked in the water, because it was overheated. Take a new bar."

const had_no_lean_core =
  "It cracked in the water, because it had no lean core left. Take a new bar."

test "from its first crack, an overheated chisel gets the same words until there's a new bar" {
  var shop = after_visits([(:charcoal, 14), (:forge, 10)])
  shop.carry_to(:water)
  wait_until(edit shop, now => now.chisel.cracks.any(crack => crack is not none))
  expect shop.chisel.degrees(core) > 780 and next_step(shop) == was_overheated
  spend(edit shop, 6, :water)
  strike(edit shop)
  expect anvil_says(shop) == "On granite, it would snap: 144 cells are cracked."
  expect next_step(shop) == was_overheated
  for (stop, seconds) in [(Station.wheel, 3), (Station.charcoal, 10), (Station.oil, 12)] {
    spend(edit shop, seconds, stop)
    expect next_step(shop) == was_overheated
  }

  shop.choose(:oak)
  strike(edit shop)
  expect anvil_says(shop) == "On oak, it would snap: 144 cells are cracked."
  shop.take_new_bar()
  expect next_step(shop) == "The blade needs carbon. Pack it in the charcoal."
}

test "a chisel that was soaked right through keeps that reason, even if it's overheated later" {
  var shop = after_visits([(:charcoal, 50), (:water, 6)])
  expect next_step(shop) == had_no_lean_core
  spend(edit shop, 15, :forge)
  spend(edit shop, 6, :water)
  expect shop.chisel.is_overheated(edge) and shop.chisel.grains[edge] is :hard(_)
  expect next_step(shop) == had_no_lean_core
}

test "one overheated cell among the cracked ones is enough for that reason" {
  shop = after_visits([(:charcoal, 50), (:forge, 6), (:water, 6)])
  expect (shop.chisel.cracks[edge], shop.chisel.cracks[shape.flank]) == (:overheated, :no_lean_core)
  expect next_step(shop) == was_overheated
}

type Presses = Int where 0 <= it <= 8
type Seconds = Int where 1 <= it <= 15
data Visit { stop: Station, presses: Presses, seconds: Seconds }

test "whatever was done to a chisel, the smith reports its marks, and leads on to a sound one" (
  job: Job,
  hardened_in: Bath?,
  visits: [Visit; 3],
  pupil: Apprentice,
) {
  expect_report_and_remedy(job, hardened_in, visits, pupil)
}

// Drawn visits seldom crack a chisel.
test "the way from a cracked chisel to a sound one is by a new bar" {
  visits = [(Station.charcoal, 14), (Station.forge, 10), (Station.water, 6)].map(
    ((stop, seconds)) => Visit { stop, presses: 0, seconds }
  )
  expect_report_and_remedy(Job.all[each(0..3)], none, visits, Apprentice(:water, 60))
}

fn expect_report_and_remedy(job: Job, hardened_in: Bath?, visits: [Visit], pupil: Apprentice) {
  var shop = new_bar(job)
  if hardened_in is some(bath) {
    spend(edit shop, 12, :charcoal)
    spend(edit shop, 6, bath.stop)
  }

  for visit in visits {
    hold_high(edit shop, visit.stop, visit.presses)
    wait_seconds(edit shop, visit.seconds)
  }

  shop.choose(job)  // This gets a fresh blow, even if it's on the anvil already.
  strike(edit shop)
  marks = shop.marks else panic("it has just been struck")
  words = next_step(shop)
  report = words.cut('.').0
  is_cracked = marks.has(:crack)
  expect report.contains("dented") == (marks.has(:dent) and not is_cracked)
  expect report.contains("chipped") == (marks.has(:chip) and not is_cracked)
  if is_cracked {
    expect words == was_overheated or words == had_no_lean_core
    shop.take_new_bar()
  } else if marks.any(mark => mark != :sound) {
    expect not words.contains("held")
    expect report.contains("head") == marks[..3 * shape.columns].any(mark => mark != :sound)
    expect report.contains("blade") == marks[3 * shape.columns..].any(mark => mark != :sound)
  }

  _ = pupil.follow(edit shop)
  expect anvil_says(shop) == "It cuts {job.name} without a mark."
}

test "a chisel that's heated again isn't plunged until its whole blade is hot" {
  var shop = struck_after_straw(0, 2)
  shop.carry_to(each(Station.charcoal, Station.forge))
  wait_until(edit shop, now => next_step(now).contains("Plunge"))
  for cell, site in shape.sites {
    if shape.width(site.row) < shape.columns { expect shop.chisel.grains[cell] == :hot }
  }
}

test "an edge that has lost its carbon in the forge goes back to the charcoal" {
  var shop = new_bar(:granite)
  spend(edit shop, 16, :charcoal)
  spend(edit shop, 12, :forge)
  expect shop.chisel.carbon.amounts[edge] < 7000
  expect next_step(shop)
    == "It's hot enough, but the blade needs a longer soak in the charcoal. Water may crack it."
}

const lower_it_through = "Lower it all the way, so that it heats right through."

// A new bar, after this many presses of S.
fn lowered(presses: Int) -> Smithy {
  var shop = Smithy()
  shop.tongs.reach_for(shop.tongs.goal + vec2(0, 4 * F32(presses)))
  shop
}

test "a chisel that's partway into the charcoal is to be lowered, until its button is pressed" {
  var shop = lowered(each(6, 2, 3))
  wait_seconds(edit shop, 20)
  expect next_step(shop) == lower_it_through
  shop.carry_to(:charcoal)
  expect next_step(shop) != lower_it_through
}

test "halfway into the charcoal and then all the way, it's ready within four seconds" {
  var shop = lowered(6)
  wait_seconds(edit shop, 20)
  spend(edit shop, 4, :charcoal)
  expect next_step(shop) == either_bath
}

test "the plunge is still called short of the bottom" {
  var shop = lowered(8)
  wait_seconds(edit shop, 5)
  expect next_step(shop) == lower_it_through
  wait_seconds(edit shop, 7)
  expect next_step(shop) == either_bath
}

test "a chisel that's sent to the charcoal by its button is never to be lowered" {
  var shop = Smithy()
  shop.carry_to(:charcoal)
  for _ in 0..20 * 60 {
    expect not next_step(shop).contains("Lower")
    shop.step()
  }
}

// What's said at the bottom is the measure, since only the tongs' goal differs.
test "at any depth in the charcoal or the forge, only the advice that names that fire changes" (
  was_hardened: Bool,
  visits: [Visit; 2],
) {
  var shop = if was_hardened { hardened(:granite) } else { Smithy() }
  for visit in visits {
    hold_high(edit shop, visit.stop, visit.presses)
    wait_seconds(edit shop, visit.seconds)
    for fire in [Station.charcoal, Station.forge] { expect_advice_at_each_depth(shop, fire) }
  }
}

fn expect_advice_at_each_depth(take shop: Smithy, fire: Station) {
  shop.carry_to(fire)
  at_bottom = next_step(shop)
  expect not at_bottom.contains("Lower")
  report = if shop.marks is some(marks) and damage(marks) is some(words) { "{words} " } else { "" }
  warning = if at_bottom.ends_with("Water may crack it.") { " Water may crack it." } else { "" }
  for height in [F32(24), 28, 28.5, 48, 63.5] {
    shop.tongs.reach_for(vec2(fire.x, height))
    is_due = height > 28 and at_bottom.contains(fire.name)
    expect next_step(shop) == if is_due { "{report}{lower_it_through}{warning}" } else { at_bottom }
  }
}
