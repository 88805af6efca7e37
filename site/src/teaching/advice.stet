// What the smith tells an apprentice who has the tongs. It goes by the state of the chisel.
import ../rules/blow { Job, Mark }
import ../rules/grain { Hardened }
import ../rules/medium { Medium }
import ../rules/overheating
import ../rules/shape { core, edge }
import ../rules/steel { Crack, Steel }
import ../shop/smithy { Smithy }
import ../shop/station { Station }
import ../words { damage }
import ../shop/tongs

// With this much carbon, a quench gives full hardness.
const full_carbon = 8000

// The blade is soaked well enough once the carbon has reached this cell, inside its tip.
const behind_edge =
  shape.nearest_cell(shape.Site { column: shape.columns / 2, row: shape.rows - 7 })

// The edge is polished once more as it leaves the wheel. With this much heat to spare, its color
// comes back on the way to the bath.
const regrowth_degrees = 10

// The warning about water comes well before the danger, so that there's time to heed it.
const risky_ticks = overheating.overheated_ticks / 2
const risky_core = 3000

type Advice =
  | pack
  | soak_longer
  | reheat
  | heat_through(Station)
  | lower_into(Station)
  | plunge
  | hurry
  | keep_in(Medium)
  | cool_first
  | polish
  | warm_to_color
  | warm_again
  | too_fast
  | quench
  | harden_again
  | try_it
  | try_again
  | praise
  | give_up(Crack)

pub fn next_step(shop: Smithy) -> Text {
  // From the first crack, nothing is said but why it cracked.
  claim if shop.chisel.crack() is some(cause) { result == Advice.give_up(cause).words(shop.job) }
  claim if shop.chisel.is_whole() and is_water_risky(shop.chisel) {
    result.ends_with(" Water may crack it.")
  }

  advice = advise(shop)
  if advice is :give_up(_) { return advice.words(shop.job) }
  step = if is_water_risky(shop.chisel) {
    "{advice.words(shop.job, baths: "oil")} Water may crack it."
  } else {
    advice.words(shop.job)
  }

  if shop.marks is some(marks) and damage(marks) is some(report) { "{report} {step}" } else { step }
}

fn Advice.words(self, job: Job, baths: Str = "oil or water") -> Text {
  match self {
    :pack => "The blade needs carbon. Pack it in the charcoal."
    :soak_longer => "It's hot enough, but the blade needs a longer soak in the charcoal."
    :reheat => "It cooled too slowly. Heat it in the forge, and then quench it."
    :heat_through(fire) => "The edge is hot, but the core needs longer in the {fire.name}."
    :lower_into(:flame) => "Lower it all the way, so that the flame plays on the shank."
    :lower_into(_) => "Lower it all the way, so that it heats right through."
    :plunge => "That's enough carbon, and enough heat. Plunge it in {baths}."
    :hurry => "It's losing its heat. It has to cool fast now, or it won't harden."
    :keep_in(bath) => "Keep it in the {bath.name}, until it's cool right through."
    :cool_first => "The edge is hard, but the rest is still hot. Cool it in {baths}."
    :polish => "The edge is hard, but brittle. Now polish it on the wheel, so that the colors show."
    :warm_to_color => "Warm the shank in the flame, until the edge turns {job.temper.name}."
    :warm_again => "It's still brittle in places. Warm it again, all the way down in the flame."
    :too_fast => "It's heating too fast for its color."
    :quench => "That's the temper for {job.name}. Quench it!"
    :harden_again => "It's too soft for {job.name}. Harden it again, from the charcoal."
    :try_it => "The edge is right for {job.name}. Try it on the anvil."
    :try_again => "Its own heat has tempered it since. Lift it, and try the anvil again."
    :praise => "The edge held. Test it on something else, or take a new bar."
    :give_up(:overheated) => "It cracked in the water, because it was overheated. Take a new bar."
    :give_up(:no_lean_core) =>
      "It cracked in the water, because it had no lean core left. Take a new bar."
  }
}

// The fire that the words send the chisel to, or keep it in.
fn Advice.fire(self) -> Station? {
  match self {
    :pack | :soak_longer | :harden_again => Station.charcoal
    :reheat => Station.forge
    :heat_through(fire) => fire
    :warm_to_color | :warm_again => Station.flame
    else => none
  }
}

fn advise(shop: Smithy) -> Advice {
  // The smith gives up on just a cracked chisel, and so never praises one.
  spec is_whole = shop.chisel.is_whole()
  claim (result is :give_up(_)) == not is_whole

  // A chisel is praised only after a blow that marked none of its cells.
  claim if result == :praise {
    shop.marks is some(marks) and every mark in marks { mark == :sound }
  }

  // Its own heat may have changed it since, so it's praised only if a blow would leave no mark now.
  claim if result == :praise { is_sound(shop.chisel, shop.job) }

  // Such a chisel is praised, once it's cool, if its edge is hard enough.
  claim if shop.marks is some(marks)
      and (every mark in marks { mark == :sound })
      and is_sound(shop.chisel, shop.job)
      and is_cool_right_through(shop.chisel)
      and is_edge_hard_enough(shop) {
    result == :praise
  }

  // A hot chisel is kept in its bath, and is never sent to the wheel or the anvil, or praised.
  claim if is_whole and is_edge_wet(shop) and not is_cool_right_through(shop.chisel) {
    result is :keep_in(_)
  }

  claim if result is :polish | :try_it | :try_again | :praise { is_cool_right_through(shop.chisel) }

  // A soft edge that has its carbon can only have cooled too slowly, which is what the smith says.
  claim if result == :reheat { shop.chisel.grains[edge] == :soft(:too_slow) }

  // The plunge is called only when it could harden the edge, and the core is red hot too.
  claim if result == :plunge {
    min(shop.chisel.degrees(edge), shop.chisel.degrees(core)) >= grain.critical
      and shop.chisel.carbon.amounts[edge] >= grain.least_carbon
  }

  // The quench is never called while the edge shows an earlier color than the job's, unless the
  // wheel has just taken its color, and it's so hot that the color will come back.
  claim if result == :quench { has_color_or_will(shop) }

  // Black counts as a later color. So the edge must also have had the heat of the job's color since
  // it hardened, and not so much that it's too soft for the job.
  claim if result == :quench {
    is_edge_tempered_to(shop, shop.job.temper.from_degrees) and is_edge_hard_enough(shop)
  }

  // The call does come while such an edge is that hot, unless a blow would dent the chisel anyway.
  claim if is_whole
      and has_color_or_will(shop)
      and shop.chisel.degrees(edge) >= heat_of_the_call(shop)
      and is_edge_hard_enough(shop)
      and not is_edge_wet(shop)
      and not blow.strike(shop.chisel, shop.job).has(:dent) {
    result == :quench
  }

  // Any other edge that's past its heat is told that its color is behind, and only such an edge is.
  spec is_too_fast = is_edge_past_its_heat(shop) and not has_color_or_will(shop)
  claim if result == :too_fast { is_too_fast }
  claim if is_whole
      and is_too_fast
      and is_edge_hard_enough(shop)
      and not is_edge_wet(shop)
      and not blow.strike(shop.chisel, shop.job).has(:dent) {
    result == :too_fast
  }

  // An edge that's past its color's heat is never sent to the flame for more, whatever the wheel
  // has left of its color.
  claim if is_edge_past_its_heat(shop) {
    result is not (:warm_to_color | :warm_again | :lower_into(:flame))
  }

  // Nobody is sent to a fire, or kept there, who's only partway into it.
  claim if is_short_of_the_bottom(shop, :charcoal) {
    result is not (:pack | :soak_longer | :harden_again | :heat_through(:charcoal))
  }

  claim if is_short_of_the_bottom(shop, :forge) { result is not (:reheat | :heat_through(:forge)) }

  claim if is_short_of_the_bottom(shop, :flame) { result is not (:warm_to_color | :warm_again) }

  // No other chisel is to be lowered.
  claim if result is :lower_into(fire) { fire.is_fire() and is_short_of_the_bottom(shop, fire) }

  // Short of the bottom of the charcoal or the forge, the core may never get red hot. The flame
  // either stays low, or plays so near the edge that its color races.
  advice = what_it_needs(shop)
  if advice.fire() is some(fire) and is_too_high(shop, fire) { :lower_into(fire) } else { advice }
}

fn is_too_high(shop: Smithy, fire: Station) -> Bool {
  shop.tongs.destination() == fire and shop.tongs.goal.y < fire.lowest
}

// What the chisel needs next, however high in a fire it's held.
fn what_it_needs(shop: Smithy) -> Advice {
  if shop.chisel.crack() is some(cause) { return :give_up(cause) }
  around_edge = medium_at_edge(shop)
  if around_edge is :oil | :water and not shop.chisel.is_cool() { return :keep_in(around_edge) }

  // The edge is the first to take in carbon, and the first to lose it in the forge.
  carbon = shop.chisel.carbon.amounts
  is_soaked = min(carbon[edge], carbon[behind_edge]) >= full_carbon
  match shop.chisel.grains[edge] {
    :soft(_) if is_soaked => :reheat
    :soft(_) => :pack
    :hot if not is_soaked => :soak_longer
    :hot if shop.chisel.grains[core] == :hot => :plunge
    :hot => :heat_through(if shop.tongs.station() == :forge { :forge } else { :charcoal })
    :cooling(_) => :hurry
    :hard(hardened) => temper(shop, hardened)
  }
}

fn temper(shop: Smithy, hardened: Hardened) -> Advice {
  (chisel, job) = (shop.chisel, shop.job)

  // A blow's marks go when the chisel is lifted, so the smith goes by those that one would leave.
  foreseen = blow.strike(chisel, job)
  if is_too_soft(shop, foreseen) {
    :harden_again
  } else if chisel.is_cool() and not foreseen.has(:chip) {
    marks = shop.marks else return :try_it
    if marks.all(mark => mark == :sound) { :praise } else { :try_again }
  } else if has_its_temper(shop, hardened) {
    // The rest can go on tempering only while the edge is too cool for its color to run.
    is_edge_safe = chisel.degrees(edge) < job.temper.from_degrees
    if foreseen.has(:chip) and is_edge_safe { return :warm_again }
    shows_color = Int(chisel.color(edge)) >= Int(job.temper)
    if shows_color or is_fresh_from_wheel(shop) { :quench } else { :too_fast }
  } else if chisel.color(edge).from_degrees > hardened.temper {
    // This film is from before the edge hardened, and would hide the colors.
    if chisel.is_cool() { :polish } else { :cool_first }
  } else {
    :warm_to_color
  }
}

// A shank that's still hot would dent too, so only the edge is judged until every cell has set.
fn is_too_soft(shop: Smithy, foreseen: [Mark]) -> Bool {
  has_set = shop.chisel.grains.all(state => state is :soft(_) | :hard(_))
  blow.hardness_at(shop.chisel, edge) < shop.job.hardness or (has_set and foreseen.has(:dent))
}

// Whether the edge has got as far as the job's color, and has had that color's heat since it set.
// With heat to spare, it has its temper whatever color it shows.
fn has_its_temper(shop: Smithy, hardened: Hardened) -> Bool {
  wanted = shop.job.temper
  if shop.chisel.degrees(edge) >= wanted.from_degrees + regrowth_degrees { return true }
  extra = if shop.tongs.destination() == :wheel { regrowth_degrees } else { 0 }
  Int(shop.chisel.color(edge)) >= Int(wanted) and hardened.temper >= wanted.from_degrees + extra
}

// Whether the edge is at the wheel or left it within the last second, and isn't in a fire.
fn is_fresh_from_wheel(shop: Smithy) -> Bool {
  tick = shop.last_at_wheel else return false
  shop.chisel.ticks - tick <= grain.ticks_per_second
    and medium_at_edge(shop) is not (:charcoal | :forge)
}

fn is_water_risky(chisel: Steel) -> Bool {
  // Some cell of the skin has yet to set, and either it has had 2.5 seconds at 1,000 degrees in its
  // latest heat, or the core has 0.30% carbon.
  claim result == any cell in shape.skin {
    chisel.grains[cell] is :hot | :cooling(_)
      and (2 * overheating.in_latest_heat(chisel.histories[cell]) >= 5 * grain.ticks_per_second
        or chisel.carbon.amounts[core] >= 3000)
  }

  is_core_rich = chisel.carbon.amounts[core] >= risky_core
  shape.skin.any(cell => {
    is_unset = chisel.grains[cell] is :hot | :cooling(_)
    is_unset and (is_core_rich or chisel.ticks_too_hot[cell] >= risky_ticks)
  })
}

fn medium_at_edge(shop: Smithy) -> Medium { shop.tongs.station().medium_at(shop.place_of(edge)) }

// The rest are the terms that the claims use. Some look like the code above, and are kept apart
// from it so that one slip can't change both.

spec fn is_sound(chisel: Steel, job: Job) -> Bool {
  every mark in blow.strike(chisel, job) { mark == :sound }
}

spec fn is_cool_right_through(chisel: Steel) -> Bool {
  every cell in 0..shape.cell_count { chisel.degrees(cell) <= 150 }
}

spec fn is_edge_wet(shop: Smithy) -> Bool {
  shop.tongs.station() is :oil | :water and shop.place_of(edge).y > station.fill_y
}

// This goes by where the tongs are heading, so a chisel that's on its way down isn't short.
spec fn is_short_of_the_bottom(shop: Smithy, fire: Station) -> Bool {
  station.nearest(shop.tongs.goal.x) == fire and tongs.clear_y < shop.tongs.goal.y < fire.lowest
}

spec fn is_edge_hard_enough(shop: Smithy) -> Bool {
  blow.hardness_at(shop.chisel, edge) >= shop.job.hardness
}

// An edge that's still at the wheel gets the call 10 degrees later.
spec fn heat_of_the_call(shop: Smithy) -> Int {
  shop.job.temper.from_degrees + (if shop.tongs.destination() == :wheel { 10 } else { 0 })
}

spec fn is_edge_past_its_heat(shop: Smithy) -> Bool {
  shop.chisel.degrees(edge) >= shop.job.temper.from_degrees + 10
}

spec fn has_color_or_will(shop: Smithy) -> Bool {
  has_color(shop) or (is_edge_past_its_heat(shop) and has_wheel_to_blame(shop))
}

spec fn has_color(shop: Smithy) -> Bool { Int(shop.chisel.color(edge)) >= Int(shop.job.temper) }

// The forge is less than a second from the wheel, and there it's the heat that outruns the color.
spec fn has_wheel_to_blame(shop: Smithy) -> Bool {
  is_in_fire = shop.tongs.station() is :charcoal | :forge and shop.place_of(edge).y > station.fill_y
  shop.last_at_wheel is some(tick)
    and shop.chisel.ticks - tick <= grain.ticks_per_second
    and not is_in_fire
}

spec fn is_edge_tempered_to(shop: Smithy, degrees: Int) -> Bool {
  shop.chisel.grains[edge] is :hard(hardened) and hardened.temper >= degrees
}
