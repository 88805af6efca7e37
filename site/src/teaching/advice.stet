// What the smith tells an apprentice who has the tongs. It goes by the state of the chisel.
import ../rules/blow
import ../rules/grain { Hardened, Softness }
import ../rules/shape { edge }
import ../rules/steel { Steel }
import ../rules/stock { per_degree }
import ../rules/strength
import ../shop/smithy { Smithy }

// With this much carbon, a quench gives full hardness.
const full_carbon = 8000

// The blade is soaked well enough once the carbon has reached this cell, inside its tip.
const behind_edge =
  shape.nearest_cell(shape.Site { column: shape.columns / 2, row: shape.rows - 7 })

pub fn next_step(shop: Smithy) -> Text {
  around_edge = shop.tongs.station().medium_at(shop.place_of(edge))
  if around_edge is :oil | :water and not is_cool(shop.chisel) {
    return "Keep it in the {around_edge.name}, until it's cool right through."
  }

  is_soaked = shop.chisel.carbon.amounts[behind_edge] >= full_carbon
  match shop.chisel.grains[edge] {
    :soft(reason) if is_soaked => reheat(reason)
    :soft(_) => "The blade needs carbon. Pack it in the charcoal."
    :hot if is_soaked => "That's enough carbon, and enough heat. Plunge it in oil or water."
    :hot => "It's hot enough, but the blade needs a longer soak in the charcoal."
    :cooling(_) => "It's losing its heat. It has to cool fast now, or it won't harden."
    :hard(hardened) => temper(shop, hardened)
  }
}

fn reheat(reason: Softness) -> Text {
  cause = if reason == :too_slow { "It cooled too slowly." } else { "It has its carbon." }
  "{cause} Heat it in the forge, and then quench it."
}

fn temper(shop: Smithy, hardened: Hardened) -> Text {
  (chisel, job) = (shop.chisel, shop.job)
  if blow.hardness_at(chisel, edge) < job.hardness {
    "The edge is too soft for {job.name}. Harden it again, from the charcoal."
  } else if strength.toughness(:hard(hardened)) >= job.toughness {
    if not is_cool(chisel) {
      "That's the temper for {job.name}. Quench it!"
    } else if shop.marks is not none {
      "The edge held. Test it on something else, or take a new bar."
    } else {
      "The edge is right for {job.name}. Try it on the anvil."
    }
  } else if chisel.color(edge) == :black {
    if is_cool(chisel) {
      "The edge is hard, but brittle. Now polish it on the wheel, so that the colors show."
    } else {
      "The edge is hard, but the rest is still hot. Cool it in oil or water."
    }
  } else {
    "Warm the shank in the flame, until the edge turns {job.temper}."
  }
}

// The thin edge cools long before the core. Until every cell is this cool, heat can creep back down
// and temper it.
fn is_cool(chisel: Steel) -> Bool {
  chisel.heat.amounts.all(heat => heat / per_degree <= grain.sets_at)
}
