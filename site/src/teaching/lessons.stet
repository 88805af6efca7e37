// What the smith shows an apprentice. The smith only moves the tongs, and the steel does the rest.
import ../draw/lenses { Lens }
import ../rules/blow { Job }
import ../rules/film { Color }
import ../shop/station { Station }

pub table Lesson | title: Str          | job: Job {
  straw          | "Straw for granite" | :granite
  purple         | "Purple for iron"   | :iron
  one_heat       | "Blue in one heat"  | :oak
  untempered     | "No temper"         | :granite
  no_carbon      | "No charcoal"       | :iron
  too_hot        | "Too hot for water" | :granite
}

// A dip puts only the blade under.
pub type Move = into(Station) | dip(Station) | over(Station)

// What the smith waits for before going on.
pub type Cue = seconds(Int) | edge_turns(Color) | core_below(degrees: Int)

// `lens` is the one that best shows what the words are about.
pub data Stage { move: Move, until: Cue, words: Text, lens: Lens }

fn stage(move: Move, until: Cue, words: Str, lens: Lens = :surface) -> Stage {
  Stage { move, until, words, lens }
}

const show_bar = stage(:over(:charcoal), :seconds(2), "Here's a new chisel, of soft, mild steel.")

const pack = stage(
  :into(:charcoal),
  :seconds(5),
  "It has too little carbon to harden, so pack it in hot charcoal.",
)

const soak = stage(
  :into(:charcoal),
  :seconds(9),
  "Once it's red hot, carbon seeps inward through the skin. Leave the core lean.",
  lens: :carbon,
)

const quench = stage(
  :into(:water),
  :seconds(5),
  "Straight into the water, while it's still bright. The skin sets as hard as glass.",
)

const polish =
  stage(:into(:wheel), :seconds(3), "Polish off the black scale, or you'll never see the colors.")

const stop_colors = stage(
  :into(:water),
  :core_below(50),
  "There! Quench it before the colors run any farther. Cooling never takes them back.",
)

pub fn Lesson.stages(self) -> List<Stage> {
  match self {
    :straw => [
      show_bar,
      pack,
      soak,
      quench,
      polish,
      stage(
        :into(:flame),
        :edge_turns(:straw),
        "Warm the shank gently, and watch the colors creep down. Wait for straw at the edge.",
      ),
      stop_colors,
      test_blow("Cut open, it has a hard skin around a tough core."),
    ]
    :purple => [
      show_bar,
      pack,
      soak,
      stage(:into(:forge), :seconds(3), "A moment in the forge gives it a little more heat."),
      stage(
        :into(:oil),
        :core_below(120),
        "Oil draws the heat more slowly, so only the thin parts cool fast enough to harden.",
        lens: :heat,
      ),
      polish,
      stage(
        :into(:flame),
        :edge_turns(:purple),
        "Iron jars an edge, so let the straw run off the end, and wait for purple.",
      ),
      stop_colors,
      test_blow("The blade is hard, and the oil left the shank soft."),
    ]
    :one_heat => [
      show_bar,
      pack,
      soak,
      stage(:dip(:water), :seconds(5), "Here's an old trick. Dip only the blade.", lens: :heat),
      stage(:into(:wheel), :seconds(2), "Polish it, quickly."),
      stage(
        :over(:water),
        :edge_turns(:blue),
        "The heat that's left in the shank runs down and tempers the edge.",
      ),
      stop_colors,
      test_blow(
        "It was hardened and tempered in one heat. Blue is tough enough for a knot in oak."
      ),
    ]
    :untempered => [
      show_bar,
      pack,
      soak,
      quench,
      test_blow("This is why we temper. Hard steel is brittle until it has been rewarmed."),
    ]
    :no_carbon => [
      stage(
        :into(:forge),
        :seconds(9),
        "Suppose we skip the charcoal, and just get it good and hot.",
      ),
      stage(:into(:water), :seconds(5), "It was hot enough, and this is fast enough."),
      test_blow("Without carbon, no quench can harden it."),
    ]
    :too_hot => [
      show_bar,
      pack,
      soak,
      stage(
        :into(:forge),
        :seconds(10),
        "Suppose we leave it in the forge until it's far too hot.",
      ),
      stage(:into(:water), :seconds(5), "Now the water. Watch the skin crack as it sets."),
      stage(:into(:wheel), :seconds(3), "The wheel takes off the scale, but never a crack."),
      test_blow("It was overheated, so the water cracked it. Oil would have saved it."),
    ]
  }
}

fn test_blow(words: Str) -> Stage { stage(:into(:anvil), :seconds(10), words) }
