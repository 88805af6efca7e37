// What the page says about a cell and about a test blow.
import ./rules/blow { Job, Mark }
import ./rules/grain { Grain }
import ./rules/shape { Cell }
import ./rules/steel { Steel }

// Why this cell is hard or soft, and then what's wrong with it.
pub fn reason(chisel: Steel, cell: Cell) -> Text {
  state = chisel.grains[cell]
  if chisel.is_cracked(cell) { return "{describe(state)} It's cracked." }
  if chisel.is_overheated(cell) and state is :hot { return "{describe(state)} It's overheated." }
  describe(state)
}

fn describe(state: Grain) -> Text {
  match state {
    :soft(:never_hot) => "Soft: it has never been hot enough."
    :soft(:too_slow) => "Soft: it cooled too slowly."
    :soft(:too_lean) => "Soft and tough: it had too little carbon."
    :hot => "Hot enough to take in carbon, or to quench."
    :cooling(_) => "Cooling, and it hasn't set yet."
    :hard(steel) if steel.temper == grain.sets_at => "Hard, and not tempered."
    :hard(steel) => "Hardened, then tempered at {steel.temper} °C."
  }
}

test describe {
  :soft(:never_hot) => "Soft: it has never been hot enough."
  :soft(:too_slow)  => "Soft: it cooled too slowly."
  :soft(:too_lean)  => "Soft and tough: it had too little carbon."
  :hot              => "Hot enough to take in carbon, or to quench."
  :cooling(9)       => "Cooling, and it hasn't set yet."
  :hard(grain.Hardened { carbon: 8000, slow_ticks: 9, temper: 150 }) => "Hard, and not tempered."
  :hard(grain.Hardened { carbon: 8000, slow_ticks: 9, temper: 151 }) => "Hardened, then tempered at 151 °C."
}

// This rounds down, so that a cell that's just short of carbon doesn't read as having enough.
pub fn percent(carbon: Int) -> Text { "{(F64(carbon / 100) / 100.0).to_fixed(2)}%" }

expect [0, 99, 1800, 10_999, 11_000].map(percent) == ["0.00%", "0.00%", "0.18%", "1.09%", "1.10%"]

test "a figure for carbon is enough to harden just when the cell's carbon is" {
  for carbon in 0..=11_000 {
    shown = percent(carbon).strip_suffix("%")?.to_float() else panic("it isn't a percentage")
    expect (shown >= 0.35) == (carbon >= grain.least_carbon)
  }
}

pub fn verdict(marks: [Mark], job: Job) -> Text {
  claim result.starts_with("It cuts") == every mark in marks { mark == :sound }

  cracks = marks.count(mark => mark == :crack)
  if cracks > 0 {
    return "On {job.name}, it would snap: {cracks.with_noun("cell is", "cells are")} cracked."
  }

  chips = marks.count(mark => mark == :chip)
  dents = marks.count(mark => mark == :dent)
  match (chips, dents) {
    (0, 0) => "It cuts {job.name} without a mark."
    (_, 0) => "On {job.name}, {chips.with_noun("cell", "cells")} would chip (red)."
    (0, _) => "On {job.name}, {dents.with_noun("cell", "cells")} would dent (yellow)."
    else => "On {job.name}, {chips} would chip (red) and {dents} would dent (yellow)."
  }
}

expect verdict([:sound], :oak) == "It cuts oak without a mark."
expect verdict([:chip, :sound], :iron) == "On iron, 1 cell would chip (red)."

expect verdict([:dent, :chip, :dent], :oak)
  == "On oak, 1 would chip (red) and 2 would dent (yellow)."

expect verdict([:chip, :crack, :dent], :iron) == "On iron, it would snap: 1 cell is cracked."
expect verdict([:crack, :sound, :crack], :oak) == "On oak, it would snap: 2 cells are cracked."

pub data Banner { text: Text, is_pass: Bool }

// What the anvil says of a chisel that got these marks, and may have changed since.
pub fn banner(marks: [Mark], chisel: Steel, job: Job) -> Banner {
  // It passes just the chisel that the blow left unmarked, and that another would leave unmarked.
  claim result.is_pass
    == ((every mark in marks { mark == :sound })
      and (every mark in blow.strike(chisel, job) { mark == :sound }))
  claim result.text.starts_with("It cuts") == result.is_pass

  // A cracked chisel never passes, whatever marks it's given.
  claim if result.is_pass { chisel.is_whole() }

  was_sound = marks.all(mark => mark == :sound)
  is_sound = blow.strike(chisel, job).all(mark => mark == :sound)
  text = match (was_sound, is_sound) {
    (true, false) => "The blow left no mark, but its own heat has spoiled it since."
    else => verdict(marks, job)
  }

  Banner { text, is_pass: was_sound and is_sound }
}

// What a blow did and where, with the dents first. A crack is the water's doing, and isn't told
// here.
pub fn damage(marks: [Mark]) -> Text? {
  claim (result is none) == every mark in marks { mark is :sound | :crack }

  match (parts_with(marks, :dent), parts_with(marks, :chip)) {
    (some(dented), some(chipped)) => "The {dented} dented, and the {chipped} chipped."
    (some(dented), none) => "The {dented} dented."
    (none, some(chipped)) => "The {chipped} chipped."
    (none, none) => none
  }
}

// The head is the rows that the hammer jars, and all the rest counts as the blade.
fn parts_with(marks: [Mark], mark: Mark) -> Text? {
  head_cells = blow.head_rows * shape.columns
  match (marks[..head_cells].has(mark), marks[head_cells..].has(mark)) {
    (true, true) => "head and the blade"
    (true, false) => "head"
    (false, true) => "blade"
    (false, false) => none
  }
}
