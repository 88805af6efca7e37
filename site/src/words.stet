// What the page says about a cell and about a test blow.
import ./rules/blow { Job, Mark }
import ./rules/grain { Grain }

pub fn describe(state: Grain) -> Text {
  match state {
    :soft(:never_hot) => "Soft: it has never been hot enough."
    :soft(:too_slow) => "Soft: it cooled too slowly."
    :soft(:too_lean) => "Soft and tough: it had too little carbon."
    :hot => "Hot enough to take in carbon, or to quench."
    :cooling(_) => "Cooling, and it hasn't set yet."
    :hard(steel) if steel.temper == grain.sets_at => "Hard, and not tempered."
    :hard(steel) => "Hardened, then tempered at {steel.temper} °C."
  }
}

pub fn verdict(marks: [Mark], job: Job) -> Text {
  chips = marks.count(mark => mark == :chip)
  dents = marks.count(mark => mark == :dent)
  match (chips, dents) {
    (0, 0) => "It cuts {job.name} without a mark."
    (_, 0) => "On {job.name}, {chips.with_noun("cell", "cells")} would chip (red)."
    (0, _) => "On {job.name}, {dents.with_noun("cell", "cells")} would dent (yellow)."
    else => "On {job.name}, {chips} would chip (red) and {dents} would dent (yellow)."
  }
}

expect verdict([:sound], :oak) == "It cuts oak without a mark."
expect verdict([:chip, :sound], :iron) == "On iron, 1 cell would chip (red)."

expect verdict([:dent, :chip, :dent], :oak)
  == "On oak, 1 would chip (red) and 2 would dent (yellow)."
