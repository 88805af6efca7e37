// The things that can surround a cell of the chisel.

// Each medium pulls the skin toward its own temperature and its own carbon, in parts per million.
// A rate is how many ten-thousandths of the difference cross the surface at one time.
pub table Medium | label: Str | degrees: Int | heat_rate: Int | carbon: Int | carbon_rate: Int {
  air            | "Air"      | 20           | 6              | 0           | 10
  charcoal       | "Charcoal" | 930          | 260            | 11_000      | 900
  forge          | "Forge"    | 1050         | 170            | 0           | 30
  oil            | "Oil"      | 40           | 190            | 0           | 0
  water          | "Water"    | 20           | 2200           | 0           | 0
  flame          | "Flame"    | 760          | 120            | 0           | 0
  wheel          | "Wheel"    | 20           | 6              | 0           | 0
}

pub spec fn Medium.is_fire(self) -> Bool { self is :charcoal | :forge | :flame }
