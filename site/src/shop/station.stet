// Where things are in the smithy, in the units of the picture. x runs right, and y runs down.
import shading { Vec2, vec2 }
import ../rules/medium { Medium }
import ../rules/shape

pub const room: Vec2 = vec2(208, 108)
pub const bench_y: F32 = 96

pub const cell_size: F32 = 0.45
pub const chisel_size: Vec2 = vec2(F32(shape.columns), F32(shape.rows)) * cell_size

// The coals, the oil and the water all come up to this height.
pub const fill_y: F32 = 62
pub const flame_y: F32 = 64
pub const flame_reach: F32 = 4.5
pub const wheel_y: F32 = 73
pub const wheel_radius: F32 = 12.5

// This is the top of the block that lies on the anvil.
pub const block_y: F32 = 71

// Above `open_air_y` there's only air, at every station. A chisel whose head is no lower than
// `raised_y` hangs wholly in it.
pub const open_air_y: F32 = 58
pub const raised_y: F32 = 29

claim open_air_y < fill_y
  and open_air_y < flame_y - flame_reach
  and open_air_y < wheel_y - wheel_radius

claim raised_y + chisel_size.y < open_air_y

// `lowest` is how far down the chisel's head can go at the station.
pub table Station | label: Str | x: F32 | lowest: F32 {
  charcoal        | "Charcoal" | 18     | 64
  forge           | "Forge"    | 48     | 64
  oil             | "Oil"      | 77     | 64
  water           | "Water"    | 102    | 64
  flame           | "Flame"    | 130    | 56
  wheel           | "Wheel"    | 159    | 64
  anvil           | "Anvil"    | 188    | block_y - chisel_size.y
}

pub spec fn Station.is_fire(self) -> Bool { self is :charcoal | :forge | :flame }

pub fn nearest(x: F32) -> Station {
  var best = Station.charcoal
  for other in Station.all {
    if (other.x - x).abs() < (best.x - x).abs() { best = other }
  }

  best
}

// What's at this place, for a chisel that's at this station or above it.
pub fn Station.medium_at(self, at: Vec2) -> Medium {
  // A station has only its own medium, and air.
  claim result == :air or result.name == @name
  claim if result == :wheel { is_on_wheel(at) }

  match self {
    :charcoal if at.y > fill_y => :charcoal
    :forge if at.y > fill_y => :forge
    :oil if at.y > fill_y => :oil
    :water if at.y > fill_y => :water
    :flame if (at.y - flame_y).abs() < flame_reach => :flame
    :wheel if (at - vec2(@x, wheel_y)).length() < wheel_radius => :wheel
    else => :air
  }
}

pub spec fn is_on_wheel(at: Vec2) -> Bool {
  (at - vec2(Station.wheel.x, wheel_y)).length() < wheel_radius
}

// The center of a cell, given where the middle of the chisel's head is.
pub fn place_of(site: shape.Site, head: Vec2) -> Vec2 {
  head + vec2(F32(site.column - shape.columns / 2) + 0.5, F32(site.row) + 0.5) * cell_size
}

// A raised chisel has no cell below the open air.
pub proof fn hangs_above_everything(cell: shape.Cell, head: Vec2) {
  claim head.y > raised_y or not (place_of(shape.sites[cell], head).y > open_air_y)

  prove 0 <= shape.sites[cell].row < shape.rows
}
