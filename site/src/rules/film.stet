// The film of oxide that gives warm steel its colors.
import ./medium { Medium }
import ./stock { Amount, per_degree }

// A film's thickness is written as the heat that would grow it, so 225 degrees' worth is straw.
pub type Film = Amount

pub table Color | from_degrees: Int {
  bright        | 0
  straw         | 205
  bronze        | 245
  purple        | 265
  blue          | 290
  gray          | 345
  black         | 480
}

// A film takes about this many ticks to catch up with a rise in heat.
const growth_ticks = 24

// The film after one more tick. Only the wheel can take any of it away.
pub fn after(film: Film, heat: Amount, medium: Medium) -> Film {
  claim if medium != :wheel { film <= result <= max(film, heat) }

  match medium {
    :wheel => 0
    :oil | :water => film
    else => if heat > film { film + (heat - film) / growth_ticks } else { film }
  }
}

pub fn color(film: Film) -> Color {
  Color.all.last_where(color => color.from_degrees * per_degree <= film)
    else panic("bright starts at 0")
}

pub proof fn thicker_is_never_an_earlier_color(thinner: Film, thicker: Film) {
  claim if thinner <= thicker { Int(color(thinner)) <= Int(color(thicker)) }
}
