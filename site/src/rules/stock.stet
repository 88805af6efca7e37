// A quantity that's spread over the chisel in whole units, with an account of all that has come and
// gone. Heat is one stock, and carbon is another.
import ./medium { Medium }
import ./shape { Cell, Link, cell_count }

pub const rate_scale = 10_000

// This many units of heat warm one cell by a degree.
pub const per_degree = 1000

// No medium is hotter than 1,100 degrees.
pub type Amount = Int where 0 <= it <= 1100 * per_degree

// At most half of a difference moves at once, so a flow can level two cells but not reverse them.
pub type Rate = Int where 0 <= it <= rate_scale / 2

// `gained` and `lost` have an entry for each medium.
pub type Stock {
  pub readonly amounts: List<Amount>,
  pub readonly opening: Int,
  pub readonly gained: List<Int>,
  pub readonly lost: List<Int>,
}
  claim @amounts.size == cell_count
  claim @gained.size == Medium.all.size and @lost.size == Medium.all.size
  claim every k in 0..Medium.all.size { @gained[k] >= 0 and @lost[k] >= 0 }
  // Every unit was there at the start, or is on the books.
  claim @amounts.sum(amount => Int(amount)) == @opening + @gained.sum() - @lost.sum()

pub fn Stock.new(in_each_cell: Amount) -> Stock {
  claim every amount in result.amounts { amount == in_each_cell }

  Stock {
    amounts: List.filled(cell_count, in_each_cell),
    opening: cell_count * in_each_cell,
    gained: List.filled(Medium.all.size, 0),
    lost: List.filled(Medium.all.size, 0),
  }
}

pub fn Stock.total(self) -> Int {
  claim result == @opening + @gained.sum() - @lost.sum()

  @amounts.sum(amount => Int(amount))
}

// Moves part of the difference between two neighbors from the fuller to the emptier. Inlining it
// lets a loop over the links check just once that the amounts aren't shared.
pub inline fn Stock.share(edit self, link: Link, rate: Rate) {
  spec a = old @amounts[link.first]
  spec b = old @amounts[link.second]
  claim @amounts[link.first] + @amounts[link.second] == a + b
  claim (@amounts[link.first] - a).abs() == (a - b).abs() * rate / rate_scale
  claim if a >= b { a >= @amounts[link.first] >= @amounts[link.second] >= b }
  claim if a <= b { a <= @amounts[link.first] <= @amounts[link.second] <= b }
  claim every other in 0..cell_count {
    other == link.first or other == link.second or @amounts[other] == old @amounts[other]
  }

  claim @opening == old @opening and @gained == old @gained and @lost == old @lost

  flow = (@amounts[link.first] - @amounts[link.second]) * rate / rate_scale
  @amounts[link.first] -= flow
  @amounts[link.second] += flow
}

// Brings a cell part of the way to a medium's level, and books the change to that medium.
pub fn Stock.exchange(edit self, cell: Cell, medium: Medium, level: Amount, rate: Rate) {
  spec before = old @amounts[cell]
  claim min(before, level) <= @amounts[cell] <= max(before, level)
  claim (@amounts[cell] - before).abs() == (level - before).abs() * rate / rate_scale
  claim @gained[Int(medium)] == old @gained[Int(medium)] + max(@amounts[cell] - before, 0)
  claim @lost[Int(medium)] == old @lost[Int(medium)] + max(before - @amounts[cell], 0)
  claim every other in 0..cell_count { other == cell or @amounts[other] == old @amounts[other] }
  claim every k in 0..Medium.all.size {
    k == Int(medium) or (@gained[k] == old @gained[k] and @lost[k] == old @lost[k])
  }

  claim @opening == old @opening

  flow = (level - @amounts[cell]) * rate / rate_scale
  @amounts[cell] += flow
  if flow > 0 { @gained[Int(medium)] += flow } else { @lost[Int(medium)] -= flow }
}

// This shows the prover that a Stock can exist, which a claim about the page's vars needs.
pub spec fn some_stock() -> Stock {
  no_entries = range_list(0, Medium.all.size).map(_ => 0)
  Stock {
    amounts: range_list(0, cell_count).map(_ => 0),
    opening: 0,
    gained: no_entries,
    lost: no_entries,
  }
}
