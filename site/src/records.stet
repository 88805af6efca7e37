// What goes in the apprentice's notebook: recent temperatures, and the chisel's accounts.
import fields { Fields }
import ./rules/medium { Medium }
import ./rules/shape { Cell }
import ./rules/steel { Steel }

pub const entries_per_second = 5
pub const most_entries = 60 * entries_per_second

// Each entry has the temperature of every cell, so that any cell's past can be charted.
pub type Diary { entries: Deque<List<Int>> = Deque() }

// The first entry is of a new bar.
pub fn Diary.new() -> Diary {
  var diary = Diary {}
  diary.note(Steel())
  diary
}

pub fn Diary.note(edit self, chisel: Steel) {
  @entries.push_back(List.filled_by(shape.cell_count, cell => chisel.degrees(cell)))
  if @entries.size > most_entries { _ = @entries.pop_front() }
}

// This cell's temperatures over the last minute, from the oldest to the newest.
pub fn Diary.of(self, cell: Cell) -> List<Int> {
  List.filled_by(@entries.size, k => @entries[k][cell])
}

pub data Account {
  name: Text,
  heat_in: Int,
  heat_out: Int = 0,
  carbon_in: Int,
  carbon_out: Int = 0,
}

pub Account is Fields

// What the bar began with, and then its dealings with each medium that it has had any with.
pub fn accounts(chisel: Steel) -> List<Account> {
  // The rows add up to all that's in the chisel.
  claim result.sum(row => row.heat_in - row.heat_out) == chisel.heat.total()
  claim result.sum(row => row.carbon_in - row.carbon_out) == chisel.carbon.total()

  opening = Account {
    name: "New bar",
    heat_in: chisel.heat.opening,
    carbon_in: chisel.carbon.opening,
  }

  dealings = Medium.all.map(other => Account {
    name: other.label,
    heat_in: chisel.heat.gained[Int(other)],
    heat_out: chisel.heat.lost[Int(other)],
    carbon_in: chisel.carbon.gained[Int(other)],
    carbon_out: chisel.carbon.lost[Int(other)],
  })

  [opening]
    + dealings.filter(row => row.heat_in + row.heat_out + row.carbon_in + row.carbon_out > 0)
}
