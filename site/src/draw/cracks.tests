import test_tabs { BrowserTab, css, role, wait }
import ../rules/treatments { cracked_cells }
import ../shop/handling { after_visits }
import ../viewer { Hue, cell_pixel, hue_at, look, open_smithy, room_pixel, speech, verdicts }

fn overheated(seconds: Int) -> Steel {
  after_visits([(:charcoal, 14), (:forge, seconds), (:water, 6)]).chisel
}

test "a line starts in each cracked cell and in no other, and there's a long one close by" {
  chisel = overheated(each(3, 6, 10))
  all = lines(chisel)
  expect all.map(line => line.cell).sorted() == cracked_cells(chisel).map(cell => Int(cell))
  for line in all {
    site = shape.sites[line.cell]
    expect (line.from - vec2(F32(site.column) - 8.5, F32(site.row) + 0.5)).length() < 0.51
    expect all.any(other => other.is_long and (other.from.y - line.from.y).abs() < 9)
  }
}

test "a long line from any cell of the skin is mostly on the steel, and is jagged" {
  for cell in shape.skin {
    line = line_from(cell, is_long: true)
    corners = List.filled_by(zigzags, k => corner(line, k + 1))
    expect corners.count(at => cells.outline(at) < 0) >= 2
    expect corners.all(at => stroke(at, line.from, line.to, 0) > 0.25)
  }
}

// The hues within two pixels above and below this one.
fn hues_near(tab: BrowserTab, canvas: Str, pixel: (F64, F64)) -> List<Hue> {
  List.filled_by(5, k => hue_at(tab, canvas, pixel.0, pixel.1 + F64(k - 2)))
}

fn close_up_hues(tab: BrowserTab, at: Vec2) -> List<Hue> {
  (corner_cell, next) = (cell_pixel(tab, 0, 0), cell_pixel(tab, 1, 1))
  scale = next.0 - corner_cell.0
  pixel = (corner_cell.0 + F64(at.x + 8.5) * scale, corner_cell.1 + F64(at.y - 0.5) * scale)
  hues_near(tab, "#close-up", pixel)
}

// The chisel hangs at the height of carrying, above the station that's at `x`.
fn room_hues(tab: BrowserTab, x: F64, at: Vec2) -> List<Hue> {
  hues_near(tab, "#room", room_pixel(tab, x + F64(at.x * cell_size), 24.0 + F64(at.y * cell_size)))
}

test "a crack shows on black scale and bright steel, in the room and through every lens"
    with test_tabs {
  set_time_limit(32m)
  line = lines(overheated(10)).first_where(line => line.is_long and 18 < line.from.y < 28)
    else panic("the shank has no long line")
  at = corner(line, 2).mix(corner(line, 3), 0.5)

  tab = open_smithy()
  for (button, seconds) in [("Charcoal", 14), ("Forge", 10), ("Water", 6), ("Lift out", 3)] {
    tab.click(button)
    wait(1s * seconds)
  }

  expect tab.texts(css(".readout p")) == ["Hard, and not tempered. It's cracked."]
  look(tab)
  expect close_up_hues(tab, at).has(:white) and room_hues(tab, 102.0, at).has(:white)

  tab.click("Wheel")
  wait(3s)
  tab.click("Lift out")
  for lens in ["Heat", "Carbon", "Cut open", "Surface"] {
    tab.click(role(:tab, lens))
    wait(1s)
    look(tab)
    hues = close_up_hues(tab, at)
    expect hues.has(:dark) and hues.has(:white)
  }

  expect room_hues(tab, 159.0, at).has(:dark)

  tab.click("Anvil")
  wait(3s)
  expect verdicts(tab) == ["On granite, it would snap: 144 cells are cracked."]
  expect tab.count(css(".verdict.sound")) == 0
  expect speech(tab) == ["It cracked in the water, because it was overheated. Take a new bar."]

  tab.click("New bar")
  look(tab)
  expect not close_up_hues(tab, at).has(:dark) and not room_hues(tab, 18.0, at).has(:dark)
}
