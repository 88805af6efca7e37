// Steps and questions for the tests that open the page.
import shading { Rgb }
import test_tabs { BrowserTab, becomes_true, css, open_blank_tab, wait }
import ./shop/station { Station }

// Without a GPU, no time passes in the smithy. With one, software draws slowly, so the tab gets few
// frames, and draws only when a test looks.
pub fn open_smithy(
  width: Int = 1000,
  height: Int = 700,
  has_touch_screen: Bool = false,
  has_gpu: Bool = true,
) -> BrowserTab {
  tab = open_blank_tab()
  if has_touch_screen { tab.add_touch_screen() }
  tab.resize(width, height)
  if has_gpu {
    tab.add_gpu()
    tab.set_frame_rate(4)
  }

  tab.visit("/")
  if has_gpu { tab.set_gpu_drawing(false) }
  tab
}

// A new bar for granite, after this many seconds at each of these stations.
pub fn open_with_new_bar(
  visits: [(Station, Int)] = [],
  has_touch_screen: Bool = false,
) -> BrowserTab {
  tab = open_smithy(has_touch_screen: has_touch_screen)

  // Once the frames have begun, each second is a whole number of them.
  wait(1s)
  tab.click("New bar")
  make_visits(tab, visits)
  tab
}

pub fn make_visits(tab: BrowserTab, visits: [(Station, Int)]) {
  for (stop, seconds) in visits {
    tab.click(stop.label)
    wait(1s * seconds)
  }
}

pub fn warm_until_the_call(tab: BrowserTab) {
  tab.click("Flame")
  expect becomes_true(60s, () => tab.has_text(css(".speech"), "Quench it!"))
}

pub fn speech(tab: BrowserTab) -> List<Text> { tab.texts(css(".speech")) }

pub fn verdicts(tab: BrowserTab) -> List<Text> { tab.texts(css(".verdict")) }

// The ringed cell's heat, carbon and hardness.
pub fn figures(tab: BrowserTab) -> List<Text> { tab.texts(css(".readout dd")) }

pub fn lens_shown(tab: BrowserTab) -> List<Text> {
  tab.texts(css(`.inspector [role="tab"][aria-selected="true"]`))
}

// The labels of the buttons that are pressed in, among those of one group.
pub fn pressed(tab: BrowserTab, group: Str) -> List<Text> {
  tab.texts(css(`[aria-label="` + group + `"] [aria-pressed="true"]`))
}

// The station that the chisel is being lowered into, if any.
pub fn destinations(tab: BrowserTab) -> List<Text> { pressed(tab, "Carry the chisel to") }

pub fn look(tab: BrowserTab) {
  tab.set_gpu_drawing(true)
  wait(500ms)
  tab.set_gpu_drawing(false)
}

// The pixel of the wide picture that shows this place in the room.
pub fn room_pixel(tab: BrowserTab, x: F64, y: F64) -> (F64, F64) {
  bounds = tab.bounding_box(css("#room"))
  scale = min(bounds.width / 208.0, bounds.height / 108.0)
  (bounds.width / 2.0 + (x - 104.0) * scale, bounds.height + (y - 108.0) * scale)
}

pub type Hue = dark | gray | white | red | orange | yellow | green | blue | purple

pub fn hue_at(tab: BrowserTab, canvas: Str, x: F64, y: F64) -> Hue {
  color = tab.color_at(css(canvas), x, y)
  hue_of(color.r, color.g, color.b)
}

// The hue that a screen would show for a shader's color.
pub fn hue_of_light(light: Rgb) -> Hue {
  hue_of(on_screen(light.r), on_screen(light.g), on_screen(light.b))
}

fn on_screen(light: F32) -> Int {
  (F64(light).tanh().pow(1.0 / 2.2) * 255.0).to_int_clamped(0, 255)
}

// What a person would call the color of a pixel.
fn hue_of(r: Int, g: Int, b: Int) -> Hue {
  (high, low) = (max(r, max(g, b)), min(r, min(g, b)))
  if high < 75 { return :dark }
  if (high - low) * 4 < high {
    return if high > 160 { :white } else { :gray }
  }

  if high == b {
    return if r > g + 20 { :purple } else { :blue }
  }

  if high == g { return :green }
  match (g - b) * 100 / (high - low) {
    62..=100 => :yellow
    25..=61 => :orange
    else => :red
  }
}

pub fn room_hue(tab: BrowserTab, x: F64, y: F64) -> Hue {
  (left, top) = room_pixel(tab, x, y)
  hue_at(tab, "#room", left, top)
}

// This looks for the tongs' brass pivot, where it is when they hold the chisel lifted out.
pub fn shows_tongs_raised_at(tab: BrowserTab, x: F32) -> Bool {
  room_hue(tab, F64(x), 18.1) == :orange
}

// The hue of the close-up, at the middle of the cell in this column and row.
pub fn cell_hue(tab: BrowserTab, column: Int, row: Int) -> Hue {
  (left, top) = cell_pixel(tab, column, row)
  hue_at(tab, "#close-up", left, top)
}

// The close-up is 80 cells high, and is centered on the chisel.
pub fn cell_pixel(tab: BrowserTab, column: Int, row: Int) -> (F64, F64) {
  bounds = tab.bounding_box(css("#close-up"))
  scale = bounds.height / 80.0
  (bounds.width / 2.0 + (F64(column) - 8.5) * scale, (F64(row) + 8.5) * scale)
}

// A whole drag with the mouse, which is let go at this place in the room.
pub fn drag_and_drop(tab: BrowserTab, x: F64, y: F64) {
  (left, top) = room_pixel(tab, x, y)
  tab.point_at(css("#room"), 60.0, 200.0)
  tab.pointer_down()
  tab.point_at(css("#room"), left, top)
  tab.pointer_up()
}
