// Steps and questions for the tests that open the page.
import shading { Rgb }
import test_tabs { BrowserTab, css, open_blank_tab, wait }

// Software draws slowly, so the tab gets few frames, and draws only when a test looks.
pub fn open_smithy(has_touch_screen: Bool = false) -> BrowserTab {
  tab = open_blank_tab()
  if has_touch_screen { tab.add_touch_screen() }
  tab.add_gpu()
  tab.resize(1000, 700)
  tab.set_frame_rate(4)
  tab.visit("/")
  tab.set_gpu_drawing(false)
  tab
}

pub fn look(tab: BrowserTab) {
  tab.set_gpu_drawing(true)
  wait(500ms)
  tab.set_gpu_drawing(false)
}

// The pixel of the wide picture that shows this place in the room.
pub fn room_pixel(tab: BrowserTab, x: F64, y: F64) -> (F64, F64) {
  bounds = tab.bounding_box(css("#room"))
  scale = min(bounds.width / 208.0, bounds.height / 108.0)
  (bounds.width / 2.0 + (x - 104.0) * scale, bounds.height + (y - 108.0) * scale)
}

pub type Hue = dark | gray | white | red | orange | yellow | green | blue | purple

pub fn hue_at(tab: BrowserTab, canvas: Str, x: F64, y: F64) -> Hue {
  color = tab.color_at(css(canvas), x, y)
  hue_of(color.r, color.g, color.b)
}

// The hue that a screen would show for a shader's color.
pub fn hue_of_light(light: Rgb) -> Hue {
  hue_of(on_screen(light.r), on_screen(light.g), on_screen(light.b))
}

fn on_screen(light: F32) -> Int {
  (F64(light).tanh().pow(1.0 / 2.2) * 255.0).to_int_clamped(0, 255)
}

// What a person would call the color of a pixel.
fn hue_of(r: Int, g: Int, b: Int) -> Hue {
  (high, low) = (max(r, max(g, b)), min(r, min(g, b)))
  if high < 75 { return :dark }
  if (high - low) * 4 < high {
    return if high > 160 { :white } else { :gray }
  }

  if high == b {
    return if r > g + 20 { :purple } else { :blue }
  }

  if high == g { return :green }
  match (g - b) * 100 / (high - low) {
    62..=100 => :yellow
    25..=61 => :orange
    else => :red
  }
}

pub fn room_hue(tab: BrowserTab, x: F64, y: F64) -> Hue {
  (left, top) = room_pixel(tab, x, y)
  hue_at(tab, "#room", left, top)
}

// The hue of the close-up, at the middle of the cell in this column and row.
pub fn cell_hue(tab: BrowserTab, column: Int, row: Int) -> Hue {
  (left, top) = cell_pixel(tab, column, row)
  hue_at(tab, "#close-up", left, top)
}

// The close-up is 80 cells high, and is centered on the chisel.
pub fn cell_pixel(tab: BrowserTab, column: Int, row: Int) -> (F64, F64) {
  bounds = tab.bounding_box(css("#close-up"))
  scale = bounds.height / 80.0
  (bounds.width / 2.0 + (F64(column) - 8.5) * scale, (F64(row) + 8.5) * scale)
}

pub fn drag_to(tab: BrowserTab, x: F64, y: F64) {
  (left, top) = room_pixel(tab, x, y)
  tab.point_at(css("#room"), 60.0, 200.0)
  tab.pointer_down()
  tab.point_at(css("#room"), left, top)
  tab.pointer_up()
}
