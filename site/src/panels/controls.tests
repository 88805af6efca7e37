// Without a GPU no time passes in the smithy, so these tests see just what each control asks for.
import test_tabs { BrowserTab, css, open_tab }
import ../viewer { destinations, pressed, speech }

with test_tabs

fn is_paused(tab: BrowserTab) -> Bool { tab.attribute("Pause", "aria-pressed") == "true" }

test "each station has its own button and its own key" {
  tab = open_tab("/")
  expect destinations(tab) == []
  for k, label in ["Charcoal", "Forge", "Oil", "Water", "Flame", "Wheel", "Anvil"] {
    tab.click(label)
    expect destinations(tab) == [label]
    tab.click("Lift out")
    expect destinations(tab) == []
    tab.press("{k + 1}")
    expect destinations(tab) == [label]
    tab.press("l")
    expect destinations(tab) == []
  }
}

test "S lowers the chisel a little, and W raises it as much" {
  tab = open_tab("/")
  tab.press("s")
  expect destinations(tab) == []
  tab.press("s")
  expect destinations(tab) == ["Charcoal"]
  tab.press("w")
  expect destinations(tab) == []
}

test "the button and the key both pause and go on, and leave the smith the tongs" {
  tab = open_tab("/")
  expect not is_paused(tab)
  tab.press("p")
  expect is_paused(tab)
  tab.click("Pause")
  expect not is_paused(tab)
  expect pressed(tab, "Lessons") == ["Straw for granite"]
}

test "any order takes the tongs from the smith, and ends a pause" {
  tab = open_tab("/")
  for order in ["Oil", "Lift out", "New bar", "Oak", "3", "l", "w", "s", "n"] {
    tab.click("No temper")
    tab.click("Pause")
    expect pressed(tab, "Lessons") == ["No temper"] and is_paused(tab)
    if order.size == 1 { tab.press(order) } else { tab.click(order) }
    expect pressed(tab, "Lessons") == [] and not is_paused(tab)
    expect speech(tab) == ["The blade needs carbon. Pack it in the charcoal."]
  }
}

test "a cool chisel can't be left to cool, so C neither takes the tongs nor ends a pause" {
  tab = open_tab("/")
  tab.click("Pause")
  expect tab.is_disabled("Let it cool")
  tab.press("c")
  expect pressed(tab, "Lessons") == ["Straw for granite"] and is_paused(tab)

  tab.click("New bar")
  tab.click("Forge")
  before = tab.screen()
  tab.press("c")
  expect tab.is_disabled("Let it cool") and tab.screen() == before
}

test "the button for cooling comes after the one for lifting, and its key is listed" {
  tab = open_tab("/")
  tab.click("New bar")
  expect tab.texts(css(".toolbar button"))[..3] == ["Lift out", "Let it cool", "New bar"]
  tab.press("?")
  entry = tab.texts(css("dialog dt")).find("Let it cool") else panic("it isn't listed")
  expect tab.texts(css("dialog dd"))[entry] == "C"
}

test "a lesson chooses its job, and a new bar keeps the job that was chosen" {
  tab = open_tab("/")
  expect pressed(tab, "Test it on") == ["Granite"]
  tab.click("Purple for iron")
  expect pressed(tab, "Test it on") == ["Iron"]
  tab.click("Oak")
  tab.click("New bar")
  expect pressed(tab, "Test it on") == ["Oak"]
}

test "the list of keys opens at its top, even in a short window" {
  tab = open_tab("/")
  tab.resize(910, 500)
  tab.press("?")
  expect tab.bounding_box(css("dialog h2")).y >= tab.bounding_box(css("dialog")).y
  tab.click("Close")
  expect tab.count(css("dialog")) == 0
}
