// Whole sessions on the page, from a new bar for granite, with just what's said along the way.
import test_tabs { BrowserTab, becomes_true, css, wait }
import ./viewer {
  cell_hue, figures, look, make_visits, open_with_new_bar, speech, verdicts, warm_until_the_call,
}

with test_tabs

test "the steps in README.md make a first sound chisel, at once or a little late" {
  set_time_limit(32m)
  delay = each(0ms, 750ms)
  tab = open_with_new_bar()
  for (button, cue) in [
    ("Charcoal", "Plunge it in oil or water."),
    ("Water", "Now polish it on the wheel"),
    ("Wheel", "Warm the shank in the flame"),
    ("Flame", "Quench it!"),
    ("Water", "Try it on the anvil."),
    ("Anvil", "The edge held."),
  ] {
    tab.click(button)
    expect becomes_true(20s, () => tab.has_text(css(".speech"), cue))
    wait(delay)
  }

  expect verdicts(tab) == ["It cuts granite without a mark."]
}

// The close-up shows the surface only once the chisel is off the anvil.
fn lift_and_look(tab: BrowserTab) {
  tab.click("Lift out")
  wait(2s)
  look(tab)
}

test "a straw edge chips on iron, and run on to purple, it cuts iron and dents on granite" {
  set_time_limit(32m)
  tab = open_with_new_bar(visits: [(:charcoal, 14), (:water, 6), (:wheel, 3)])
  warm_until_the_call(tab)
  make_visits(tab, [(:water, 5), (:anvil, 3)])
  tab.click("Iron")
  wait(2s)
  expect verdicts(tab) == ["On iron, 6 cells would chip (red)."]
  expect speech(tab)
    == ["The blade chipped. Warm the shank in the flame, until the edge turns purple."]

  warm_until_the_call(tab)
  make_visits(tab, [(:water, 5), (:anvil, 3)])
  expect verdicts(tab) == ["It cuts iron without a mark."]
  tab.click("Granite")
  wait(2s)
  expect verdicts(tab) == ["On granite, 6 cells would dent (yellow)."]
  lift_and_look(tab)
  expect cell_hue(tab, 8, 62) == :purple
}

test "a soaked chisel that's left in the air misses its plunge, and is sent to the forge" {
  set_time_limit(16m)
  tab = open_with_new_bar(visits: [(:charcoal, 14)])
  tab.click("Lift out")
  wait(4s)
  expect speech(tab) == ["That's enough carbon, and enough heat. Plunge it in oil or water."]
  wait(2.5s)
  expect speech(tab) == ["It's losing its heat. It has to cool fast now, or it won't harden."]
  wait(3.5s)
  expect speech(tab) == ["It cooled too slowly. Heat it in the forge, and then quench it."]
  tab.press("c")
  make_visits(tab, [(:forge, 2)])
  expect speech(tab) == ["The edge is hot, but the core needs longer in the forge."]
}

test "letting it cool isn't a quench, so at the call it spoils the temper" {
  set_time_limit(32m)
  tab = open_with_new_bar(visits: [(:charcoal, 14), (:water, 6), (:wheel, 3)])
  warm_until_the_call(tab)
  tab.press("c")
  expect speech(tab) == ["It's too soft for granite. Harden it again, from the charcoal."]
  look(tab)
  expect cell_hue(tab, 8, 62) == :blue
  make_visits(tab, [(:anvil, 3)])
  expect verdicts(tab) == ["On granite, 6 cells would dent (yellow)."]
}

test "a tip that's heated alone hardens in the air" {
  set_time_limit(16m)
  tab = open_with_new_bar(visits: [(:charcoal, 14)])
  tab.press("c")
  expect figures(tab)[2] == "247 HV"
  for _ in 0..3 { tab.press("s") }
  wait(2s)
  tab.press("c")
  expect figures(tab)[2] == "850 HV"
  expect tab.texts(css(".readout p")) == ["Hard, and not tempered."]
}

test "a chisel that cools on the anvil by waiting keeps the hot blow's marks, until the next blow" {
  set_time_limit(32m)
  tab = open_with_new_bar(visits: [(:charcoal, 14), (:anvil, 133)])
  expect tab.is_disabled("Let it cool")
  expect verdicts(tab) == ["On granite, 936 cells would dent (yellow)."]
  tab.click("Granite")
  wait(2s)
  expect verdicts(tab) == ["On granite, 36 cells would dent (yellow)."]
}
