import test_tabs { BrowserTab, css }
import ./helpers { fit, open_bakery, play, verdict }

with test_tabs

fn spot(tab: BrowserTab, letter: Str) -> Text? {
  tab.attribute(css(".model .is-inside", showing: letter), "transform")
}

test "a whole model follows the player's moves" {
  tab = open_bakery()
  fit(tab, "Left", "rack", 3)
  play(tab, "LLR")
  expect verdict(tab) == "Choose a part for each bay, and your model will run beside the oven."
  expect tab.count(css(".model .loaf")) == 0
  fit(tab, "Right", "chute", 2)
  expect verdict(tab)
    == "Your model fits your notes, but so do 15 other ovens. A wrong guess costs a star."
  expect tab.count(css(".line .agrees")) == 3

  // A is at the bottom of the rack with B on it, and C is at the foot of the chute.
  expect spot(tab, "A") == "translate(200.0 282.0)"
  expect spot(tab, "B") == "translate(200.0 252.0)"
  expect spot(tab, "C") == "translate(574.5 263.5)"
  expect tab.attribute(css(".model .in-left .next"), "cy") == "0"
  expect tab.count(css(".model .current.from-left")) == 1
  play(tab, "V")
  expect tab.count(css(".model .current.from-right")) == 1
  play(tab, "L RR P")
  expect verdict(tab).starts_with("Your model fits your notes, but so does 1 other oven.")
  play(tab, "VP")
  expect verdict(tab) == "Your model fits your notes, and no other oven does."
}

test "a wrong model stops at the first note that it can't explain, even in an old batch" {
  tab = open_bakery()
  play(tab, "P LL P P")
  tab.click("New batch")
  play(tab, "R")
  fit(tab, "Left", "chute", 3)
  fit(tab, "Right", "chute", 2)
  expect verdict(tab) == "In batch 1, after move 2, the oven gave B. Your model would give A."
  expect tab.texts(css(".line:has(.disagrees) .jotting")) == ["out, brown 1"]
  expect tab.count(css(".line .agrees")) == 4
  expect tab.texts(css(".moment")) == ["Batch 1, after move 2"]
  expect tab.texts(css(".model .is-inside .loaf")) == ["A", "B"]

  tab.click("Left rack")
  expect tab.count(css(".line .disagrees")) == 0
  expect tab.texts(css(".moment")) == ["Batch 2, after move 1"]
}

test "picking a line winds the model back, until the next move" {
  tab = open_bakery()
  fit(tab, "Left", "rack", 3)
  fit(tab, "Right", "chute", 2)
  play(tab, "LRL")
  tab.click(css("li:first-child .line"))
  expect tab.texts(css(".moment")) == ["Batch 1, after move 1"]
  expect tab.texts(css(".model .is-inside .loaf")) == ["A"]
  play(tab, "R")
  expect tab.texts(css(".model .is-inside .loaf")) == ["A", "B", "C", "D"]
}

test "picking the same line again lets the model catch up" {
  tab = open_bakery()
  fit(tab, "Left", "rack", 3)
  fit(tab, "Right", "chute", 2)
  play(tab, "LRL")
  for expected in ["Batch 1, after move 1", "Batch 1, after move 3"] {
    tab.click(css("li:first-child .line"))
    expect tab.texts(css(".moment")) == [expected]
  }
}
