// What a screen reader is told of the oven and of the model.
import test_tabs { BrowserTab, css }
import ./helpers { assemble, fit, open_bakery, play }
import ./rules/blueprint { Blueprint, chute, rack }

with test_tabs

fn label(tab: BrowserTab, picture: Str) -> Text { tab.name_of(css(picture)) }

const walled = "A brick oven, with two doors, a lever and an exit"

test "the open oven's label, and a running model's, give each loaf's brownness and the exit's side" {
  tab = open_bakery()
  fit(tab, "Left", "rack", 3)
  fit(tab, "Right", "chute", 2)
  is_matched = each(false, true)
  if is_matched { tab.click("This is the oven") }
  picture = if is_matched { ".bakehouse" } else { ".model" }
  play(tab, "LR")
  expect label(tab, picture)
    == "Flap. Left: a rack that holds 3, with A at brownness 1, and A next. Right: a chute that holds 2, with B at brownness 0, and B next. The exit is open to the left."
  play(tab, "V")
  expect label(tab, picture)
    == "Flap. Left: a rack that holds 3, with A at brownness 2, and A next. Right: a chute that holds 2, with B at brownness 1, and B next. The exit is open to the right."
  expect (label(tab, ".bakehouse") == walled) == not is_matched
}

test "a rocker's label gives the side that the next swing takes from" {
  tab = open_bakery(address: "/?oven=8")
  assemble(tab, Blueprint(:rocker, rack(3), chute(4), middle: rack(2)))
  tab.click("This is the oven")
  play(tab, "LR")
  expect label(tab, ".bakehouse")
    == "Rocker. Left: a rack that holds 3, with A at brownness 1, and A next. Middle: a rack that holds 2. Right: a chute that holds 4, with B at brownness 0, and B next. The exit is open to the middle. The next swing takes from the left."
  play(tab, "V")
  expect label(tab, ".bakehouse")
    == "Rocker. Left: a rack that holds 3. Middle: a rack that holds 2, with A at brownness 2, and A next. Right: a chute that holds 4, with B at brownness 1, and B next. The exit is open to the middle. The next swing takes from the right."
}
