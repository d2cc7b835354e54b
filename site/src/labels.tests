// What a screen reader is told of the oven and of the model.
import test_tabs { BrowserTab, css }
import ./helpers { assemble, fit, open_bakery, open_order, open_oven, play, play_moves }
import ./rules/blueprint { Bay, Blueprint, chute, rack }
import ./rules/puzzles { OvenNumber }

with test_tabs

fn label(tab: BrowserTab, picture: Str) -> Text { tab.name_of(css(picture)) }

const walled = "A brick oven, with two doors, a lever and an exit"

test "the open oven's label, and a running model's, give each loaf's brownness and the exit's side" {
  tab = open_bakery()
  fit(tab, "Left", "rack", 3)
  fit(tab, "Right", "chute", 2)
  is_matched = each(false, true)
  if is_matched { tab.click("This is the oven") }
  picture = if is_matched { ".bakehouse" } else { ".model" }
  play(tab, "LR")
  expect label(tab, picture)
    == "Flap. Left: a rack that holds 3, with A at brownness 1, and A next. Right: a chute that holds 2, with B at brownness 0, and B next. The exit is open to the left."
  play(tab, "V")
  expect label(tab, picture)
    == "Flap. Left: a rack that holds 3, with A at brownness 2, and A next. Right: a chute that holds 2, with B at brownness 1, and B next. The exit is open to the right."
  expect (label(tab, ".bakehouse") == walled) == not is_matched
}

test "a rocker's label gives the side that the next swing takes from" {
  tab = open_order(8)
  play(tab, "LR")
  expect label(tab, ".bakehouse")
    == "Rocker. Left: a rack that holds 3, with A at brownness 1, and A next. Middle: a rack that holds 2. Right: a chute that holds 4, with B at brownness 0, and B next. The exit is open to the middle. The next swing takes from the left."
  play(tab, "V")
  expect label(tab, ".bakehouse")
    == "Rocker. Left: a rack that holds 3. Middle: a rack that holds 2, with A at brownness 2, and A next. Right: a chute that holds 4, with B at brownness 1, and B next. The exit is open to the middle. The next swing takes from the right."
}

// This goes by what's drawn, and knows nothing of the oven's rules.
fn expect_label_to_match_drawing(tab: BrowserTab, picture: Str) {
  said = label(tab, picture)
  tags = tab.texts(css("{picture} .is-inside .timer"))
  expect said.split_text(" at brownness ").size - 1 == tags.size
  for place, letter in tab.texts(css("{picture} .is-inside .loaf")) {
    expect said.contains(" {letter} at brownness {tags[place]},")
  }

  is_rocker = tab.count(css("{picture} .rocker")) == 1
  for bay in Bay.all {
    is_outlet = tab.count(css("{picture} .current.from-{bay.name}")) == 1
    is_pushed = tab.count(css("{picture} .pusher.from-{bay.name}")) == 1
    expect said.contains("The exit is open to the {bay.name}.") == is_outlet
    expect said.contains("The next swing takes from the {bay.name}.") == (is_rocker and is_pushed)
  }
}

test "a label says what its picture shows, at every move of every lesson's order" {
  set_time_limit(120s)
  number = OvenNumber(each(1..=10))
  order = puzzles.order_for(number)
  tab = open_oven(number)
  assemble(tab, order.blueprint)
  for picture in [".model", ".bakehouse"] {
    expect label(tab, ".bakehouse") == walled
    if picture == ".bakehouse" { tab.click("This is the oven") }
    expect_label_to_match_drawing(tab, picture)
    for move in order.recipe {
      play_moves(tab, [move])
      expect_label_to_match_drawing(tab, picture)
    }
  }
}

test "the model's label follows the line that's picked in the notebook" {
  tab = open_bakery()
  assemble(tab, Blueprint(:flap, rack(3), chute(2)))
  play(tab, "LLVRVP")
  tab.click(css("li:nth-child({each(1..=6)}) > .line"))
  expect_label_to_match_drawing(tab, ".model")
}
