import test_tabs { BrowserTab, css }
import ./helpers { open_bakery, open_oven, play, report }

with test_tabs

// The first oven has a flap, with a rack of three on the left and a chute of two on the right.

test "each attempt is reported" {
  tab = open_bakery()
  for (letter, expected) in [
    ("P", "Nothing comes out."),
    ("R", "Loaf A goes in at the right door."),
    ("R", "Loaf B goes in at the right door."),
    ("R", "The right door refuses loaf C. It's full in there."),
    ("L", "Loaf C goes in at the left door."),
    ("V", "The lever swings over."),
    ("P", "Out comes loaf A, with brownness 4."),
  ] {
    play(tab, letter)
    expect report(tab) == expected
  }
}

test "pulled loaves cool on the board in order, and those inside can't be seen" {
  tab = open_bakery()
  play(tab, "LLL PP R V")
  expect tab.texts(css(".bakehouse .is-cooling .loaf")) == ["B", "C"]
  expect tab.texts(css(".bakehouse .brownness")) == ["3", "1"]
  expect tab.attribute(css(".bakehouse .is-cooling", text: "C1"), "transform")
    == "translate(110.0 506.0)"
  expect tab.count(css(".bakehouse .is-inside")) == 0
  expect tab.texts(css(".slate .tally")) == ["A D"]
}

test "the doors, the lever and the exit can be clicked in the picture" {
  tab = open_bakery()
  for handle in [".load_left", ".load_right", ".lever", ".exit"] {
    tab.click(css(".bakehouse {handle}"))
  }

  expect report(tab) == "Out comes loaf B, with brownness 2."
}

test "a batch ends at loaf Z" {
  set_time_limit(120s)
  tab = open_bakery()
  play(tab, "LP".repeat(26))
  expect report(tab) == "Out comes loaf Z, with brownness 1."
  play(tab, "L")
  expect report(tab) == "There's no dough left to load."
}

test "the lever stays where it's swung, and a jam leaves it there" {
  tab = open_oven(3)
  play(tab, "LLR")
  expect tab.count(css(".lever.is-swung")) == 0
  play(tab, "P V")
  expect tab.count(css(".lever.is-swung")) == 1
  play(tab, "R V")
  expect report(tab) == "The lever jams. Something in there is full."
  expect tab.count(css(".lever.is-swung")) == 1
}

// The last of the three numbers in a crust's color.
fn lightness(tab: BrowserTab, mark: Int) -> F64? {
  fill = try tab.attribute(css(".is-cooling:nth-child({mark + 1}) .crust"), "fill")
  (_, percentage) = fill.cut_last(' ')
  percentage?.strip_suffix("%)")?.to_float()
}

test "a loaf that stayed in longer is drawn darker" {
  tab = open_bakery()
  play(tab, "LLP VVVV P")
  expect lightness(tab, 0) is some(slow)
    and lightness(tab, 1) is some(quick)
    and slow < quick - 20.0
}
