import test_tabs { css }
import ./helpers { open_bakery, play, report }

with test_tabs

// The first oven has a flap, with a rack of three on the left and a chute of two on the right.

test "each attempt is reported" {
  tab = open_bakery()
  for (letter, expected) in [
    ("P", "Nothing comes out."),
    ("R", "Loaf A goes in at the right door."),
    ("R", "Loaf B goes in at the right door."),
    ("R", "The right door refuses loaf C. It's full in there."),
    ("L", "Loaf C goes in at the left door."),
    ("V", "The lever swings over."),
    ("P", "Out comes loaf A, with brownness 4."),
  ] {
    play(tab, letter)
    expect report(tab) == expected
  }
}

test "pulled loaves cool on the board in order, and those inside can't be seen" {
  tab = open_bakery()
  play(tab, "LLL PP R V")
  expect tab.texts(css(".bakehouse .is-cooling .loaf")) == ["B", "C"]
  expect tab.texts(css(".bakehouse .brownness")) == ["3", "1"]
  expect tab.attribute(css(".bakehouse .is-cooling", text: "C1"), "transform")
    == "translate(110.0 506.0)"
  expect tab.count(css(".bakehouse .is-inside")) == 0
  expect tab.texts(css(".slate .tally")) == ["A D"]
}

test "the doors, the lever and the exit can be clicked in the picture" {
  tab = open_bakery()
  for handle in [".load_left", ".load_right", ".lever", ".exit"] {
    tab.click(css(".bakehouse {handle}"))
  }

  expect report(tab) == "Out comes loaf B, with brownness 2."
}

test "a batch ends at loaf Z" {
  set_time_limit(120s)
  tab = open_bakery()
  play(tab, "LP".repeat(26))
  expect report(tab) == "Out comes loaf Z, with brownness 1."
  play(tab, "L")
  expect report(tab) == "There's no dough left to load."
}
