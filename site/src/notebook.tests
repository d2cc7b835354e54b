import test_tabs { css }
import ./helpers { open_bakery, play }

with test_tabs

test "the notebook numbers the moves, but not the attempts that came to nothing" {
  tab = open_bakery()
  play(tab, "P RRR V P")
  expect tab.texts(css(".notebook .move-number")) == ["–", "1", "2", "–", "3", "4"]
  expect tab.texts(css(".notebook .loaf")) == ["A", "B", "C", "A"]
  expect tab.texts(css(".jotting"))
    == ["nothing came out", "in, right", "in, right", "refused, right", "lever", "out, brown 3"]
}

test "each discovery halves the sixteen ovens that the first one could be" {
  tab = open_bakery()
  for (letters, expected) in [
    ("LL", "16 of 16 ovens fit your notes."),
    ("L", "8 of 16 ovens fit your notes."),
    ("P", "4 of 16 ovens fit your notes."),
    ("RRR", "2 of 16 ovens fit your notes."),
    ("VP", "Only one of 16 ovens fits your notes."),
  ] {
    play(tab, letters)
    expect tab.texts(css(".suspects")) == [expected]
  }

  expect tab.attribute(css("progress"), "value") == "100"
}

test "a new batch accounts for the loaves left inside, and keeps what was learned" {
  tab = open_bakery()
  expect tab.is_disabled("New batch")
  play(tab, "LLL P V")
  tab.click("New batch")
  expect tab.texts(css(".raked")) == ["Raked out: A, B"]
  expect tab.texts(css(".slate .tally")) == ["nothing"]
  play(tab, "L P")
  tab.reload()
  expect tab.texts(css(".notebook h4")) == ["Batch 1", "Batch 2"]
  expect tab.texts(css(".jotting")).last() == "out, brown 1"
  expect tab.texts(css(".suspects strong")) == ["4"]
}

test "the notebook lists the pieces that are still open, until there's one suspect" {
  tab = open_bakery()
  for (letters, expected) in [
    ("", "Still open: left kind, left size, right kind, right size."),
    ("LLL", "Still open: left kind, right kind, right size."),
    ("P RRR", "Still open: right kind."),
  ] {
    play(tab, letters)
    expect tab.texts(css(".open-pieces")) == [expected]
  }

  play(tab, "VP")
  expect tab.count(css(".open-pieces")) == 0
}

test "all seven pieces are open at first, and a revealed piece closes none" {
  tab = open_bakery(address: "/?oven={each(8, 9, 10)}")
  tab.click("Reveal a piece")
  tab.click("Ask her")
  expect tab.texts(css(".open-pieces")) == [
    "Still open: lever, left kind, left size, right kind, right size, middle kind, middle size.",
  ]
}

test "the middle's pieces are the last to be listed" {
  (number, letters, left, open) = each(
    (10, "LLRVPVPLRRVVPP", "54", "left size, right size, middle kind, middle size"),
    (6, "LPLLLVPRRPRRVVP", "3", "middle size"),
  )
  tab = open_bakery(address: "/?oven={number}")
  play(tab, letters)
  expect tab.texts(css(".suspects strong")) == [left]
  expect tab.texts(css(".open-pieces")) == ["Still open: {open}."]
}
