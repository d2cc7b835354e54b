import test_tabs { BrowserTab, css }
import ./helpers { fit, open_bakery, open_oven, play, reveal_first_piece }

with test_tabs

test "the notebook numbers the moves, but not the attempts that came to nothing" {
  tab = open_bakery()
  play(tab, "P RRR V P")
  expect tab.texts(css(".notebook .move-number")) == ["–", "1", "2", "–", "3", "4"]
  expect tab.texts(css(".notebook .loaf")) == ["A", "B", "C", "A"]
  expect tab.texts(css(".jotting"))
    == ["nothing came out", "in, right", "in, right", "refused, right", "lever", "out, brown 3"]
}

test "each discovery halves the sixteen ovens that the first one could be" {
  tab = open_bakery()
  for (letters, expected) in [
    ("LL", "16 of 16 ovens fit your notes."),
    ("L", "8 of 16 ovens fit your notes."),
    ("P", "4 of 16 ovens fit your notes."),
    ("RRR", "2 of 16 ovens fit your notes."),
    ("VP", "Only one of 16 ovens fits your notes."),
  ] {
    play(tab, letters)
    expect tab.texts(css(".suspects")) == [expected]
  }

  expect tab.attribute(css("progress"), "value") == "100"
}

test "a new batch accounts for the loaves left inside, and keeps what was learned" {
  tab = open_bakery()
  expect tab.is_disabled("New batch")
  play(tab, "LLL P V")
  tab.click("New batch")
  expect tab.texts(css(".raked")) == ["Raked out: A, B"]
  expect tab.texts(css(".slate .tally")) == ["nothing"]
  play(tab, "L P")
  tab.reload()
  expect tab.texts(css(".notebook h4")) == ["Batch 1", "Batch 2"]
  expect tab.texts(css(".jotting")).last() == "out, brown 1"
  expect tab.texts(css(".suspects strong")) == ["4"]
}

test "the notebook lists the pieces that are still open, until there's one suspect" {
  tab = open_bakery()
  for (letters, expected) in [
    ("", "Still open: left kind, left size, right kind, right size."),
    ("LLL", "Still open: left kind, right kind, right size."),
    ("P RRR", "Still open: right kind."),
  ] {
    play(tab, letters)
    expect tab.texts(css(".open-pieces")) == [expected]
  }

  play(tab, "VP")
  expect tab.count(css(".open-pieces")) == 0
}

test "all seven pieces are open at first, and a revealed piece closes none" {
  tab = open_oven(each(8, 9, 10))
  reveal_first_piece(tab)
  expect tab.texts(css(".open-pieces")) == [
    "Still open: lever, left kind, left size, right kind, right size, middle kind, middle size.",
  ]
}

test "the middle's pieces are the last to be listed" {
  (number, letters, left, open) = each(
    (10, "LLRVPVPLRRVVPP", "54", "left size, right size, middle kind, middle size"),
    (6, "LPLLLVPRRPRRVVP", "3", "middle size"),
  )
  tab = open_oven(number)
  play(tab, letters)
  expect tab.texts(css(".suspects strong")) == [left]
  expect tab.texts(css(".open-pieces")) == ["Still open: {open}."]
}

fn is_in_view(tab: BrowserTab, line: Str) -> Bool {
  (pages, box) = (tab.bounding_box(css(".pages")), tab.bounding_box(css(line)))
  pages.y < box.y and box.y + box.height <= pages.y + pages.height
}

const last_line = "ol:last-of-type > li:last-child > .line"

test "the notebook keeps its latest line in view" {
  set_time_limit(120s)
  tab = open_bakery()
  tab.resize(390, 800)
  for _ in 0..10 { tab.press("up") }
  expect is_in_view(tab, last_line)
}

test "a model that disagrees scrolls the notebook to that line, and a new note to the end" {
  set_time_limit(120s)
  tab = open_bakery()
  tab.resize(each(320, 1280), 568)
  play(tab, "LLPP" + "LP".repeat(14))
  fit(tab, "Left", "chute", 3)
  tab.click("Right holds 2")
  expect is_in_view(tab, last_line)
  model = tab.bounding_box(css(".workbench"))
  tab.click("Right chute")
  expect is_in_view(tab, "li:nth-child(3) > .line:has(.disagrees)")
  expect not is_in_view(tab, last_line) and tab.bounding_box(css(".workbench")).y == model.y
  play(tab, "V")
  expect is_in_view(tab, last_line)

  // Another wrong model goes back to the line, but a right one leaves the notebook alone.
  tab.click("Left rack")
  expect is_in_view(tab, last_line)
  tab.click("Left chute")
  expect is_in_view(tab, ".line:has(.disagrees)")
  tab.reload()
  expect is_in_view(tab, last_line)
}

test "the notebook scrolls to the line that the verdict names, wherever that is" {
  set_time_limit(120s)
  tab = open_bakery()
  tab.resize(320, 568)
  for letters in ["V".repeat(10) + "RRR", "V".repeat(10) + "LLP" + "V".repeat(10)] {
    play(tab, letters)
    tab.click("New batch")
  }

  fit(tab, "Left", "chute", 3)
  fit(tab, "Right", "chute", 2)
  expect is_in_view(tab, "ol:nth-of-type(2) .line:has(.disagrees)")
  tab.click("Right holds 3")
  expect is_in_view(tab, "ol:nth-of-type(1) .line:has(.disagrees)")
}

test "the last line stays in view as suggestions come and go" {
  set_time_limit(120s)
  tab = open_oven(10)
  play(tab, "V".repeat(24) + "LR")
  for name in ["Suggest an experiment", "Run it", "Suggest an experiment", "New batch"] {
    tab.click(name)
    expect is_in_view(tab, "ol:first-of-type > li:last-child > .line")
  }
}
