import test_tabs { css }
import ./helpers { fit, match_oven, open_bakery, open_oven, play, report, shown_advice, stars }

with test_tabs

test "the example in README.md goes as it says, from the first load to three stars" {
  tab = open_oven(1)
  for (letters, last) in [
    ("LLL", "Loaf C goes in at the left door."),
    ("P", "Out comes loaf C, with brownness 1."),
    ("RRR", "The right door refuses loaf F. It's full in there."),
    ("VP", "Out comes loaf D, with brownness 3."),
  ] {
    play(tab, letters)
    expect report(tab) == last
  }

  expect tab.texts(css(".suspects")) == ["Only one of 16 ovens fits your notes."]
  fit(tab, "Left", "rack", 3)
  fit(tab, "Right", "chute", 2)
  tab.click("This is the oven")
  expect tab.texts(css(".wishes .loaf")) == ["B", "D", "A", "C"] and tab.is_visible("Par is 9")
  play(tab, "LLRP LPP VP")
  expect shown_advice(tab) == "Delivered, still warm!" and stars(tab) == [true, true, true]
}

test "clicking about at random never breaks the page" {
  set_time_limit(120s)
  tab = open_bakery()
  if each(false, true) { match_oven(tab, 1) }
  tab.run_random_steps(60)
}
