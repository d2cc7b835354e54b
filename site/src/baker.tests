import test_tabs { BrowserTab, css }
import ./helpers {
  choose_from_list, fit, hand_in, match_oven, open_bakery, open_oven, play, reveal_first_piece,
  stars, verdict,
}
import ./rules/blueprint { Blueprint, chute, rack }

with test_tabs

test "the wall comes down when the model matches, and not before" {
  tab = open_bakery()
  expect tab.count(css(".bakehouse .works")) == 0 and tab.count(css(".wall.is-open")) == 0
  match_oven(tab, 1)
  expect tab.count(css(".wall.is-open")) == 1
  expect tab.count(css(".bakehouse .in-left .rack .slot")) == 3
  expect tab.count(css(".bakehouse .in-right .chute .slot")) == 2
}

test "a model can't be handed in while it's unfinished, or at odds with the notes" {
  tab = open_bakery()
  fit(tab, "Left", "chute", 3)
  expect tab.is_disabled("This is the oven")
  fit(tab, "Right", "chute", 2)
  expect not tab.is_disabled("This is the oven")
  play(tab, "LLP")
  expect tab.is_disabled("This is the oven")
}

test "a wrong model is answered with a batch in the notebook" {
  tab = open_bakery()
  play(tab, "L")
  hand_in(tab, Blueprint(:flap, rack(3), chute(3)))
  expect tab.is_visible("Not quite. The baker has run a batch that shows why.")
  expect tab.texts(css(".notebook h4")) == ["Batch 1", "Batch 2, the baker's"]
  expect tab.texts(css(".verdict"))
    == ["In batch 2, after move 2, the oven refused C. Your model would take it."]
  expect tab.count(css(".wall.is-open")) == 0
}

test "the baker reveals a piece at a time, once the player has agreed to the price" {
  tab = open_bakery()
  tab.click("Reveal a piece")
  tab.press("escape")
  expect tab.count(css(".model .unknown")) == 2
  tab.click("Reveal a piece")
  tab.click("Ask her")
  expect tab.is_visible("“The left one is a rack that holds 3.”")
  tab.click("Reveal a piece")
  expect tab.texts(css(".workbench [aria-pressed=true]")) == ["Flap", "Rack", "3", "Chute", "2"]
  tab.click("Reveal a piece")
  expect tab.is_visible("“I wouldn't change a thing.”")
}

test "she reveals the lever first and the middle last, and then a guess has no star to cost" {
  tab = open_oven(6)
  reveal_first_piece(tab)
  expect tab.is_visible("“The lever works the left trapdoor.”")
  for remark in [
    "“The left one is a chute that holds 3.”",
    "“The right one is a chute that holds 2.”",
    "“The middle one is a rack that holds 3.”",
    "“I wouldn't change a thing.”",
  ] {
    tab.click("Reveal a piece")
    expect tab.is_visible(remark)
  }

  expect verdict(tab) == "Your model fits your notes, but so do 539 other ovens."
}

test "going back to another oven withdraws a question to the baker, and costs nothing there" {
  tab = open_oven(2)
  choose_from_list(tab, "Old Contrary")
  tab.click("Reveal a piece")
  tab.back()
  expect tab.texts(css(".story h2")) == ["The Long Arm"] and not tab.is_visible("Ask her")
  expect tab.texts(css(".workbench [aria-pressed=true]")) == ["Flap", "2", "2"]
  tab.click("Reveal a piece")
  expect tab.is_visible("Ask her")
}

test "what the baker said of one oven isn't left over the next" {
  tab = open_bakery()
  reveal_first_piece(tab)
  expect tab.is_visible("“The left one is a rack that holds 3.”")
  choose_from_list(tab, "The Long Arm")
  expect not tab.is_visible("“The left one is a rack that holds 3.”")
}

test "nor is her answer to a wrong guess" {
  tab = open_oven(2)
  choose_from_list(tab, "The Apprentice")
  hand_in(tab, Blueprint(:flap, rack(3), chute(3)))
  expect tab.is_visible("Not quite. The baker has run a batch that shows why.")
  tab.back()
  expect not tab.is_visible("Not quite. The baker has run a batch that shows why.")
}

test "Not quite goes when the wall comes down, and the first star is still lost" {
  tab = open_bakery()
  hand_in(tab, Blueprint(:flap, rack(2), chute(2)))
  expect tab.is_visible("Not quite. The baker has run a batch that shows why.")
  tab.click("Left holds 3")
  tab.click("This is the oven")
  expect tab.count(css(".wall.is-open")) == 1 and stars(tab) == [false, false, false]
  expect not tab.is_visible("Not quite. The baker has run a batch that shows why.")
}

fn is_baker_speaking(tab: BrowserTab) -> Bool { tab.is_visible("OK") }

type Remark = wrong_guess | piece | nothing_to_change | still_asking

test "the baker says nothing over an open oven, whatever she was asked and whichever tab matched it" {
  remark = each(Remark.wrong_guess, :piece, :nothing_to_change, :still_asking)
  (tab, other) = (open_bakery(), open_bakery())
  fit(tab, "Left", "rack", if remark == :nothing_to_change { 3 } else { 2 })
  fit(tab, "Right", "chute", 2)
  tab.click(if remark == :wrong_guess { "This is the oven" } else { "Reveal a piece" })
  if remark is :piece | :nothing_to_change { tab.click("Ask her") }
  expect is_baker_speaking(tab) == (remark != :still_asking)

  match_oven(if remark == :still_asking or each(false, true) { other } else { tab }, 1)
  if remark == :still_asking { tab.click("Ask her") }
  expect tab.count(css(".wall.is-open")) == 1 and not is_baker_speaking(tab)
}
