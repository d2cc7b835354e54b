import test_tabs { css }
import ./helpers { first_recipe, match_oven, open_bakery, play }

with test_tabs

test "the arrow keys make the four moves, and Z can't erase an experiment" {
  tab = open_bakery()
  for name in ["left", "right", "up", "down", "z"] { tab.press(name) }
  expect tab.texts(css(".jotting")) == ["in, left", "in, right", "lever", "out, brown 2"]
}

test "Z undoes a move of a delivery, until it's delivered" {
  tab = open_bakery()
  match_oven(tab, 1)
  for name in ["left", "down", "z"] { tab.press(name) }
  expect tab.texts(css(".count strong")) == ["1 move"]
  tab.press("z")
  play(tab, first_recipe)
  for name in ["z", "up"] { tab.press(name) }
  expect tab.texts(css(".count strong")) == ["9 moves"]
}

test "keys don't reach the oven from the instructions" {
  tab = open_bakery()
  tab.click("How to play")
  tab.press("left")
  tab.click("Back to the oven")
  expect tab.count(css(".line")) == 0
  tab.press("left")
  expect tab.count(css(".line")) == 1
}

test "a key that's held down makes one move" {
  tab = open_bakery()
  tab.key_down("up")
  tab.key_repeat("up")
  tab.key_up("up")
  expect tab.count(css(".line")) == 1
}
