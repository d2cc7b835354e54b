import test_tabs { BrowserTab, css }
import ./helpers {
  choose_from_list, first_recipe, fit, match_oven, open_bakery, open_oven, play, play_moves,
}
import ./rules/puzzles { OvenNumber, order_for }

with test_tabs

test "a delivery leads to the next oven, where a later visit starts" {
  tab = open_bakery()
  match_oven(tab, 1)
  play(tab, first_recipe)
  tab.click("Next oven")
  expect tab.texts(css(".story h2")) == ["The Long Arm"] and tab.count(css(".wall.is-open")) == 0
  tab.visit("/")
  expect tab.address() == "/?oven=2"
  tab.click("Ovens")
  expect tab.count(css(".oven-list li")) == 10
  expect tab.attribute(css(".oven-list li:nth-child(1) .star-row"), "aria-label") == "3 of 3 stars"
  expect tab.attribute(css(".oven-list li:nth-child(2) .star-row"), "aria-label") == "0 of 3 stars"
}

test "each oven keeps its own notes and model" {
  tab = open_bakery()
  play(tab, "LL")
  fit(tab, "Left", "rack", 3)
  choose_from_list(tab, "The Seesaw")
  expect tab.count(css(".oven-list")) == 0 and tab.count(css(".line")) == 0
  expect tab.texts(css(".suspects")) == ["2,430 of 2,430 ovens fit your notes."]
  expect not tab.is_visible("Middle rack")
  tab.click("Rocker")
  expect tab.is_visible("Middle rack") and tab.count(css(".model .unknown")) == 3
  tab.back()
  expect tab.count(css(".line")) == 2 and tab.count(css(".model .unknown")) == 1
}

test "an address that names no oven says so, and opens the first" {
  asked = each("0", "-3", "rye", "abc", "", "1000000000", "99999999999999999999")
  tab = open_bakery(address: "/?oven={asked}")
  expect tab.texts(css(".story h2")) == ["The Apprentice"] and tab.address() == "/?oven=1"
  expect tab.texts(css(".no-such-oven"))
    == ["There's no such oven, so here's The Apprentice instead."]
}

test "a plain address, or a real oven's, says nothing" {
  tab = open_bakery(address: each("/", "/?from=a-friend", "/?oven=1", "/?oven=999999999"))
  expect tab.count(css(".no-such-oven")) == 0
}

test "an oven that doesn't exist gives way to the first undelivered, until the player moves on" {
  tab = open_bakery()
  match_oven(tab, 1)
  play(tab, first_recipe)
  tab.visit("/?oven=abc")
  expect tab.texts(css(".no-such-oven"))
    == ["There's no such oven, so here's The Long Arm instead."]
  choose_from_list(tab, "The Seesaw")
  expect tab.count(css(".no-such-oven")) == 0
  tab.back()
  expect tab.texts(css(".story h2")) == ["The Long Arm"] and tab.count(css(".no-such-oven")) == 0
}

test "after the ten lessons, a plain address opens the first, until a stranger's oven is begun" {
  set_time_limit(120s)
  tab = open_bakery()
  for lesson in 1..=10 {
    number = OvenNumber(lesson)
    match_oven(tab, number)
    play_moves(tab, order_for(number).recipe)
    tab.click("Next oven")
  }

  tab.visit("/")
  expect tab.address() == "/?oven=1"
  tab.visit("/?oven=4711")
  play(tab, "L")
  tab.visit("/")
  expect tab.address() == "/?oven=4711"
  tab.visit("/?oven=rye")
  expect tab.texts(css(".no-such-oven"))
    == ["There's no such oven, so here's Oven No. 4711 instead."]
}

test "a stranger's oven is the same for a friend, and is listed once it's been tried" {
  tab = open_bakery()
  tab.click("Ovens")
  tab.click("Try a stranger's oven")
  friend = open_bakery(address: tab.address(), browser: "friend")
  play(tab, "LLRR VVPP")
  play(friend, "LLRR VVPP")
  expect friend.texts(css(".notebook")) == tab.texts(css(".notebook"))
  tab.click("Ovens")
  expect tab.texts(css(".oven-list li:nth-child(11) .name")) == friend.texts(css(".story h2"))
}

test "bricking an oven up asks first, and forgets only that oven" {
  tab = open_oven(2)
  play(tab, "L")
  tab.visit("/?oven=1")
  match_oven(tab, 1)
  tab.click("Ovens")
  tab.click("Brick this one up again")
  tab.click("Cancel")
  expect tab.count(css(".wall.is-open")) == 1
  tab.click("Brick this one up again")
  tab.click("Brick it up")
  expect tab.count(css(".wall.is-open")) == 0 and tab.count(css(".model .unknown")) == 2
  tab.visit("/?oven=2")
  expect tab.count(css(".line")) == 1
}

test "two tabs take turns at one oven without losing a move" {
  (one, other) = (open_bakery(), open_bakery())
  for _ in 0..2 {
    play(one, "L")
    play(other, "R")
  }

  expect one.texts(css(".slate .tally")) == ["A B C D"]
  match_oven(other, 1)
  play(one, "L")
  expect other.texts(css(".count strong")) == ["1 move"]
}

type Doing = experiment | pick_a_line | reveal | guess_wrong | guess_right | hint
type Doings = List<Doing> where it.size <= 4

// This is for the first oven, and passes over whatever can't be done just now.
fn try_doing(tab: BrowserTab, doing: Doing) {
  is_matched = tab.count(css(".ticket")) == 1
  match doing {
    :experiment => tab.press("left")
    :hint => if is_matched { tab.click("Hint") }
    _ if is_matched => {}
    :pick_a_line => {
      tab.press("up")
      fit(tab, "Left", "rack", 3)
      fit(tab, "Right", "chute", 2)
      tab.click(css("ol:first-of-type li:first-child .line"))
    }
    :reveal => {
      tab.click("Reveal a piece")
      if tab.is_visible("Ask her") { tab.click("Ask her") }
    }
    :guess_wrong => {
      fit(tab, "Left", "rack", 3)
      fit(tab, "Right", "chute", 3)
      if tab.is_enabled("This is the oven") { tab.click("This is the oven") }
    }
    :guess_right => match_oven(tab, 1)
  }
}

test "nothing that's done at one oven shows at another" (doings: Doings) {
  set_time_limit(120s)
  tab = open_oven(2)
  fit(tab, "Left", "rack", 2)
  fit(tab, "Right", "rack", 2)
  play(tab, "LL")
  as_it_was = tab.screen()
  choose_from_list(tab, "The Apprentice")
  for doing in doings { try_doing(tab, doing) }
  tab.back()
  expect tab.screen() == as_it_was
}
