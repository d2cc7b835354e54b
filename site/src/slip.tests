import test_tabs { BrowserTab, css, role }
import ./helpers {
  brick_up, choose_from_list, fit, hand_in, match_oven, open_bakery, open_oven, play,
  reveal_first_piece,
}
import ./rules/blueprint { Blueprint, chute, rack }
import ./rules/puzzles { OvenNumber }

with test_tabs

const ask = "Suggest an experiment"

// The steps on the slip, in the letters that `play` reads, with N for New batch.
fn plan(tab: BrowserTab) -> Text {
  tab.texts(css(".plan li"))
    .map(name => match name {
      "Load left" => "L"
      "Load right" => "R"
      "Work lever" => "V"
      "Pull a loaf" => "P"
      "New batch" => "N"
      else => "?"
    })
    .join("")
}

fn forecast(tab: BrowserTab) -> List<Text> {
  shares = tab.texts(css(".forecast .share"))
  answers = tab.texts(css(".forecast .answer"))
  List.filled_by(answers.size, place => "{answers[place]}: {shares[place]}")
}

fn asked_after(letters: Str, number: OvenNumber = 1) -> BrowserTab {
  tab = open_oven(number)
  play(tab, letters)
  tab.click(ask)
  tab
}

test "asking shows the steps and the forecast, and writes nothing" {
  tab = asked_after("")
  expect plan(tab) == "LLL"
  expect forecast(tab) == ["C goes in: 8 ovens", "C is refused: 8 ovens"]
  expect tab.texts(css(".suggestion [role=status]"))
    == ["Try this: load left, load left, load left."]
  expect tab.count(css(".line")) == 0 and tab.stored(:local, "bakery") is none
}

test "the forecast has each answer's loaf and brownness, with the commonest first" {
  tab = asked_after("V", number: 10)
  expect plan(tab) == "RP"
  expect forecast(tab) == ["nothing comes out: 1,539 ovens", "A comes out, brownness 1: 891 ovens"]
  tab.click("New batch")
  play(tab, "LR")
  tab.click(ask)
  expect plan(tab) == "P" and tab.texts(css(".forecast .loaf")) == ["A", "B"]
  expect forecast(tab) == [
    "A comes out, brownness 2: 891 ovens",
    "B comes out, brownness 1: 810 ovens",
    "nothing comes out: 729 ovens",
  ]
}

test "the model and a revealed piece neither narrow a suggestion nor take it down" {
  tab = asked_after("")
  fit(tab, "Right", "rack", 3)
  reveal_first_piece(tab)
  for _ in 0..2 {
    expect plan(tab) == "LLL" and forecast(tab) == ["C goes in: 8 ovens", "C is refused: 8 ovens"]
    tab.click(ask)
  }
}

test "the button is disabled with one suspect, and goes at the match with its suggestion" {
  tab = asked_after("")
  match_oven(tab, 1)
  expect not tab.is_visible(ask) and plan(tab) == ""
  other = open_bakery(browser: "other")
  play(other, "LLL P RRR V")
  expect other.is_enabled(ask)
  play(other, "P")
  expect other.is_disabled(ask)
}

test "the baker's batch takes a suggestion down" {
  tab = asked_after("")
  hand_in(tab, Blueprint(:flap, rack(2), chute(2)))

  // She has made the very moves that were suggested.
  expect tab.texts(css(".jotting")) == ["in, left", "in, left", "in, left"] and plan(tab) == ""
}

test "going to another oven takes a suggestion down for good, even if its notes are the same" {
  tab = asked_after("", number: 8)
  expect plan(tab) == "LP"
  choose_from_list(tab, "The Smuggler")
  expect plan(tab) == ""
  tab.back()
  expect plan(tab) == ""
}

test "another tab's note takes a suggestion down for good, but its model doesn't" {
  (tab, other) = (asked_after(""), open_bakery())
  fit(other, "Left", "rack", 3)
  expect plan(tab) == "LLL"
  play(other, each("L", "V"))
  expect plan(tab) == ""
  brick_up(other)
  expect tab.count(css(".line")) == 0 and plan(tab) == ""
}

fn ticks(tab: BrowserTab) -> Int { tab.count(css(".plan [aria-label=Done]")) }

fn marked(tab: BrowserTab) -> List<Text> {
  tab.texts(css(".forecast li:has([aria-label='This happened']) .answer"))
}

fn fitting(tab: BrowserTab) -> Text { tab.texts(css(".suspects strong")).join("") }

test "asking and running settles the first oven, and costs no star" {
  tab = open_bakery()
  for (steps, real, left) in [
    ("LLL", "C goes in", "8"),
    ("P", "C comes out, brownness 1", "4"),
    ("RRR", "F is refused", "2"),
    ("VP", "D comes out, brownness 3", "Only one"),
  ] {
    tab.click(ask)
    expect plan(tab) == steps and marked(tab).is_empty()
    tab.click("Run it")
    expect plan(tab) == steps and ticks(tab) == steps.size and not tab.is_visible("Run it")
    expect marked(tab) == [real] and fitting(tab) == left
  }

  expect tab.count(css(".line")) == 9 and tab.is_disabled(ask)
  match_oven(tab, 1)
  expect tab.count(css(".wall.is-open")) == 1 and tab.count(css(".star-list .is-earned")) == 1
}

test "the same forecast comes true in different ways at different ovens" {
  (number, real, left) = each(
    (8, "nothing comes out", "1,539"),
    (9, "A comes out, brownness 1", "891"),
    (10, "nothing comes out", "1,539"),
  )
  tab = asked_after("", number: number)
  expect plan(tab) == "LP"
  expect forecast(tab) == ["nothing comes out: 1,539 ovens", "A comes out, brownness 1: 891 ovens"]
  tab.click("Run it")
  expect marked(tab) == [real] and fitting(tab) == left
  expect tab.texts(css(".suggestion [role=status]")) == ["Done: {real}. That leaves {left} ovens."]
  expect tab.is_focused(css(".suggestion"))
}

test "a step is ticked off by a click or a key, and Run it takes only the rest" {
  tab = asked_after("LLRVPVPLRRVVPP", number: 10)
  expect plan(tab) == "LL" and forecast(tab) == ["H goes in: 36 ovens", "H is refused: 18 ovens"]
  expect ticks(tab) == 0 and tab.attribute(css(".plan li:first-child"), "aria-current") == "step"
  if each(false, true) { tab.press("left") } else { play(tab, "L") }
  expect ticks(tab) == 1 and tab.attribute(css(".plan li:last-child"), "aria-current") == "step"
  expect tab.texts(css(".suggestion [role=status]")) == ["Still to do: load left."]
  expect marked(tab).is_empty()
  tab.click("Run it")
  expect tab.count(css(".line")) == 16 and fitting(tab) == "36" and marked(tab) == ["H goes in"]
  expect tab.count(css(".plan [aria-current]")) == 0
}

test "any other step takes a suggestion down, and so does one more after the last" {
  tab = asked_after("LLRVPVPLRRVVPP", number: 10)
  play(tab, each("L", "LL"))
  expect plan(tab) == "LL"
  tab.click(each("Work lever", "New batch"))
  expect plan(tab) == "" and forecast(tab).is_empty() and not tab.is_visible("Run it")
}

test "a suggestion can begin with a new batch, which keeps the old one's notes" {
  tab = asked_after("LP".repeat(26))
  expect plan(tab) == "NLLL" and fitting(tab) == "16"
  if each(false, true) {
    tab.click("New batch")
    expect ticks(tab) == 1
  }

  tab.click("Run it")
  expect tab.count(css(".pages ol:first-of-type .line")) == 52
  expect tab.count(css(".pages ol:last-of-type .line")) == 3 and fitting(tab) == "8"
}

test "the lever's answers are forecast too" {
  tab = asked_after("LPLLLVPRRPRRVVP", number: 6)
  expect plan(tab) == "LLVV"
  expect forecast(tab) == ["the lever swings: 2 ovens", "the lever jams: 1 oven"]
  tab.click("Run it")
  expect fitting(tab) == "2" and marked(tab) == ["the lever swings"]
}

test "bricking up takes down a suggestion that was begun on empty notes" {
  tab = asked_after("")
  play(tab, "L")
  brick_up(tab)
  expect plan(tab) == ""
  play(tab, "L")
  expect plan(tab) == ""
}

test "Run it writes nothing if another tab has moved on unheard" {
  tab = asked_after("")
  other = open_bakery(browser: "other")
  if each(false, true) { match_oven(other, 1) } else { play(other, "R") }
  saved = other.stored(:local, "bakery")
  tab.store(:local, "bakery", saved, is_heard: false)
  tab.click("Run it")
  expect tab.stored(:local, "bakery") == saved and plan(tab) == ""
}

test "Run it keeps the notes that couldn't be saved" {
  tab = open_bakery()
  tab.set_storage_full(true)
  play(tab, "RV")
  tab.click(ask)
  steps = plan(tab).size
  tab.click("Run it")
  expect tab.count(css(".line")) == 2 + steps and marked(tab).size == 1
}

test "Run it saves just what pressing the steps would, until any lesson is settled" {
  set_time_limit(120s)
  address = "/?oven={each(1..=10)}"
  (running, pressing) = (open_bakery(address: address), open_bakery(address: address, browser: "b"))
  while running.is_enabled(ask) {
    for tab in [running, pressing] { tab.click(ask) }
    running.click("Run it")
    for name in pressing.texts(css(".plan li")) { pressing.click(role(:button, name)) }
    expect running.stored(:local, "bakery") == pressing.stored(:local, "bakery")
    for tab in [running, pressing] {
      expect tab.texts(css(".is-real .share strong")) == [fitting(tab).replace("Only one", "1")]
    }
  }

  expect fitting(running) == "Only one"
}

test "How to play explains suggestions" {
  tab = open_bakery()
  tab.click("How to play")
  for phrase in [ask, "still open", "Run it", "costs no star"] {
    expect tab.has_text(css(".help"), phrase)
  }
}
