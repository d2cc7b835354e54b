import test_tabs { BrowserTab, css }
import ./helpers { fit, match_first_oven, open_bakery, play }

with test_tabs

const ask = "Suggest an experiment"

// The steps on the slip, in the letters that `play` reads, with N for New batch.
fn plan(tab: BrowserTab) -> Text {
  tab.texts(css(".plan li"))
    .map(name => match name {
      "Load left" => "L"
      "Load right" => "R"
      "Work lever" => "V"
      "Pull a loaf" => "P"
      "New batch" => "N"
      else => "?"
    })
    .join("")
}

fn forecast(tab: BrowserTab) -> List<Text> {
  shares = tab.texts(css(".forecast .share"))
  answers = tab.texts(css(".forecast .answer"))
  List.filled_by(answers.size, place => "{answers[place]}: {shares[place]}")
}

fn asked_after(letters: Str, number: Int = 1) -> BrowserTab {
  tab = open_bakery(address: "/?oven={number}")
  play(tab, letters)
  tab.click(ask)
  tab
}

test "asking shows the steps and the forecast, and writes nothing" {
  tab = asked_after("")
  expect plan(tab) == "LLL"
  expect forecast(tab) == ["C goes in: 8 ovens", "C is refused: 8 ovens"]
  expect tab.texts(css(".suggestion [role=status]"))
    == ["Try this: load left, load left, load left."]
  expect tab.count(css(".line")) == 0 and tab.stored(:local, "bakery") is none
}

test "the forecast has each answer's loaf and brownness, with the commonest first" {
  tab = asked_after("V", number: 10)
  expect plan(tab) == "RP"
  expect forecast(tab) == ["nothing comes out: 1,539 ovens", "A comes out, brownness 1: 891 ovens"]
  tab.click("New batch")
  play(tab, "LR")
  tab.click(ask)
  expect plan(tab) == "P" and tab.texts(css(".forecast .loaf")) == ["A", "B"]
  expect forecast(tab) == [
    "A comes out, brownness 2: 891 ovens",
    "B comes out, brownness 1: 810 ovens",
    "nothing comes out: 729 ovens",
  ]
}

test "the model and a revealed piece neither narrow a suggestion nor take it down" {
  tab = asked_after("")
  fit(tab, "Right", "rack", 3)
  tab.click("Reveal a piece")
  tab.click("Ask her")
  for _ in 0..2 {
    expect plan(tab) == "LLL" and forecast(tab) == ["C goes in: 8 ovens", "C is refused: 8 ovens"]
    tab.click(ask)
  }
}

test "the button is disabled with one suspect, and goes at the match with its suggestion" {
  tab = asked_after("")
  match_first_oven(tab)
  expect not tab.is_visible(ask) and plan(tab) == ""
  other = open_bakery(browser: "other")
  play(other, "LLL P RRR V")
  expect other.is_enabled(ask)
  play(other, "P")
  expect other.is_disabled(ask)
}

test "the baker's batch takes a suggestion down" {
  tab = asked_after("")
  fit(tab, "Left", "rack", 2)
  fit(tab, "Right", "chute", 2)
  tab.click("This is the oven")

  // She has made the very moves that were suggested.
  expect tab.texts(css(".jotting")) == ["in, left", "in, left", "in, left"] and plan(tab) == ""
}

test "going to another oven takes a suggestion down for good, even if its notes are the same" {
  tab = asked_after("", number: 8)
  expect plan(tab) == "LP"
  tab.click("Ovens")
  tab.click(css(".oven-list a", showing: "The Smuggler"))
  expect plan(tab) == ""
  tab.back()
  expect plan(tab) == ""
}

test "another tab's note takes a suggestion down for good, but its model doesn't" {
  (tab, other) = (asked_after(""), open_bakery())
  fit(other, "Left", "rack", 3)
  expect plan(tab) == "LLL"
  play(other, each("L", "V"))
  expect plan(tab) == ""
  other.click("Ovens")
  other.click("Brick this one up again")
  other.click("Brick it up")
  expect tab.count(css(".line")) == 0 and plan(tab) == ""
}
