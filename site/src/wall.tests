// A walled oven gives nothing away: ovens that have left the same notes are drawn just alike.
import test_tabs { BrowserTab, css }
import ./helpers { assemble, open_bakery, play }
import ./rules/blueprint { Bay, Blueprint }
import ./rules/notes { observe }
import ./rules/oven { Move, Outcome, spell }
import ./rules/puzzles { OvenNumber, Puzzle, puzzle }

with test_tabs

// A test can't list an element's attributes, so these are the ones that it asks for.
const attribute_names: List<Text> = """
  class style id role title alt href hidden disabled tabindex value max viewBox transform opacity
  fill stroke stop-color d points x y width height cx cy r rx ry x1 y1 x2 y2
  aria-label aria-description aria-pressed aria-current aria-disabled aria-hidden aria-labelledby
  """.words()
  .map(name => copy name)

// A selector for the element at `path` and for each one inside it, with all of their attributes.
fn selectors(tab: BrowserTab, path: Str, names: [Text]) -> List<Text> {
  child_count = tab.count(css("{path} > *"))
  values =
    names.filter_map(name => tab.attribute(css(path), name).map(value => "[{name}=\"{value}\"]"))
  var found: List<Text> = [path + values.join("")]
  if child_count == 0 { return found }
  below = names.filter(name => tab.count(css("{path} [{name}]")) > 0)
  for child in 1..=child_count {
    found += selectors(tab, "{path} > :nth-child({child})", below)
  }

  found
}

// All that's meant to be hidden about a puzzle, a fact at a time.
fn secrets(hidden: Puzzle) -> List<Text> {
  var facts: List<Text> = [
    hidden.blueprint.mechanism.name,
    "{hidden.tray_size} loaves",
    "{hidden.fussy_count} fussy",
  ]
  for bay in Bay.all {
    part = hidden.blueprint.part(bay) else continue
    facts += ["{bay.name} {part.kind.name}", "{bay.name} {part.capacity}"]
  }

  facts
}

// Ovens that leave the same notes, ending in `last`. Each has some secret that those before lack.
fn lookalikes(moves: [Move], last: Outcome?) -> List<OvenNumber> {
  numbers = List.filled_by(400, index => OvenNumber(70_000 + index))
  records = numbers.map(number => observe(puzzle(number).blueprint, moves))
  wanted =
    records.first_where(notes => notes.last()?.outcome == last) else panic("some oven ends so")
  var chosen = List<OvenNumber>(), known = Set<Text>()
  for index, number in numbers {
    if records[index] == wanted and secrets(puzzle(number)).count(fact => known.add(fact)) > 0 {
      chosen.push(number)
    }
  }

  chosen
}

fn study(tab: BrowserTab, number: OvenNumber, model: Blueprint, letters: Str) {
  tab.visit("/?oven={number}")
  assemble(tab, model)
  play(tab, letters)
  tab.click("Suggest an experiment")
  expect tab.count(css(".open-pieces, .plan, .forecast")) == 3
}

fn wording(tab: BrowserTab, number: OvenNumber) -> Text {
  "{tab.title()}\n{tab.screen()}".replace("{number}", "N")
}

fn attribute_counts(tab: BrowserTab) -> List<Int> {
  attribute_names.map(name => tab.count(css(".bakery [{name}]")))
}

// The model is right for the first oven and wrong for the rest, and that mustn't show either.
fn expect_alike(letters: Str, last: Outcome?) {
  numbers = lookalikes(spell(letters), last)
  expect numbers.size >= 4
  model = puzzle(numbers[0]).blueprint
  tab = open_bakery()
  study(tab, numbers[0], model, letters)
  (text, counts) = (wording(tab, numbers[0]), attribute_counts(tab))
  elements = selectors(tab, ".bakery", attribute_names)
  for number in numbers[1..] {
    study(tab, number, model, letters)
    expect wording(tab, number) == text
    expect tab.count(css(".bakery, .bakery *")) == elements.size and attribute_counts(tab) == counts
    if tab.count(css(elements.join(", "))) != elements.size {
      expect elements.first_where(element => tab.count(css(element)) == 0) is none
    }
  }
}

test "the page is the same for ovens that have behaved alike, after each kind of attempt" {
  set_time_limit(5m)
  (letters, last): (Str, Outcome?) = each(
    ("", none),
    ("LRLR", :loaded(3)),
    ("LRLV", :swung),
    ("LRLVP", :pulled(2, 2)),
    ("RLLL", :refused(3)),
    ("LLRRV", :jammed),
    ("LLP", :nothing_came),
  )
  expect_alike(letters, last)
}
