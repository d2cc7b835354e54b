import test_tabs { BrowserTab, css }
import ./helpers {
  first_recipe, hand_in, match_oven, open_bakery, open_order, play, play_moves, report,
  reveal_first_piece, shown_advice, sleep_through, stars, tenth_recipe,
}
import ./rules/blueprint { Blueprint, rack }
import ./rules/oven { Move, spell }

with test_tabs

// The experiments leave two loaves inside, which mustn't be there for the delivery.
fn open_first_order() -> BrowserTab { open_order(1, experiments: "LR") }

test "the order starts from an empty oven, and par earns all three stars" {
  tab = open_first_order()
  expect tab.texts(css(".wishes .loaf")) == ["B", "D", "A", "C"]
  expect tab.texts(css(".count > *")) == ["0 moves", "Par is 9"]
  expect tab.count(css(".bakehouse .is-inside")) == 0 and stars(tab) == [true, false, false]
  play(tab, "LLRP")
  expect tab.texts(css(".wishes .is-met .loaf")) == ["B"]
  expect tab.texts(css(".wishes [aria-current] .loaf")) == ["D"]
  expect tab.texts(css(".bakehouse .is-inside .loaf")) == ["A", "C"]
  expect tab.texts(css(".bakehouse .timer")) == ["3", "1"]
  play(tab, "LPPVP")
  expect shown_advice(tab) == "Delivered, still warm!" and tab.is_disabled("Work lever")
  tab.click("Bake it again")
  tab.reload()
  expect tab.texts(css(".count strong")) == ["0 moves"] and stars(tab) == [true, true, true]
}

test "an empty pull doesn't count against par, but a wasted lever does" {
  tab = open_first_order()
  play(tab, "LLRP LPP VVV P")
  expect tab.count(css(".trail .is-over")) == 2 and stars(tab) == [true, true, false]
  tab.click("Bake it again")
  play(tab, "P" + first_recipe)
  expect stars(tab) == [true, true, true]
}

test "a wrong loaf stops the delivery until it's undone" {
  tab = open_first_order()
  expect tab.is_disabled("Undo")
  play(tab, "LP")
  expect shown_advice(tab) == "That was loaf A, and B had to be next. Undo, or start over."
  expect tab.texts(css(".wishes .is-missed .loaf")) == ["B"] and tab.is_disabled("Load left")
  tab.click(css(".bakehouse .load_left"))
  tab.click("Undo")
  expect tab.texts(css(".count strong")) == ["1 move"]
  expect report(tab) == "That move is taken back."
  expect tab.texts(css(".bakehouse .is-inside .loaf")) == ["A"]
  play(tab, "LRP LPP VP")
  expect stars(tab) == [true, true, true]
}

test "a hint says what to do next or how far to go back, and costs the star for par" {
  tab = open_first_order()
  play(tab, "RRL")
  tab.click("Hint")
  expect shown_advice(tab) == "It can't be done from here. Undo 2 moves."
  for _ in 0..3 { tab.click("Undo") }
  expect shown_advice(tab).starts_with("The dough goes in alphabetically")
  tab.click("Hint")
  expect shown_advice(tab) == "The baker's next move: load left."
  play(tab, first_recipe)
  expect stars(tab) == [true, true, false]
}

test "a wrong guess costs the first star" {
  tab = open_bakery()
  hand_in(tab, Blueprint(:flap, rack(2), rack(2)))
  match_oven(tab, 1)
  expect stars(tab) == [false, false, false]
}

test "starting over gives another chance at par, even after a hint on the first move" {
  tab = open_first_order()
  tab.click("Hint")
  tab.click("Start over")
  expect shown_advice(tab).starts_with("The dough goes in alphabetically")
  play(tab, first_recipe)
  expect stars(tab) == [true, true, true]
}

test "a fussy customer takes a loaf only at just the right brownness" {
  tab = open_order(5)
  expect tab.texts(css(".wishes .loaf")) == ["A", "C", "E", "B", "D"]
  expect tab.texts(css(".wishes .shade"))[..2] == ["brown 4", "any shade"]
  play(tab, "RLRP")
  expect shown_advice(tab) == "Loaf A has brownness 3, and it had to be 4. Undo, or start over."
  tab.click("Undo")
  play(tab, "L P R P VV PPP")
  expect shown_advice(tab) == "Delivered, still warm!"
}

test "a question left open in another tab can't take back the star for matching unaided" {
  (asking, matching) = (open_bakery(), open_bakery())
  asking.click("Reveal a piece")
  match_oven(matching, 1)
  expect stars(matching) == [true, false, false]
  asking.click("Ask her")
  expect stars(matching) == [true, false, false] and stars(asking) == [true, false, false]
}

test "neither an undo nor a reload wipes out a hint" {
  tab = open_first_order()
  play(tab, "L")
  tab.click("Hint")
  tab.click("Undo")
  tab.reload()
  play(tab, first_recipe)
  expect stars(tab) == [true, true, false]
}

test "a revealed piece costs the first star" {
  tab = open_bakery()
  reveal_first_piece(tab)
  match_oven(tab, 1)
  play(tab, first_recipe)
  expect stars(tab) == [false, true, true]
}

test "each lesson can be matched with its own buttons, and delivered for three stars" {
  set_time_limit(120s)
  number = OvenNumber(each(1..=10))
  order = puzzles.order_for(number)
  tab = open_order(number)
  expect tab.texts(css(".count > *")) == ["0 moves", "Par is {order.recipe.size}"]
  play_moves(tab, order.recipe)

  // The loaves cool on the board from left to right, just as the ticket lists them.
  cooling = List.filled_by(order.wishes.size, place => {
    tab.texts(css(".is-cooling[transform='translate({110 + 54 * place}.0 506.0)'] .loaf")).join("")
  })

  expect cooling == tab.texts(css(".wishes .is-met .loaf"))
  expect stars(tab) == [true, true, true]
}

test "a hint goes when its tab wakes to find other moves, even if there are as many" {
  tab = open_first_order()
  play(tab, "LL")
  tab.click("Hint")
  expect shown_advice(tab) == "The baker's next move: load right."
  _ = sleep_through(tab, other => {
    for _ in 0..2 { other.click("Undo") }
    play(other, "RR")
  })

  expect tab.attribute(css(".trail li:first-child"), "aria-label") == "Load right"
  expect shown_advice(tab).starts_with("The dough goes in alphabetically")
}

// In each pair, the first move is made before the tab sleeps, and the second takes its place.
type Swaps = List<(Move, Move)> where it.size <= 4

// The picture's handles can be clicked even when a tray is spoiled.
fn attempt(tab: BrowserTab, move: Move) {
  tab.click(css(if move == :pull { ".bakehouse .exit" } else { ".bakehouse .{move.name}" }))
}

test "a tab that wakes shows the delivery as it now is, with no hint or with the right one" (
  swaps: Swaps,
  extra: Move?,
) {
  set_time_limit(120s)
  tab = open_first_order()
  for (move, _) in swaps { attempt(tab, move) }
  tab.click("Hint")
  awake = sleep_through(tab, other => {
    other.click("Start over")
    other.click("Hint")
    for (_, move) in swaps { attempt(other, move) }
    if extra is some(move) { attempt(other, move) }
  })

  awake.reload()
  without_hint = awake.screen()
  awake.click("Hint")
  expect tab.screen() == without_hint or tab.screen() == awake.screen()
}

test "a spoiled ticket doesn't point to a loaf to pull next" {
  tab = open_first_order()
  play(tab, "LP")
  expect shown_advice(tab) == "That was loaf A, and B had to be next. Undo, or start over."
  expect tab.count(css(".wishes [aria-current]")) == 0
  tab.click("Undo")
  expect tab.texts(css(".wishes [aria-current] .loaf")) == ["B"]
}

type Detour = List<Move> where it.size <= 5

test "the ticket's marks are true of the loaves that have come out" (start: u8, detour: Detour) {
  set_time_limit(120s)
  wanted: List<Text> = ["B", "D", "A", "C"]
  recipe = spell(first_recipe)
  tab = open_first_order()
  var out = List<Text>()
  for move in recipe[..Int(start) % (recipe.size + 1)] + detour {
    if tab.is_disabled("Work lever") { break }
    attempt(tab, move)
    if report(tab).strip_prefix("Out comes loaf ") is some(rest) { out.push(rest[..1]) }
  }

  right = if out == wanted[..out.size] { out.size } else { out.size - 1 }
  next = wanted[right..min(right + 1, wanted.size)].list()
  (missed, current) = if right < out.size { (next, List<Text>()) } else { (List<Text>(), next) }
  expect tab.texts(css(".wishes .is-met .loaf")) == wanted[..right]
  expect tab.texts(css(".wishes .is-missed .loaf")) == missed
  expect tab.texts(css(".wishes [aria-current] .loaf")) == current
}

test "the last lesson has a fussy customer, and makes a master baker" {
  tab = open_order(10)
  expect report(tab) == "The wall is down, the oven is empty, and a customer is waiting."
  expect shown_advice(tab)
    == "A loaf's tag is its brownness now. The pull that brings it out adds one more."
  play(tab, tenth_recipe)
  expect shown_advice(tab) == "You're a master baker!" and stars(tab) == [true, true, true]
}

test "a load with no dough left isn't counted, and Undo takes back the move before it" {
  tab = open_order(1)
  play(tab, "LLRP LR")
  expect report(tab) == "There's no dough left to load."
  expect tab.texts(css(".count strong")) == ["5 moves"]
  tab.click("Undo")
  expect tab.texts(css(".count strong")) == ["4 moves"]
  expect tab.texts(css(".wishes .is-met .loaf")) == ["B"]
}
