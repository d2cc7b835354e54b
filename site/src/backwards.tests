// The backwards tray, as it's played in the page.
import json
import test_tabs { BrowserTab, css }
import ./helpers {
  backwards_recipe, brick_up, first_recipe, match_oven, open_bakery, open_order, open_oven,
  open_receipt, play, play_moves, report, shown_advice, sleep_through, stars, tenth_recipe,
}
import ./rules/oven { spell }
import ./rules/puzzles

with test_tabs

fn open_backwards() -> BrowserTab {
  tab = open_receipt(1, first_recipe)
  tab.click("Now backwards")
  tab
}

// The loaves that are wanted, the count of moves and par.
fn ticket(tab: BrowserTab) -> Text {
  "{tab.texts(css(".wishes .loaf")).join(" ")}, {tab.texts(css(".count > *")).join(", ")}"
}

test "once the order is delivered, the same customer wants it backwards" {
  tab = open_bakery()
  match_oven(tab, 1)
  expect not tab.is_visible("Now backwards")
  play(tab, first_recipe)
  expect not tab.is_visible("Back to the first order")
  tab.click("Now backwards")
  expect tab.texts(css(".ticket h3"))
    == ["The backwards tray. The milkman would like, in this order"]
  expect ticket(tab) == "C A D B, 0 moves, Par is 9"
  expect tab.count(css(".bakehouse .is-inside")) == 0 and tab.count(css(".is-cooling")) == 0
  play(tab, backwards_recipe)
  expect shown_advice(tab) == "Delivered backwards, in par!" and tab.is_disabled("Work lever")
  expect tab.is_visible("Next oven") and not tab.is_visible("Now backwards")
}

test "a wrong loaf spoils the backwards tray, and Undo, Hint and Start over work on it" {
  tab = open_backwards()
  play(tab, "LP")
  expect shown_advice(tab) == "That was loaf A, and C had to be next. Undo, or start over."
  tab.click("Undo")
  expect ticket(tab) == "C A D B, 1 move, Par is 9" and report(tab) == "That move is taken back."
  tab.click("Hint")
  expect shown_advice(tab) == "The baker's next move: load right."
  play(tab, "L")
  tab.click("Hint")
  expect shown_advice(tab) == "It can't be done from here. Undo 1 move."
  tab.click("Start over")
  expect ticket(tab) == "C A D B, 0 moves, Par is 9"
}

test "the keys play the backwards tray, and Z undoes a move until it's delivered" {
  tab = open_backwards()
  for name in "z left left z right left down down left down up down z up".split(' ') {
    tab.press(name)
  }

  expect ticket(tab) == "C A D B, 9 moves, Par is 9"
  expect shown_advice(tab) == "Delivered backwards, in par!"
}

test "the receipt goes by the moves alone, and Bake it again starts the backwards tray afresh" {
  tab = open_backwards()
  play(tab, "VV" + backwards_recipe)
  expect shown_advice(tab) == "Delivered backwards, 2 moves over par."
  tab.click("Bake it again")
  expect ticket(tab) == "C A D B, 0 moves, Par is 9"
  tab.click("Hint")
  play(tab, "P" + backwards_recipe)
  expect shown_advice(tab) == "Delivered backwards, in par!"
}

test "one move over par is said in the singular" {
  tab = open_receipt(2, "RLRR PV PPP")
  tab.click("Now backwards")
  play(tab, "V RP RRPP RP")
  expect shown_advice(tab) == "Delivered backwards, 1 move over par."
}

test "the last lesson's backwards receipt says nothing of a master baker, and leads to oven 11" {
  tab = open_receipt(10, tenth_recipe)
  tab.click("Now backwards")
  expect ticket(tab) == "B E A F D C, 0 moves, Par is 18"
  play(tab, "LLLRR VVRP VVPPP VVPP")
  expect shown_advice(tab) == "Delivered backwards, in par!"
  expect not tab.has_text(css(".ticket"), "master baker")
  tab.click("Next oven")
  expect tab.texts(css(".story h2")) == ["Oven No. 11"]
}

test "par on the backwards tray doesn't earn the star that the first order missed" {
  tab = open_receipt(2, "VRLRR PV PPP")
  expect ticket(tab) == "D B C A, 10 moves, Par is 9" and stars(tab) == [true, true, false]
  tab.click("Now backwards")
  expect ticket(tab) == "A C B D, 0 moves, Par is 8"
  play(tab, "RP RRPP RP")
  expect shown_advice(tab) == "Delivered backwards, in par!" and stars(tab) == [true, true, false]
  tab.click("Back to the first order")
  expect ticket(tab) == "D B C A, 10 moves, Par is 9" and stars(tab) == [true, true, false]
}

test "a fussy customer takes the backwards tray in any shade" {
  tab = open_receipt(7, "LLLV RRP VV PPPP")
  expect ticket(tab) == "A D E B C, 13 moves, Par is 13"
  expect tab.texts(css(".wishes strong.shade")) == ["brown 5", "brown 5"]
  tab.click("Now backwards")
  expect ticket(tab) == "C B E D A, 0 moves, Par is 11"
  expect tab.count(css(".wishes .shade", text: "any shade")) == 5
  expect shown_advice(tab).starts_with("The dough goes in alphabetically")
  play(tab, "LLLL PRV PPPP")
  expect tab.texts(css(".is-cooling .loaf"))[3..] == ["D", "E"]
  expect tab.texts(css(".is-cooling .brownness"))[3..] == ["6", "3"]
  expect shown_advice(tab) == "Delivered backwards, in par!"
}

test "a stranger's oven has a backwards tray too" {
  tab = open_receipt(24, "RRLRL VLP VP VVV PPP VP")
  expect ticket(tab).starts_with("C A E B F D, 18 moves") and tab.count(css(".one-way")) == 0
  tab.click("Now backwards")
  expect ticket(tab) == "D F B E A C, 0 moves, Par is 20"
  play(tab, "LLVLR VVLRP VVP VVPP VPP")
  expect shown_advice(tab) == "Delivered backwards, in par!"
}

// With two chutes, C can only come first if A and B wait on the right. Then E has to pass D, which
// puts D behind B, and C E A D B wants it in front.
test "an oven that can't bring its tray out backwards says so, and doesn't ask for it" {
  tab = open_order(11)
  play_moves(tab, puzzles.order_for(11).recipe)
  expect ticket(tab) == "B D A E C, 12 moves, Par is 12"
  expect tab.texts(css(".one-way")) == ["This oven can't bring these loaves out backwards."]
  expect tab.is_visible("Next oven") and not tab.is_visible("Now backwards")
}

test "the button or a reload returns to the first receipt as it was, and the next try starts afresh" {
  tab = open_receipt(1, first_recipe)
  (receipt, save) = (tab.screen(), tab.stored(:local, "bakery"))
  tab.click("Now backwards")
  play(tab, each("LR", "LP", backwards_recipe))
  if tab.is_visible("Hint") { tab.click("Hint") }
  if each(false, true) { tab.reload() } else { tab.click("Back to the first order") }
  expect ticket(tab) == "B D A C, 9 moves, Par is 9" and stars(tab) == [true, true, true]
  expect tab.screen() == receipt and tab.stored(:local, "bakery") == save
  tab.click("Now backwards")
  expect ticket(tab) == "C A D B, 0 moves, Par is 9" and tab.is_disabled("Start over")
}

test "going to another oven ends the backwards tray" {
  tab = open_backwards()
  play(tab, backwards_recipe)
  tab.click("Next oven")
  expect tab.texts(css(".story h2")) == ["The Long Arm"] and not tab.is_disabled("Load left")
  tab.back()
  expect ticket(tab) == "B D A C, 9 moves, Par is 9"
}

test "bricking the oven up ends the backwards tray, from this tab or another" {
  tab = open_backwards()
  play(tab, "LR")
  mason = if each(false, true) { tab } else { open_oven(1) }
  brick_up(mason)
  expect tab.count(css(".wall:not(.is-open)")) == 1
  expect tab.count(css(".notebook")) == 1 and tab.count(css(".line")) == 0
  match_oven(tab, 1)
  expect ticket(tab) == "B D A C, 0 moves, Par is 9"
}

test "baking the first order again in another tab ends it for good, even by the same moves" {
  tab = open_backwards()
  save = tab.stored(:local, "bakery")
  other = open_oven(1)
  other.click("Bake it again")
  expect ticket(tab) == "B D A C, 0 moves, Par is 9"
  play(other, first_recipe)
  expect tab.stored(:local, "bakery") == save and ticket(tab) == "B D A C, 9 moves, Par is 9"
}

test "a tab that wakes to the first order doesn't carry a hint over from the backwards tray" {
  tab = open_backwards()
  tab.click("Hint")
  _ = sleep_through(tab, other => {
    other.click("Bake it again")
    other.click("Hint")
  })

  expect ticket(tab) == "B D A C, 0 moves, Par is 9"
  expect shown_advice(tab).starts_with("The dough goes in alphabetically")
}

test "each tab has its own backwards tray, which outlasts progress at another oven" {
  tab = open_backwards()
  (twin, elsewhere) = (open_oven(1), open_oven(2))
  twin.click("Now backwards")
  for player in [tab, twin, elsewhere, tab] { play(player, "L") }
  expect ticket(tab) == "C A D B, 2 moves, Par is 9" and ticket(twin) == "C A D B, 1 move, Par is 9"
  expect elsewhere.count(css(".line")) == 1
}

const controls: List<Text> = [
  "Load left", "Load right", "Work lever", "Pull a loaf", "Undo", "Start over", "Hint",
  "Bake it again",
]

type Presses = List<u8> where it.size <= 8

test "nothing that's pressed on the backwards tray changes the save" (start: u8, presses: Presses) {
  set_time_limit(120s)

  // This delivery had a hint, so there's still a star that could be handed out by mistake. The
  // page would spell the save out more fully, so even writing it back as it was would show.
  moves = json.encode(spell(first_recipe).map(move => "{move.name}"))
  delivery = `{"attempts":` + moves + `,"had_hint":true}`
  save =
    `{"ovens":[[1,{"study":{"is_matched":true},"has_delivered":true,"delivery":` + delivery + `}]]}`
  tab = open_oven(1)
  tab.store(:local, "bakery", save)
  tab.click("Now backwards")
  recipe = spell(backwards_recipe)
  play_moves(tab, recipe[..Int(start) % (recipe.size + 1)])
  for press in presses {
    usable = controls.filter(label => tab.is_visible(label) and not tab.is_disabled(label))
    tab.click(usable[Int(press) % usable.size])
  }

  expect ticket(tab).starts_with("C A D B")
  expect tab.stored(:local, "bakery") == save and stars(tab) == [true, true, false]
}

test "the focus follows the ticket, so a screen reader keeps its place" {
  tab = open_backwards()
  expect tab.is_focused(css(".ticket h3"))
  if each(false, true) {
    play(tab, backwards_recipe)
    expect tab.is_focused("Next oven")
    expect tab.texts(css(".ticket [role=status]")) == ["Delivered backwards, in par!"]
    if each(false, true) {
      tab.click("Bake it again")
      expect tab.is_focused(css(".ticket h3"))
    }
  }

  tab.click("Back to the first order")
  expect tab.is_focused("Next oven")
}

test "How to play explains the backwards tray" {
  tab = open_bakery()
  tab.click("How to play")
  expect tab.has_text(css(".steps"), "Now backwards asks for the same loaves in the opposite order")
}
