import test_tabs { BrowserTab, css, open_tab }
import ./rules/blueprint { Bay, Blueprint }
import ./rules/oven { Move, spell }
import ./rules/puzzles { OvenNumber, puzzle }
import ./words { bay_name, mechanism_name, move_name }

// Sound is turned off, since only Chromium can play it, and the simulated browser is quicker.
pub fn open_bakery(address: Str = "/", browser: Str = "player") -> BrowserTab {
  tab = open_tab(address, browser: browser)
  tab.store(:local, "muted", "true")
  tab
}

pub fn open_oven(number: OvenNumber) -> BrowserTab { open_bakery(address: "/?oven={number}") }

// The oven has just been matched, so its order is on the ticket.
pub fn open_order(number: OvenNumber, experiments: Str = "") -> BrowserTab {
  tab = open_oven(number)
  play(tab, experiments)
  match_oven(tab, number)
  tab
}

pub fn open_receipt(number: OvenNumber, recipe: Str) -> BrowserTab {
  tab = open_order(number)
  play(tab, recipe)
  tab
}

pub fn play_moves(tab: BrowserTab, moves: [Move]) {
  for move in moves { tab.click(move_name(move)) }
}

// Presses the buttons for moves that are written as `spell` reads them.
pub fn play(tab: BrowserTab, letters: Str) { play_moves(tab, spell(letters)) }

pub fn choose_from_list(tab: BrowserTab, name: Str) {
  tab.click("Ovens")
  tab.click(css(".oven-list a", showing: name))
}

pub fn brick_up(tab: BrowserTab) {
  for label in ["Ovens", "Brick this one up again", "Brick it up"] { tab.click(label) }
}

// The baker only names her price the first time.
pub fn reveal_first_piece(tab: BrowserTab) {
  tab.click("Reveal a piece")
  tab.click("Ask her")
}

pub fn report(tab: BrowserTab) -> Text { tab.texts(css(".report")).join("") }

pub fn shown_advice(tab: BrowserTab) -> Text { tab.texts(css(".advice")).join("") }

pub fn verdict(tab: BrowserTab) -> Text { tab.texts(css(".verdict")).join("") }

pub fn stars(tab: BrowserTab) -> List<Bool> {
  [1, 2, 3].map(place => tab.count(css(".star-list .is-earned:nth-child({place})")) == 1)
}

// Puts a part in one bay of the model.
pub fn fit(tab: BrowserTab, bay: Str, kind: Str, capacity: Int) {
  tab.click("{bay} {kind}")
  tab.click("{bay} holds {capacity}")
}

pub fn assemble(tab: BrowserTab, model: Blueprint) {
  tab.click(mechanism_name(model.mechanism))
  for bay in Bay.all {
    if model.part(bay) is some(part) { fit(tab, bay_name(bay), part.kind.name, part.capacity) }
  }
}

pub fn hand_in(tab: BrowserTab, model: Blueprint) {
  assemble(tab, model)
  tab.click("This is the oven")
}

pub fn match_oven(tab: BrowserTab, number: OvenNumber) { hand_in(tab, puzzle(number).blueprint) }

// One of the shortest ways to fill the first oven's order, which is for B, D, A and C.
pub const first_recipe = "LLRP LPP VP"

// One of the shortest ways to fill the last lesson's order.
pub const tenth_recipe = "LLRV LLVR VPVP VPPV VPP"

// One of the shortest ways to fill the first oven's order backwards.
pub const backwards_recipe = "LRL PP LP VP"

// Another tab takes these steps while this one is frozen, or is waiting behind the Back button. So
// this one hears only how they ended. Returns the other tab.
pub fn sleep_through(tab: BrowserTab, steps: fn(BrowserTab)) -> BrowserTab {
  other = open_bakery(address: tab.address(), browser: "awake")
  other.store(:local, "bakery", tab.stored(:local, "bakery") else panic("the game has begun"))
  steps(other)
  tab.store(:local, "bakery", other.stored(:local, "bakery") else panic("it was just stored"))
  other
}
