// The layout at the usual font size. These tests look inside every box and dialog for something too
// wide, and tap their way through the game. A page test can't enlarge the font, so that's left to
// test/layout.py, along with the search for overlaps on every screen.
import test_tabs { BrowserTab, css, open_blank_tab, wait }
import ./helpers {
  assemble, backwards_recipe, first_recipe, match_oven, open_oven, play, play_moves, shown_advice,
  stars,
}
import ./rules/oven { spell }
import ./rules/puzzles
import ./words

with test_tabs

// A layout is tightest at its least width, which is a pixel over one of its style sheet's limits.
fn least_widths(sheet: [u8]) -> List<Int> {
  sheet.utf8_lossy().lines().filter_map(line => {
    (limit, _) = (try line.strip_prefix("@media (max-width: ")).cut(')')
    ems = try limit.strip_suffix("em")?.to_float()
    try (ems * 16.0).floor().to_int() + 1
  })
}

const page_sheet = embed "../style.css"
const panel_files = embed "../src/"

fn tight_widths() -> List<Int> {
  var widths = Set.of(least_widths(page_sheet))
  for (name, contents) in panel_files {
    if name.ends_with(".css") {
      for width in least_widths(contents) { widths.add(width) }
    }
  }

  widths.keys().sorted()
}

type Screen =
  | new_study
  | study
  | delivery
  | receipt
  | backwards
  | backwards_receipt
  | oven_list
  | help

// The last lesson has the most parts to choose from, and the most loaves on its ticket.
fn open_fullest(screen: Screen) -> BrowserTab {
  order = puzzles.order_for(10)
  tab = open_oven(10)
  if screen == :new_study { return tab }
  assemble(tab, order.blueprint)
  play(tab, "LRV")
  if screen == :oven_list { tab.click("Ovens") }
  if screen == :help { tab.click("How to play") }
  if screen is :study | :oven_list | :help { return tab }
  tab.click("This is the oven")
  expect tab.count(css(".wishes li")) == 6
  if screen == :delivery { return tab }
  play_moves(tab, order.recipe)
  if screen == :receipt { return tab }
  tab.click("Now backwards")
  if screen == :backwards { return tab }
  play_moves(tab, order.backwards()?.recipe else panic("every lesson has a backwards tray"))
  tab
}

const boxes: List<Text> = [
  "html", ".top-bar", ".oven-panel", ".paper", ".wishes li", ".workbench", "dialog", "button", "a",
]

fn expect_no_spill(tab: BrowserTab, width: Int, height: Int) {
  tab.resize(width, height)
  spilling = boxes.filter(box => tab.count(css(box)) > 0 and tab.overflows_horizontally(css(box)))
  expect (width, height, spilling) == (width, height, [])
}

test "nothing spills out of its panel or its button, on any screen, from 320 wide" {
  set_time_limit(120s)
  widths = tight_widths()
  expect widths.first() == 320
  tab = open_fullest(each(Screen.all))
  for width in widths { expect_no_spill(tab, width, 740) }

  // The same goes for two small phones, once the ticket has grown into its place.
  wait(2s)
  expect_no_spill(tab, 320, 568)
  expect_no_spill(tab, 360, 740)
}

// Two suspects are left, and the dough has run out. No suggestion has more steps than this one.
test "the longest suggestion fits from 320 wide, and takes no room from the notes" {
  set_time_limit(120s)
  tab = open_oven(6)
  play(tab, "LPLLLVPRRPRRVVP LLVV PPPPPP" + "RP".repeat(15))
  tab.resize(each([320] + least_widths(page_sheet)), 568)
  room = tab.bounding_box(css(".pages")).height
  tab.click("Suggest an experiment")
  expect tab.count(css(".plan li")) == 9
  (controls, slip) = (tab.bounding_box(css(".moves")), tab.bounding_box(css(".slip")))
  expect controls.y >= 0.0 and slip.y + slip.height <= 568.0
  tab.click("Run it")
  expect tab.bounding_box(css(".pages")).height >= room
  for box in ["html", ".suggestion", ".slip", ".slip li"] {
    expect not tab.overflows_horizontally(css(box))
  }
}

fn open_touch_screen(number: Int, width: Int, height: Int) -> BrowserTab {
  tab = open_blank_tab()
  tab.add_touch_screen()
  tab.resize(width, height)
  tab.store(:local, "muted", "true")
  tab.visit("/?oven={number}")
  tab
}

fn covers_oven(tab: BrowserTab, panel: Str) -> Bool {
  cover = tab.bounding_box(css(panel))
  tab.bounding_boxes(css(".bakehouse, .moves button")).any(box => box.overlaps(cover))
}

fn tap_beside_ticket(tab: BrowserTab, letters: Str) {
  for move in spell(letters) {
    expect not covers_oven(tab, ".ticket")
    tab.tap(words.move_name(move))
  }

  expect not covers_oven(tab, ".ticket")
}

test "both trays can be tapped out on a sideways phone and on a tablet" {
  set_time_limit(120s)
  (width, height) = each((844, 390), (834, 1194))
  tab = open_touch_screen(1, width, height)
  match_oven(tab, 1)
  tap_beside_ticket(tab, first_recipe)
  expect tab.texts(css(".count strong")) == ["9 moves"] and stars(tab) == [true, true, true]
  tab.tap("Now backwards")
  tap_beside_ticket(tab, backwards_recipe)
  expect shown_advice(tab) == "Delivered backwards, in par!"
}

test "the notebook is clear of the oven on a tablet" {
  set_time_limit(120s)
  (width, height) = each((700, 900), (1130, 800))
  expect not covers_oven(open_touch_screen(10, width, height), ".notebook")
}
