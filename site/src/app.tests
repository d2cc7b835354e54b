import test_tabs { BrowserTab, css, open_blank_tab, wait }
import ./helpers {
  assemble, backwards_recipe, first_recipe, fit, match_oven, open_bakery, open_oven, play,
  play_moves, shown_advice, stars,
}
import ./rules/oven { spell }
import ./rules/puzzles
import ./words

with test_tabs

test "the fullest screens fit a small phone" {
  set_time_limit(120s)
  tab = open_oven(10)
  tab.resize(360, 740)
  tab.click("Rocker")
  fit(tab, "Left", "turntable", 3)
  fit(tab, "Middle", "turntable", 3)
  fit(tab, "Right", "rack", 4)
  play(tab, "L")
  expect not tab.overflows_horizontally(css("html"))
  expect not tab.overflows_horizontally(css(".workbench"))
  tab.click("This is the oven")
  wait(2s)
  expect tab.count(css(".wishes li")) == 6
  expect not tab.overflows_horizontally(css("html"))
}

test "clicking about at random never breaks the page" {
  set_time_limit(120s)
  tab = open_bakery()
  if each(false, true) { match_oven(tab, 1) }
  tab.run_random_steps(60)
}

test "the model's buttons and the ticket's fit a window that's 320 wide" {
  set_time_limit(120s)
  tab = open_oven(10)
  tab.resize(320, 568)
  if each(false, true) { match_oven(tab, 10) }
  expect not tab.overflows_horizontally(css("html"))
}

type Screen = study | delivery | receipt | backwards | backwards_receipt | oven_list | help

// Each layout is tightest at its least width, which is one more than a style sheet's max-width.
const tight_widths = [320, 360, 441, 561, 681, 821, 1101]

const boxes: List<Text> = [
  "html", ".top-bar", ".oven-panel", ".paper", ".wishes li", ".workbench", "dialog", "button", "a",
]

test "nothing spills out of its panel or its button, on any screen, from 320 wide" {
  set_time_limit(120s)
  screen =
    each(Screen.study, :delivery, :receipt, :backwards, :backwards_receipt, :oven_list, :help)
  order = puzzles.order_for(10)
  tab = open_oven(10)
  assemble(tab, order.blueprint)
  play(tab, "LRV")
  is_backwards = screen is :backwards | :backwards_receipt
  if is_backwards or screen is :delivery | :receipt { tab.click("This is the oven") }
  if is_backwards or screen == :receipt { play_moves(tab, order.recipe) }
  if is_backwards { tab.click("Now backwards") }
  if screen == :backwards_receipt and order.backwards() is some(backwards) {
    play_moves(tab, backwards.recipe)
  }

  if screen == :oven_list { tab.click("Ovens") }
  if screen == :help { tab.click("How to play") }
  for width in tight_widths {
    tab.resize(width, 740)
    spilling = boxes.filter(box => tab.count(css(box)) > 0 and tab.overflows_horizontally(css(box)))
    expect (width, spilling) == (width, [])
  }
}

fn open_touch_screen(number: Int, width: Int, height: Int) -> BrowserTab {
  tab = open_blank_tab()
  tab.add_touch_screen()
  tab.resize(width, height)
  tab.store(:local, "muted", "true")
  tab.visit("/?oven={number}")
  tab
}

fn covers_oven(tab: BrowserTab, panel: Str) -> Bool {
  cover = tab.bounding_box(css(panel))
  tab.bounding_boxes(css(".bakehouse, .moves button")).any(box => box.overlaps(cover))
}

fn tap_beside_ticket(tab: BrowserTab, letters: Str) {
  for move in spell(letters) {
    expect not covers_oven(tab, ".ticket")
    tab.tap(words.move_name(move))
  }

  expect not covers_oven(tab, ".ticket")
}

test "both trays can be tapped out on a sideways phone and on a tablet" {
  set_time_limit(120s)
  (width, height) = each((844, 390), (834, 1194))
  tab = open_touch_screen(1, width, height)
  match_oven(tab, 1)
  tap_beside_ticket(tab, first_recipe)
  expect tab.texts(css(".count strong")) == ["9 moves"] and stars(tab) == [true, true, true]
  tab.tap("Now backwards")
  tap_beside_ticket(tab, backwards_recipe)
  expect shown_advice(tab) == "Delivered backwards, in par!"
}

test "the notebook is clear of the oven on a tablet" {
  set_time_limit(120s)
  (width, height) = each((700, 900), (1130, 800))
  expect not covers_oven(open_touch_screen(10, width, height), ".notebook")
}
