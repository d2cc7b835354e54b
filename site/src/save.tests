import test_tabs { BrowserTab, css }
import ./helpers { open_bakery, open_oven, play }

with test_tabs

// Two games, as the first version of the page saved them. The rules' own tests run as native code,
// so these also show that a number gives the same puzzle in a browser.
const first_save: [u8] = embed "samples/first_save.json"

fn resume(number: Int) -> BrowserTab {
  tab = open_bakery()
  tab.store(:local, "bakery", first_save.utf8_lossy())
  tab.visit("/?oven={number}")
  tab
}

test "an old save of a study comes back with the same notes and the same model" {
  tab = resume(4711)
  expect tab.texts(css(".notebook h4")) == ["Batch 1", "Batch 2", "Batch 3, the baker's"]
  expect tab.texts(css(".pulled .loaf")) == ["A", "B"]
  expect tab.texts(css(".pulled .jotting")) == ["out, brown 4", "out, brown 2"]
  expect tab.texts(css(".no-move .jotting")) == ["refused, left", "refused, right"]
  expect tab.texts(css(".suspects")) == ["20 of 2,430 ovens fit your notes."]
  tab.click("Right holds 3")
  tab.click("This is the oven")
  expect tab.texts(css(".wishes .loaf")) == ["A", "C", "E", "B", "D"]
  expect tab.count(css(".star-list .is-earned")) == 0
}

test "an old save of a delivery can be finished in par, even at the very last oven" {
  tab = resume(999_999_999)
  expect tab.texts(css(".wishes .loaf")) == ["A", "D", "B", "C", "E"]
  expect tab.texts(css(".wishes strong.shade")) == ["brown 7", "brown 5"]
  expect tab.texts(css(".count > *")) == ["8 moves", "Par is 14"]
  play(tab, "VV PPPP")
  expect tab.count(css(".star-list .is-earned")) == 3
  expect tab.is_visible("Bake it again") and tab.count(css(".ticket a")) == 0
}

test "a save that can't be read starts a new game" {
  tab = open_bakery()
  tab.store(:local, "bakery", `{"ovens":[[1,{"study":{"draft":{"left":{"capacity":9}}}}]]}`)
  tab.reload()
  play(tab, "L")
  expect tab.texts(css(".jotting")) == ["in, left"]
}

test "the player is told of a save that can't be read, before a move replaces it" {
  tab = open_bakery()
  expect tab.count(css(".unreadable")) == 0
  damaged = `{"ovens":[[1,{"has_delivered":true}],[2,{"study":{"current":{"moves":["knead"]}}}]]}`
  tab.store(:local, "bakery", damaged)
  tab.reload()
  expect tab.count(css(".unreadable")) == 1 and tab.stored(:local, "bakery") == damaged
  play(tab, "L")
  expect tab.count(css(".unreadable")) == 0 and tab.stored(:local, "bakery.unread") == damaged
}

test "a damaged save is either played on from, or said to be unreadable" (at: u16, length: u8) {
  set_time_limit(120s)
  start = Int(at) % first_save.size
  end = min(start + Int(length), first_save.size)
  damaged = concat([first_save[..start], first_save[end..]]).utf8_lossy()
  tab = open_oven(4711)
  tab.store(:local, "bakery", damaged)
  tab.reload()
  expect tab.count(css(".unreadable")) == Int(json.try_decode<Saved>(damaged) is none)
  expect tab.stored(:local, "bakery") == damaged
}

test "a save that was edited by hand never breaks the page" (progress: Progress, lesson: u8) {
  set_time_limit(120s)
  chosen = OvenNumber(1 + Int(lesson) % puzzles.lessons.size)
  tab = open_oven(chosen)
  tab.store(:local, "bakery", json.encode(Saved { ovens: Map.of([chosen], n => (n, progress)) }))
  tab.reload()
  for name in ["left", "up", "down", "z"] { tab.press(name) }
  if progress.study.is_matched and tab.is_visible("Hint") { tab.click("Hint") }
  expect tab.count(css(".bakehouse")) == 1
  expect tab.count(css(if progress.study.is_matched { ".advice" } else { ".verdict" })) == 1
}
