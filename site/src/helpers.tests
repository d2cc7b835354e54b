import test_tabs { BrowserTab, css }
import ./rules/oven { spell }
import ./words { move_name }

// Presses the buttons for moves that are written as `spell` reads them.
pub fn play(tab: BrowserTab, letters: Str) {
  for move in spell(letters) { tab.click(move_name(move)) }
}

pub fn report(tab: BrowserTab) -> Text { tab.texts(css(".report")).join("") }
