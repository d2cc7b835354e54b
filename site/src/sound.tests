import test_tabs { open_tab }
import ./helpers { first_recipe, match_oven, play }

with test_tabs

test "turning the sound off is remembered" {
  tab = open_tab("/")
  expect tab.attribute("Sound", "aria-pressed") == "true"
  tab.click("Sound")
  tab.reload()
  expect tab.attribute("Sound", "aria-pressed") == "false"
}

test "a game plays through with every sound in it" {
  set_time_limit(120s)
  tab = open_tab("/")
  play(tab, "P RRR")
  match_oven(tab, 1)
  play(tab, first_recipe)
  expect tab.is_visible("Delivered, still warm!")
}
