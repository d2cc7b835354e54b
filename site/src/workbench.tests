import test_tabs { css, open_tab }
import ./helpers { fit }

with test_tabs

test "the model is drawn from the parts that are chosen, and is kept" {
  tab = open_tab("/")
  expect tab.count(css(".model .unknown")) == 2
  fit(tab, "Left", "chute", 3)
  expect tab.count(css(".model .unknown")) == 1
  fit(tab, "Right", "rack", 2)
  tab.reload()
  expect tab.count(css(".model .in-left .chute .slot")) == 3
  expect tab.count(css(".model .in-right .rack .slot")) == 2
  expect tab.texts(css(".workbench [aria-pressed=true]")) == ["Flap", "Chute", "3", "Rack", "2"]
  expect tab.attribute(css(".model"), "aria-label")
    == "Flap. Left: a chute that holds 3. Right: a rack that holds 2."
}
