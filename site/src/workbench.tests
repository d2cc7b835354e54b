import test_tabs { css }
import ./helpers { fit, open_bakery, open_oven, play }

with test_tabs

test "the model is drawn from the parts that are chosen, and is kept" {
  tab = open_bakery()
  expect tab.count(css(".model .unknown")) == 2
  fit(tab, "Left", "chute", 3)
  expect tab.count(css(".model .unknown")) == 1
  fit(tab, "Right", "rack", 2)
  tab.reload()
  expect tab.count(css(".model .in-left .chute .slot")) == 3
  expect tab.count(css(".model .in-right .rack .slot")) == 2
  expect tab.texts(css(".workbench [aria-pressed=true]")) == ["Flap", "Chute", "3", "Rack", "2"]
  expect tab.attribute(css(".model"), "aria-label")
    == "Flap. Left: a chute that holds 3. Right: a rack that holds 2. The exit is open to the left."
}

test "the rocker's arrow and the trapdoor's way out follow the model as it runs" {
  tab = open_oven(8)
  tab.click("Rocker")
  for bay in ["Left", "Middle", "Right"] { fit(tab, bay, "turntable", 4) }
  expect tab.attribute(css(".pusher.from-left"), "transform") == "translate(290 258) scale(1 1)"
  expect tab.count(css(".linkage.is-swung")) == 0
  play(tab, "LV")
  expect tab.attribute(css(".pusher.from-right"), "transform") == "translate(470 258) scale(-1 1)"
  expect tab.count(css(".linkage.is-swung")) == 1

  // Loaf A has dropped to the front of the middle turntable.
  expect tab.attribute(css(".model .is-inside"), "transform") == "translate(380.0 302.0)"
  tab.click("Left trapdoor")
  expect tab.count(css(".model .current.from-middle")) == 1
  play(tab, "P")
  expect tab.count(css(".model .current.from-right")) == 1
}

test "the middle's part is kept while the lever has no use for it, even over a reload" {
  tab = open_oven(8)
  tab.click("Rocker")
  fit(tab, "Middle", "turntable", 4)
  tab.click("Flap")
  expect not tab.is_visible("Middle turntable") and not tab.is_visible("Middle holds 4")
  tab.reload()
  tab.click("Left trapdoor")
  expect tab.texts(css("[aria-label='Middle bay'] [aria-pressed=true]")) == ["Turntable", "4"]
}
