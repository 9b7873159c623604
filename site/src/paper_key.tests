import test_tabs { css }
import ./helpers { crate, headline, open_pile }

with test_tabs

test "the paper key lists every lead, and loses a fork when a hold is crated" {
  tab = open_pile([:erratic, :cobble, :kettle, :pebble, :scree])
  tab.click("Paper key")
  expect headline(tab) == "5 holds, 2 forks."
  expect tab.texts(css(".couplet h3"))
    == ["1. How many fingers fit?", "2. What do your fingers find?"]
  expect tab.texts(css(".lead .label"))
    == ["None", "One or two", "Three or four", "Both hands", "A slope", "A pocket"]
  expect tab.texts(css(".target")) == [
    "Scree, Moraine, crate 1", "Pebble, Moraine, crate 1", "go to 2", "Erratic, Moraine, crate 1",
    "Cobble, Moraine, crate 1", "Kettle, Moraine, crate 1",
  ]

  tab.click("Sort")
  crate(tab, :kettle)
  tab.click("Paper key")
  expect headline(tab) == "4 holds, 1 fork."
}

test "one hold needs no key" {
  tab = open_pile([:bagel])
  tab.click("Paper key")
  expect headline(tab) == "No key is needed."
}
