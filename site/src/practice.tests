import test_tabs { css }
import ./features { Feature }
import ./helpers { crate, headline, open_pile }

with test_tabs

test "each hold of the pile is handed over once, with a true account of how it feels" {
  tab = open_pile([:bagel, :wren, :tusk])
  tab.click("No pile nearby? Hand me a hold")
  for _ in 0..3 {
    phrases = tab.texts(css(".feel"))[0].split_text(", ").list()
    felt = Feature.all.filter(feature => phrases.has(feature.phrase))
    expect felt.size == 8
    crate(tab, Hold.all.filter(hold => felt.all(feature => hold.has(feature)))[0])
  }

  expect headline(tab) == "Every hold is home." and tab.count(css(".feel")) == 0
}

test "the hold can be put down" {
  tab = open_pile([:bagel, :wren])
  for label in ["No pile nearby? Hand me a hold", "Put it down"] { tab.click(label) }
  expect tab.count(css(".feel")) == 0
}
