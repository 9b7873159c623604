import test_tabs { css, open_tab }
import ./helpers { answer_for, click_each, crate, headline, open_pile, total }

with test_tabs

test "an answer that fits nothing offers the nearest holds, and says how each differs" {
  tab = open_pile([:erratic, :pebble])
  tab.click("None")
  expect headline(tab) == "Nothing in the pile fits."
  expect tab.texts(css(".near-match .piece-name")) == ["Pebble", "Erratic"]
  expect tab.texts(css(".near-match small")) == ["Moraine, crate 1", "Moraine, crate 1"]
  expect tab.texts(css(".differs"))
    == ["one or two fingers (you said toe only)", "both hands (you said toe only)"]
  expect tab.has_text(css(".beyond"), "fit 11 holds outside")
  tab.click(css(".near-match:first-child"))
  expect tab.texts(css(".differs")) == ["one or two fingers (you said toe only)"]
  crate(tab, :pebble)
  expect total(tab) == "1 found + 1 missing = 2 off the wall"
}

test "a stray is keyed out from the whole gym, and joins the total" {
  tab = open_pile([:bagel])
  tab.click("Not this one")
  tab.click("Search the whole gym")
  answer_for(tab, :tusk)
  expect tab.has_text(css(".notice"), "isn't listed")
  tab.click("Yes, crate it")
  expect total(tab) == "1 found + 1 missing = 2 off the wall"
  expect headline(tab) == "It's Bagel."
}

test "a hold that was already confirmed isn't counted again" {
  tab = open_pile([:bagel])
  crate(tab, :bagel)
  expect headline(tab) == "Every hold is home."
  tab.click("I have one left over")
  answer_for(tab, :bagel)
  tab.click("I've swapped them")
  expect total(tab) == "1 found + 0 missing = 1 off the wall"
}

test "when the questions run out, the hold is picked by eye" {
  tab = open_pile([:cobble, :kettle])
  tab.click("Can't tell")
  expect headline(tab) == "It's one of these 2."
  tab.click("Kettle")
  expect headline(tab) == "It's Kettle."
}

test "refusing a hold that was picked by eye goes back to the questions without it" {
  tab = open_tab("/")
  tab.click("Titan")
  tab.click("Not this one")
  expect tab.texts(css(".reply")) == ["not Titan"]
  expect tab.count(css(".candidate")) == 51
  expect total(tab) == "0 found + 52 missing = 52 off the wall"
}

test "a stray that's confirmed by mistake and undone isn't reported missing" {
  tab = open_pile([:bagel])
  crate(tab, :bagel)
  click_each(tab, ["I have one left over", "Tusk", "Yes, crate it"])
  tab.reload()
  click_each(tab, ["Undo Tusk", "Crates"])
  expect headline(tab) == "Every set is complete."
  expect total(tab) == "1 found + 0 missing = 1 off the wall"
  expect tab.is_visible("Tusk is no longer listed as off the wall.")
}
