import test_tabs { css }
import ./helpers { click_each, crate, headline, open_pile, toggle_color_first, total }
import ./invented { Piece }

with test_tabs

test "the key shortens as holds are crated, and the chart shows what each took" {
  // No question has five answers, so one can't be enough for five holds.
  tab = open_pile([:erratic, :cobble, :kettle, :pebble, :scree])
  expect tab.texts(css(".length")) == ["2 questions"]
  crate(tab, :kettle)
  expect tab.texts(css(".length")) == ["1 question"]
  for hold in [Piece.cobble, Piece.scree, Piece.erratic] { crate(tab, hold) }

  expect tab.texts(css(".length")) == ["0 questions"]
  crate(tab, :pebble)

  expect tab.attribute(css(".chart"), "aria-label") == "2, 1, 1, 1, 0"
  heights = [1, 2, 5].map(n => tab.attribute(css(".bar:nth-child({n})"), "style") else "")
  expect heights == ["height: 50%;", "height: 25%;", "height: 0%;"]
}

test "can't tell counts as a question, and refusing a hold doesn't" {
  tab = open_pile([:cobble, :kettle])
  click_each(tab, ["Can't tell", "Cobble", "Not this one", "Yes, crate it"])
  expect tab.texts(css(".crated small")) == ["Crate 1, 1 question"]
}

test "undoing a hold from the middle of the list returns it alone, even by a double click" {
  tab = open_pile([:bagel, :wren, :pip, :tusk])
  for hold in [Piece.wren, Piece.tusk, Piece.bagel] { crate(tab, hold) }
  tab.double_click("Undo Tusk")
  expect tab.texts(css(".crated .piece-name")) == ["Bagel", "Wren"]
  expect tab.texts(css(".candidate")) == ["Pip", "Tusk"]
  expect total(tab) == "2 found + 2 missing = 4 off the wall"
}

test "an undo partway through a hold keeps the answers, and applies them to the returned hold" {
  tab = open_pile([:erratic, :cobble, :kettle, :pebble, :scree])
  crate(tab, :kettle)
  tab.click("Three or four")
  expect headline(tab) == "It's Cobble."
  tab.click("Undo Kettle")
  expect tab.texts(css(".candidate")) == ["Cobble", "Kettle"]
}

test "the key's length counts the color while it's asked, even where that makes it longer" {
  tab = open_pile([:bagel, :wren, :tusk])
  expect tab.texts(css(".length")) == ["1 question"]
  toggle_color_first(tab)
  expect tab.texts(css(".length")) == ["2 questions"]
  tab.click("Green")
  expect headline(tab) == "It's Tusk."
  click_each(tab, ["Start again", "Yellow", "None"])
  expect headline(tab) == "It's Wren." and total(tab) == "0 found + 3 missing = 3 off the wall"

  // With only yellow holds left, it isn't asked.
  click_each(tab, ["Start again", "Green", "Yes, crate it"])
  expect tab.texts(css(".length")) == ["1 question"]
}
