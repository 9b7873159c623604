import test_tabs { BrowserTab, css, wait }
import ./gyms { chip, named, small_gym, with_holds }
import ./helpers { click_each, headline, open_stock, open_whole, press_each, save_text, total }
import ./stock { Stock }

with test_tabs

test "twins are named in order, and confirming or undoing affects one" {
  tab = open_whole(small_gym())
  for name in ["Chip 1", "Chip 2"] {
    tab.click("None")
    expect headline(tab) == "It's {name}."
    tab.click("Yes, crate it")
  }

  click_each(tab, ["Undo Chip 1", "None"])
  expect headline(tab) == "It's Chip 1." and total(tab) == "1 found + 3 missing = 4 off the wall"
}

test "a refusal takes every twin, and near matches offer one" {
  tab = open_whole(small_gym())
  click_each(tab, [each("None", "Chip 3"), "Not this one"])
  if tab.is_visible("Change “toe only”") {
    expect headline(tab) == "Nothing in the pile fits."
    expect tab.texts(css(".near-match .piece-name")) == ["Bucket"]
  } else {
    expect headline(tab) == "It's Bucket."
  }

  click_each(tab, ["Start again", "One or two"])
  expect headline(tab) == "Nothing in the pile fits."
  expect tab.texts(css(".near-match .piece-name")) == ["Chip 1", "Bucket"]
}

test "a leftover is the first twin that isn't off the wall, and failing that the first" {
  small = small_gym()
  tab = open_stock(Stock(small, [named(small, "Chip 1")]))
  for count in 2..=3 {
    click_each(tab, ["Yes, crate it", "I have one left over", "None"])
    expect headline(tab) == "It's Chip {count}." and tab.has_text(css(".notice"), "isn't listed")
    expect total(tab) == "{count - 1} found + 0 missing = {count - 1} off the wall"
  }

  click_each(tab, ["Yes, crate it", "I have one left over", "None"])
  expect headline(tab) == "It's Chip 1." and tab.is_visible("I've swapped them")
}

test "in a search of the whole gym, a missing twin comes before an earlier one" {
  small = small_gym()
  tab = open_stock(Stock(small, [named(small, "Chip 3"), named(small, "Bucket")]))
  click_each(tab, ["Chip 3", "Yes, crate it"])
  wait(1s)
  click_each(tab, ["Yes, crate it", "I have one left over", "Undo Chip 3", "One or two"])

  expect tab.texts(css(".near-match .piece-name")) == ["Chip 3", "Bucket"]
  click_each(tab, ["Back", "None"])
  expect headline(tab) == "It's Chip 3."
}

test "a double click or a double Y crates one twin, though the next needs no question" {
  small = small_gym()
  tab = open_stock(Stock(small, small.pieces("Feet")))
  if each(true, false) { tab.double_click("Yes, crate it") } else { press_each(tab, ["y", "y"]) }

  expect headline(tab) == "It's Chip 2."
}

test "holds of different sets that feel the same are picked by eye, with their sets and crates" {
  tab = open_whole(with_holds(small_gym(), "Jugs", "Nub", chip))
  tab.click("None")
  expect headline(tab) == "It's one of these 4."
  expect tab.screen().contains("They feel the same") and not tab.screen().contains("couldn't tell")
  expect tab.texts(css(".candidate small"))
    == ["Feet, crate 20", "Feet, crate 20", "Feet, crate 20", "Jugs, crate 21"]
  tab.click("Chip 3")
  expect headline(tab) == "It's Chip 3."

  tab.click("Start again")
  for _ in 0..6 { tab.click("Can't tell") }
  expect tab.screen().contains("feel the same, and the rest differ only in what you couldn't tell")
  expect tab.count(css(".candidate small")) == 5
}

test "the paper key lists every hold that a line ends on, even with no fork" {
  tab = open_whole(with_holds(small_gym(), "Jugs", "Nub", chip))
  alike: List<Text> = [
    "Chip 1, Feet, crate 20",
    "Chip 2, Feet, crate 20",
    "Chip 3, Feet, crate 20",
    "Nub, Jugs, crate 21",
  ]
  tab.click("Paper key")
  expect headline(tab) == "5 holds, 1 fork."
  expect tab.texts(css(".lead .label")) == ["None", "Both hands"]
  expect tab.texts(css(".lead:first-of-type .target")) == alike

  click_each(tab, ["Sort", "Both hands", "Yes, crate it", "Paper key"])
  expect headline(tab) == "4 holds, 0 forks." and tab.count(css(".couplet")) == 0
  expect tab.texts(css(".target")) == alike
}

// Nub feels like a Chip, so "None" ends on their four pictures.
fn stock_with_nub(pile: [Str], crated: [Str] = []) -> Stock {
  gym = with_holds(small_gym(), "Jugs", "Nub", chip)
  var stock = Stock(gym, gym.holds.filter(hold => pile.has(hold.name)))
  for name in crated { expect stock.crate(named(gym, name).id, 0) }
  stock
}

test "a crated twin's picture names one that isn't off the wall, whose own picture names itself" {
  tab = open_stock(stock_with_nub(["Chip 1"]))
  (pressed, name) = each(("Chip 1", "Chip 2"), ("Chip 3", "Chip 3"))
  click_each(tab, ["Yes, crate it", "I have one left over", "None", pressed])
  expect headline(tab) == "It's {name}."
  expect tab.has_text(css(".notice"), "{name} isn't listed as off the wall")
  tab.click("Yes, crate it")
  expect total(tab) == "2 found + 0 missing = 2 off the wall"
  tab.click("Undo")
  expect total(tab) == "1 found + 0 missing = 1 off the wall"
  expect tab.texts(css(".crated .piece-name")) == ["Chip 1"]
}

test "while one twin is missing, every twin's picture names it" {
  tab = open_stock(stock_with_nub(["Chip 1", "Chip 2"], crated: ["Chip 1", "Chip 2"]))
  click_each(tab, ["I have one left over", "Undo Chip 2", "None", "Chip {each(1..=3)}"])
  expect headline(tab) == "It's Chip 2."
  tab.click("Yes, crate it")
  expect total(tab) == "2 found + 0 missing = 2 off the wall"
}

test "a picture names its own hold if no twin comes before it, and follows an Undo" {
  tab = open_stock(stock_with_nub(["Chip 1", "Chip 3", "Bucket"]))
  tab.click("Chip 3")
  expect headline(tab) == "It's Chip 3."

  chips: List<Str> = ["Chip 1", "Chip 2", "Chip 3"]
  full = open_stock(stock_with_nub(chips, crated: chips))
  click_each(full, ["I have one left over", "None", "Chip 2"])
  expect headline(full) == "It's Chip 2." and full.has_text(css(".notice"), "Swap them")
  full.click("Undo Chip 3")
  expect headline(full) == "It's Chip 3." and full.count(css(".notice")) == 0
}

test "a tab that slept makes no stray of a twin while another is missing" {
  tab = open_stock(stock_with_nub(["Chip 1"], crated: ["Chip 1"]))
  click_each(tab, ["I have one left over", "None", "Chip 3"])
  newer = stock_with_nub(["Chip 1", "Chip 2"], crated: ["Chip 1"])
  tab.store(:unsent, "gym", save_text(newer), is_heard: false)
  tab.click("Yes, crate it")
  expect total(tab) == "2 found + 0 missing = 2 off the wall"
  expect tab.is_visible("Chip 2 goes in crate 20.")
}
