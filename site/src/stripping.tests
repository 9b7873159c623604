import json
import test_tabs { css, open_tab }
import ./helpers { click_each, crate, crate_in_hand, headline, pile_text, save_text, total }
import ./invented { Piece, invented_gym }
import ./stock { Stock }

with test_tabs

test "a pile is made of a wall, with sets and single holds added or left out" {
  tab = open_tab("/")
  click_each(tab, ["Wall", "The Slab", "All of Boatyard", "Macaw", "Horn"])
  expect tab.texts(css("[data-set=beaks] .count")) == ["5 of 6"]
  expect not tab.is_checked("All of Beaks") and tab.is_checked("Wren")
  tab.click("Sort 6 holds")
  expect tab.texts(css(".candidate")) == ["Horn", "Pelican", "Toucan", "Puffin", "Finch", "Wren"]
}

test "unticking a set keeps its crated holds in the total" {
  tab = open_tab("/")
  crate(tab, :bagel)
  click_each(tab, ["Wall", "All of Bakery"])
  expect tab.is_checked("Bagel") and tab.is_disabled("Bagel")
  expect total(tab) == "1 found + 44 missing = 45 off the wall"
}

test "a new pile asks before it clears any work, and drops the hold in hand" {
  tab = open_tab("/")
  crate(tab, :bagel)
  click_each(tab, ["Can't tell", "Wall", "The Prow", "Cancel"])
  expect total(tab) == "1 found + 51 missing = 52 off the wall"
  expect tab.is_visible("Undo") and tab.is_visible("Bagel goes in crate 3.")

  click_each(tab, ["The Prow", "Start a new pile", "Sort 22 holds"])
  expect total(tab) == "0 found + 22 missing = 22 off the wall"
  expect tab.count(css(".reply")) == 0 and not tab.is_visible("Undo")
}

test "with a blank list, no screen claims that the job is done" {
  tab = open_tab("/")
  click_each(tab, ["Wall", "Blank list", "Crates"])
  expect headline(tab) == "Nothing came off the wall."
  tab.click("Sort")
  tab.click("Say what came off the wall")
  expect tab.is_disabled("Sort 0 holds")
}

test "a new pile asks even if this tab slept while another crated a hold" {
  tab = open_tab("/")
  tab.click("Wall")
  saved = pile_text([:bagel, :wren], crated: [:wren])
  tab.store(:unsent, "gym", saved, is_heard: false)
  tab.click("The Prow")
  expect tab.stored(:unsent, "gym") == saved
  expect tab.has_text(css("dialog"), "The record of 1 crated hold,")
  tab.click("Cancel")
  expect total(tab) == "1 found + 1 missing = 2 off the wall"
}

test "a new pile asks about crated holds that couldn't be saved, and Escape is a no" {
  tab = open_tab("/")
  tab.set_storage_full(true)
  crate(tab, :bagel)
  click_each(tab, ["Wall", "The Prow"])
  expect tab.is_visible("Start a new pile?")
  tab.press("escape")
  expect not tab.is_visible("Start a new pile?")
  expect total(tab) == "1 found + 51 missing = 52 off the wall"
}

test "with nothing crated, a new pile replaces a damaged save and drops the hold in hand" {
  tab = open_tab("/")
  tab.store(:unsent, "ledger", "damaged")
  expect tab.count(css(".alert")) == 1
  click_each(tab, ["Can't tell", "Wall", "The Prow", "Sort 22 holds"])
  expect tab.count(css(".alert")) == 0 and tab.count(css(".reply")) == 0
}

test "a new pile asks before it clears a list that was ticked by hand" {
  tab = open_tab("/")
  click_each(tab, ["Wall", "Blank list", "Tusk", "All of Moons", "The Prow"])
  expect total(tab) == "0 found + 8 missing = 8 off the wall"
  expect tab.has_text(css("dialog"), "Your list of 8 holds will be cleared.")
  tab.click("Start a new pile")
  expect total(tab) == "0 found + 22 missing = 22 off the wall"
}

test "a yes to clearing one crated hold doesn't clear those that were crated since" {
  (asking, sorting) = (open_tab("/"), open_tab("/"))
  crate(asking, :bagel)
  click_each(asking, ["Wall", "The Prow"])
  for hold in [Piece.titan, Piece.pip] { crate(sorting, hold) }
  asking.click("Start a new pile")
  expect total(sorting) == "3 found + 49 missing = 52 off the wall"
  expect asking.is_visible("The pile has changed in another tab, so nothing was cleared.")
  asking.click("The Prow")
  expect asking.has_text(css("dialog"), "The record of 3 crated holds,")
  asking.click("Start a new pile")
  expect total(sorting) == "0 found + 22 missing = 22 off the wall"
}

test "whatever changes while the dialog is open, a yes clears nothing" {
  (asking, other) = (open_tab("/"), open_tab("/"))
  crate(asking, :bagel)
  click_each(asking, ["Wall", "The Prow"])
  changes: List<List<Text>> = [
    ["Titan", "Yes, crate it"],
    ["Undo Bagel", "Titan", "Yes, crate it"],
    ["Wall", "Tusk"],
    ["Wall", "Tusk", "Pip"],
    ["Wall", "The Slab", "Start a new pile", "Sort", "Wren", "Yes, crate it"],
  ]
  click_each(other, each(changes))
  other.click("Crates")
  crates = other.texts(css(".set"))
  asking.click("Start a new pile")
  expect other.texts(css(".set")) == crates
  click_each(asking, ["The Prow", "Cancel"])
  expect other.texts(css(".set")) == crates
}

test "one yes is enough to clear a pile that couldn't be saved" {
  tab = open_tab("/")
  crate(tab, :titan)
  tab.set_storage_full(true)
  crate(tab, :bagel)
  click_each(tab, ["Wall", "The Prow", "Start a new pile"])
  expect total(tab) == "0 found + 22 missing = 22 off the wall"
}

test "the warning of a damaged save outlasts practice, but not choosing The Cave" {
  tab = open_tab("/")
  tab.store(:unsent, "ledger", "junk")
  tab.reload()
  tab.click("No pile nearby? Hand me a hold")
  crate_in_hand(tab)
  tab.click("Stop practicing")
  expect tab.count(css(".alert")) == 1 and tab.stored(:unsent, "ledger") == "junk"

  click_each(tab, ["Wall", "The Cave"])
  expect tab.count(css(".alert")) == 0
  expect total(tab) == "0 found + 52 missing = 52 off the wall"
  tab.reload()
  expect tab.count(css(".alert")) == 0
}

test "whichever save is damaged and whatever stands in for it, any new pile is saved" {
  (tab, other) = (open_tab("/"), open_tab("/"))
  piles: List<(Text, Source)> = [
    ("The Cave", :wall("The Cave")),
    ("The Prow", :wall("The Prow")),
    ("The Slab", :wall("The Slab")),
    ("Whole gym", :whole_gym),
    ("Blank list", :blank),
  ]
  (label, source) = piles[each(0..piles.size)]
  holds = source.holds(invented_gym())
  chosen = json.fill(`{"stripped":?,"finds":[]}`, holds.map(hold => hold.id))
  saves: List<(Text?, Text?, Text?)> = [
    (none, "junk", none),
    ("junk", none, none),
    ("junk", "junk", none),
    (none, "null", none),
    (chosen, "junk", none),
    (none, chosen, "junk"),
  ]
  (earliest, earlier, latest) = saves[each(0..saves.size)]
  tab.store(:local, "ledger", earliest)
  tab.store(:unsent, "ledger", earlier)
  tab.store(:unsent, "gym", latest)
  other.reload()
  expect tab.count(css(".alert")) == 1 and other.count(css(".alert")) == 1

  tab.click("Wall")
  tab.click(label)
  expect tab.stored(:unsent, "gym") == save_text(Stock(invented_gym(), holds))
  expect tab.count(css(".alert")) == 0 and other.count(css(".alert")) == 0
}

test "a new pile that's canceled leaves the damaged save and its warning" {
  tab = open_tab("/")
  tab.store(:local, "ledger", `{"stripped":["bagel","wren"],"finds":[["wren",2]]}`)
  tab.store(:unsent, "ledger", "junk")
  click_each(tab, ["Wall", "The Cave", "Cancel"])
  expect tab.count(css(".alert")) == 1 and tab.stored(:unsent, "ledger") == "junk"
  click_each(tab, ["The Cave", "Start a new pile"])
  expect tab.count(css(".alert")) == 0
}
