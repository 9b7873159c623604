import test_tabs { css, wait }
import ./invented { Piece }
import ./helpers { click_each, crate, headline, open_pile }

with test_tabs

test "the job ends on the incomplete sets, ahead of the complete ones" {
  tab = open_pile([:horn, :bagel, :scone, :crumb, :tusk])
  for hold in [Piece.scone, Piece.horn] { crate(tab, hold) }
  tab.click("The pile has run out")

  expect headline(tab) == "2 sets are incomplete."
  expect tab.texts(css(".set h3")) == ["Bakery", "Dentist", "Moraine"]
  expect tab.texts(css(".crate-number")) == ["Crate 3", "Crate 10", "Crate 1"]
  expect tab.texts(css(".count")) == ["1 of 3 found", "0 of 1 found", "1 of 1 found"]
  expect tab.texts(css("[data-set=bakery] footer p"))
    == ["2 missing: Bagel, Crumb", "5 more didn't come off the wall."]
  expect tab.texts(css("[data-set=moraine] .complete")) == ["Complete"]
  expect tab.texts(css("[data-status=missing]")) == ["Bagel", "Crumb", "Tusk"]
  expect tab.count(css("[data-status=missing] .absent")) == 3 and tab.count(css(".face")) == 2

  tab.click("Copy the missing list")
  expect tab.copied() == """
    2 sets are incomplete.
    2 found + 3 missing = 5 off the wall
    Crate 3, Bakery, is missing Bagel, Crumb
    Crate 10, Dentist, is missing Tusk
    """
  expect tab.is_visible("The list is copied.") and tab.is_visible("Undo")
  wait(6s)
  expect not tab.is_visible("The list is copied.")
}

test "a set is complete with its last hold, and incomplete again after an undo" {
  tab = open_pile([:horn])
  crate(tab, :horn)
  tab.click("See the crates")
  expect headline(tab) == "Every set is complete."
  tab.click("Undo")
  expect headline(tab) == "1 set is incomplete."
}

test "a look at the crates doesn't lose the hold in hand" {
  tab = open_pile([:cobble, :kettle])
  click_each(tab, ["A pocket", "Crates", "Sort"])
  expect headline(tab) == "It's Kettle."
}

test "each set shows its color, even if none of its holds has turned up" {
  tab = open_pile([:horn, :bagel, :tusk])
  tab.click("Crates")
  expect tab.texts(css(".swatch")) == ["Blue", "Yellow", "Green"]
  expect tab.count(css("[data-set=bakery] .swatch.color-yellow")) == 1
}
