import test_tabs { BrowserTab, css, open_tab, wait }
import ./gyms { chip, rainbow_gym, set_entry, small_gym, with_holds, with_set }
import ./invented { Piece }
import ./entry { SetEntry }
import ./helpers {
  click_each, headline, open_earlier_pile, open_pile, open_whole, press_each, toggle_color_first,
  total,
}

with test_tabs

const color_question = "What color is it?"

// Each answer, with how many holds it leaves.
fn offered(tab: BrowserTab) -> List<Text> {
  (labels, counts) = (tab.texts(css(".answer strong")), tab.texts(css(".leaves")))
  List.filled_by(labels.size, at => "{labels[at]} {counts[at].replace(" left", "")}")
}

test "with the box ticked, each hold begins with its color, and a reload changes none of it" {
  set_time_limit(120s)
  tab = open_tab("/")
  expect headline(tab) == "How many fingers fit?"
  tab.click("Wall")
  expect not tab.is_checked("Ask color first")
  tab.click("Ask color first")
  expect tab.is_focused("Ask color first")
  tab.click("Sort")
  expect headline(tab) == color_question and tab.count(css(".answer .swatch")) == 6
  expect offered(tab)
    == ["Blue 15", "Yellow 8", "Red 8", "Violet 7", "Green 8", "Timber 6", "Can't tell 52"]
  for (label, next) in [
    ("Yellow", "What do your fingers find?"),
    ("A pocket", "How many fingers fit?"),
    ("Three or four", "It's Bagel."),
  ] {
    tab.click(label)
    expect headline(tab) == next
  }

  expect tab.texts(css(".reply")) == ["yellow", "a pocket", "three or four fingers"]
  tab.click("Yes, crate it")
  for _ in 0..2 {
    expect tab.texts(css(".crated small")) == ["Crate 3, 3 questions"]
    expect headline(tab) == color_question and offered(tab)[1] == "Yellow 7"
    tab.reload()
  }
}

test "the color has keys and can be taken back, and changing the box clears the answers" {
  set_time_limit(120s)
  tab = open_tab("/")
  toggle_color_first(tab)
  tab.press("2")
  expect tab.texts(css(".candidate"))
    == ["Bloomer", "Focaccia", "Bagel", "Scone", "Waffle", "Eclair", "Crouton", "Crumb"]
  tab.click("Back")
  expect headline(tab) == color_question and tab.count(css(".candidate")) == 52
  press_each(tab, ["7", "0"])  // There's no seventh color.
  expect headline(tab) == "How many fingers fit?" and tab.count(css(".candidate")) == 52
  expect tab.texts(css(".reply")) == ["color: can't tell"]

  toggle_color_first(tab)
  expect tab.count(css(".reply")) == 0 and headline(tab) == "How many fingers fit?"
  tab.reload()
  tab.click("None")
  toggle_color_first(tab)
  expect tab.count(css(".reply")) == 0 and headline(tab) == color_question
}

test "a color that nothing in the pile has is offered, and holds in a search of the whole gym" {
  tab = open_pile([:bagel, :wren, :tusk])
  toggle_color_first(tab)
  expect offered(tab)[2] == "Red 0"
  tab.click("Red")
  expect headline(tab) == "Nothing in the pile fits."
  tab.click("Search the whole gym")
  expect tab.count(css(".candidate")) == 16 and tab.count(css(".candidate .color-red")) == 16
  click_each(tab, ["Start again", "Yellow", "Both hands"])
  expect tab.texts(css(".near-match .piece-name")) == ["Bagel", "Wren", "Tusk"]
  expect tab.texts(css(".differs")) == [
    "three or four fingers (you said both hands)",
    "toe only (you said both hands)",
    "green (you said yellow)",
  ]
  tab.click(css(".near-match:last-child"))
  expect tab.texts(css(".differs")) == ["green (you said yellow)"]
}

test "the verdict lists the color to check, asked or not, but only while the box is ticked" {
  tab = open_pile([:bagel, :tusk])
  tab.click("Tusk")
  expect tab.count(css(".features li")) == 8 and not tab.is_visible("green")
  toggle_color_first(tab)
  tab.click("Green")
  expect tab.count(css(".features li")) == 9 and tab.texts(css(".agrees")) == ["green"]
  tab.click("Yes, crate it")
  expect headline(tab) == "It's Bagel." and tab.texts(css(".unchecked"))[0] == "yellow"
}

test "a practice hold's color is given in words, but only while the box is ticked" {
  tab = open_pile([:tusk])
  tab.click("No pile nearby? Hand me a hold")
  feel = tab.texts(css(".feel"))[0]
  expect feel.starts_with("both hands")
  toggle_color_first(tab)
  tab.click("No pile nearby? Hand me a hold")
  expect tab.texts(css(".feel")) == ["green, {feel}"]
}

test "the color tells apart sets that feel the same, and stays out of the paper key" {
  tab = open_whole(with_holds(small_gym(), "Jugs", "Nub", chip))
  toggle_color_first(tab)
  expect offered(tab) == ["Black 3", "Orange 2", "Can't tell 5"]
  tab.click("Black")
  expect headline(tab) == "It's Chip 1."
  click_each(tab, ["Start again", "Orange", "None"])
  expect headline(tab) == "It's Nub."
  click_each(tab, ["Start again", "Can't tell", "None"])
  expect headline(tab) == "It's one of these 4." and not tab.screen().contains("any of these")
  tab.click("Paper key")
  expect headline(tab) == "5 holds, 1 fork."
}

test "a set with no holds lends its color, and the keys go by what's offered" {
  tab = open_whole(with_set(small_gym(), SetEntry { ..set_entry("Slopers"), color: :white }))
  toggle_color_first(tab)
  expect offered(tab) == ["Black 3", "White 0", "Orange 1", "Can't tell 4"]
  tab.press("3")
  expect headline(tab) == "It's Bucket."
}

test "of ten colors, nine have keys, and all fit a small phone" {
  set_time_limit(120s)
  tab = open_whole(rainbow_gym())
  tab.resize(340, 560)
  tab.click("Wall")
  expect not tab.overflows_horizontally(css("html"))
  click_each(tab, ["Ask color first", "Sort"])
  expect not tab.overflows_horizontally(css("html"))
  expect tab.attribute("Orange", "aria-keyshortcuts") == "9"
  expect tab.attribute("Pink", "aria-keyshortcuts") is none
  tab.press("9")
  expect headline(tab) == "It's Orange chip."
  click_each(tab, ["Back", "Pink"])
  expect headline(tab) == "It's Pink chip."
}

test "practice asks the color too, and the box outlasts it and the gym" {
  set_time_limit(120s)
  tab = open_tab("/")
  toggle_color_first(tab)
  for label in ["No pile nearby? Hand me a hold", "Stop practicing"] {
    tab.click(label)
    expect headline(tab) == color_question
  }

  click_each(tab, ["Wall", "Edit the gym", "Use the invented gym"])
  tab.click(css("dialog .danger"))
  for _ in 0..2 {
    tab.click("Wall")
    expect total(tab) == "0 found + 0 missing = 0 off the wall"
      and tab.is_checked("Ask color first")
    tab.reload()
  }
}

test "the color isn't asked while it can't narrow the field, and is as soon as it can" {
  tab = open_pile([:bagel, :wren])
  toggle_color_first(tab)
  expect headline(tab) == "How many fingers fit?"
  click_each(tab, ["Both hands", "Search the whole gym"])
  expect headline(tab) == color_question
  click_each(tab, ["Start again", "None", "Yes, crate it"])
  expect headline(tab) == "It's Bagel."
    and tab.texts(css(".crated small")) == ["Crate 4, 1 question"]
}

test "a color that's asked late has its keys, and is listed where it was given" {
  tab = open_pile([:bagel, :wren])
  toggle_color_first(tab)
  tab.press("4")
  expect headline(tab) == "Nothing in the pile fits."
  tab.click("Search the whole gym")
  expect headline(tab) == color_question
  expect offered(tab)
    == ["Blue 3", "Yellow 3", "Red 3", "Violet 3", "Green 4", "Timber 2", "Can't tell 18"]
  tab.press("0")
  expect headline(tab) == "What shape is its rim?"
  press_each(tab, ["backspace", "6"])
  expect headline(tab) == "What do your fingers find?"
  expect tab.texts(css(".candidate")) == ["Batten", "Hull"]
  expect tab.texts(css(".reply")) == ["both hands", "whole gym", "timber"]
}

test "a color that couldn't be told is left to check, and counts as a question" {
  tab = open_pile([:bagel, :tusk])
  toggle_color_first(tab)
  click_each(tab, ["Can't tell", "Both hands"])
  expect headline(tab) == "It's Tusk." and tab.texts(css(".agrees")) == ["both hands"]
  expect tab.count(css(".unchecked")) == 8 and tab.texts(css(".unchecked"))[0] == "green"
  tab.click("Yes, crate it")
  expect tab.texts(css(".crated small")) == ["Crate 10, 2 questions"]
}

test "the box leaves the saved gym and pile as they were, even if they're damaged" {
  rows: List<Piece> = [:bagel, :wren, :tusk]
  tab = if each(true, false) { open_pile(rows) } else { open_earlier_pile(rows) }
  match each(0..3) {
    0 => click_each(tab, ["Tusk", "Yes, crate it"])
    1 => tab.store(:unsent, "gym", "damaged")
    else => {}
  }

  before = (tab.stored(:unsent, "gym"), tab.stored(:unsent, "ledger"), total(tab))
  for _ in 0..2 {
    toggle_color_first(tab)
    expect (tab.stored(:unsent, "gym"), tab.stored(:unsent, "ledger"), total(tab)) == before
  }
}

test "another tab keeps its answers and its practice, and follows the box once it's reloaded" {
  (first, second) = (open_pile([:bagel, :wren, :tusk]), open_tab("/"))
  if each(true, false) { second.click("No pile nearby? Hand me a hold") }
  second.click("Can't tell")
  shown = second.screen()
  toggle_color_first(first)
  expect second.screen() == shown
  second.reload()
  expect headline(second) == color_question
}

test "if the box can't be saved it still works, and if it can't be read it's unticked" {
  tab = open_pile([:bagel, :wren, :tusk])
  tab.store(:local, "color-first", "damaged")
  tab.reload()
  expect headline(tab) == "How many fingers fit?"
  tab.set_storage_full(true)
  toggle_color_first(tab)
  expect headline(tab) == color_question and not tab.is_visible("Dismiss")
  tab.click("Wall")
  expect tab.has_text(css("main"), "a reload will forget it")
}
