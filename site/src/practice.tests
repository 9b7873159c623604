import random
import test_tabs { BrowserTab, TabStorageArea, css, open_tab, role, wait }
import ./invented { Piece }
import ./helpers {
  answer_for, click_each, crate, crate_in_hand, expect_in_hand, headline, in_hand, open_pile,
  pile_text, total,
}

with test_tabs

test "each hold of the pile is handed over once, with a true account of how it feels" {
  tab = open_pile([:bagel, :wren, :tusk])
  tab.click("No pile nearby? Hand me a hold")
  for _ in 0..3 { crate_in_hand(tab) }
  expect headline(tab) == "Every hold is home." and tab.count(css(".feel")) == 0
}

test "stopping puts the hold down" {
  tab = open_pile([:bagel, :wren])
  click_each(tab, ["No pile nearby? Hand me a hold", "Stop practicing"])
  expect tab.count(css(".feel")) == 0
}

test "an undo doesn't swap the hold in hand partway through its answers" {
  tab = open_tab("/")
  tab.click("No pile nearby? Hand me a hold")
  first = crate_in_hand(tab)
  second = in_hand(tab)
  click_each(tab, ["Can't tell", "Undo {first.hold().name}"])
  expect in_hand(tab) == second
}

test "the answers about a hold are put down with it" {
  tab = open_tab("/")
  click_each(tab, ["No pile nearby? Hand me a hold", "Both hands", "Stop practicing"])

  expect tab.count(css(".candidate")) == 52
}

test "practice doesn't carry over into a new pile" {
  tab = open_tab("/")
  click_each(tab, ["No pile nearby? Hand me a hold", "Wall", "The Prow", "Sort"])
  expect in_hand(tab) is none
}

test "no change to the pile, from either tab, changes the hold in hand or its answers" {
  tabs = [open_pile([:bagel, :wren, :tusk]), open_tab("/")]
  tabs[0].click("No pile nearby? Hand me a hold")
  first = crate_in_hand(tabs[0])
  held = expect_in_hand(tabs[0])
  tabs[0].click("Can't tell")
  changes: List<(Int, List<Text>)> = [
    (0, ["Undo {first.hold().name}"]),
    (1, ["Wall", "All of Moons", "All of Desert"]),
    (1, ["{first.hold().name}", "Yes, crate it", "Undo {first.hold().name}"]),
    (1, ["Wall", "{held.hold().name}"]),
    (1, ["{held.hold().name}", "Yes, crate it"]),
    (1, ["Wall", "The Cave", "Start a new pile"]),
  ]
  (at, labels) = changes[each(0..changes.size)]
  click_each(tabs[at], labels)
  expect in_hand(tabs[0]) == held and tabs[0].count(css(".reply")) == 1
  expect total(tabs[0])
    == if at == 0 {
      "0 found + 3 missing = 3 off the wall"
    } else {
      "1 found + 2 missing = 3 off the wall"
    }
}

test "a hold stays in hand after Start again, or if another is confirmed by mistake" {
  tab = open_pile([:bagel, :wren])
  tab.click("No pile nearby? Hand me a hold")
  held = expect_in_hand(tab)
  other = if held == :bagel { "Wren" } else { "Bagel" }
  click_each(tab, ["Can't tell", "Start again", other, "Yes, crate it"])
  expect in_hand(tab) == held
}

test "a lost hold that's confirmed in practice is still missing after stopping or a reload" {
  tab = open_pile([:bagel, :wren, :tusk])
  for hold in [Piece.bagel, Piece.tusk] { crate(tab, hold) }
  tab.click("No pile nearby? Hand me a hold")
  expect in_hand(tab) == Piece.wren and total(tab) == "0 found + 1 missing = 1 off the wall"
  crate(tab, :wren)
  wait(1s)
  tab.press("y")
  expect total(tab) == "1 found + 0 missing = 1 off the wall" and tab.is_visible("Practice")
  if each(true, false) { tab.reload() } else { tab.click("Stop practicing") }
  tab.click("Crates")
  expect headline(tab) == "1 set is incomplete."
  expect tab.texts(css("[data-set=beaks] .short")) == ["1 missing: Wren"]
  expect total(tab) == "2 found + 1 missing = 3 off the wall"
}

test "each practice starts afresh from the missing holds, and opening Wall ends it" {
  tab = open_tab("/")
  crate(tab, :bagel)
  expect tab.is_visible("Bagel goes in crate 3.")
  tab.click("No pile nearby? Hand me a hold")
  expect not tab.is_visible("Undo") and tab.count(css(".crated li")) == 0
  expect total(tab) == "0 found + 51 missing = 51 off the wall" and tab.is_visible("Practice")
  (first, _) = (crate_in_hand(tab), crate_in_hand(tab))
  tab.click("Undo {first.hold().name}")
  expect total(tab) == "1 found + 50 missing = 51 off the wall"

  click_each(tab, ["Can't tell", "Wall"])
  expect total(tab) == "1 found + 51 missing = 52 off the wall" and not tab.is_visible("Practice")
  click_each(tab, ["Sort", "No pile nearby? Hand me a hold"])
  expect total(tab) == "0 found + 51 missing = 51 off the wall"
}

test "a stray and an Undo stay in the practice pile, and a refilled pile hands its hold over" {
  tab = open_pile([:bagel])
  tab.click("No pile nearby? Hand me a hold")
  crate(tab, :bagel)
  tab.click("I have one left over")
  crate(tab, :tusk)
  expect total(tab) == "2 found + 0 missing = 2 off the wall"
  tab.click("Undo Bagel")
  expect total(tab) == "1 found + 1 missing = 2 off the wall" and in_hand(tab) == Piece.bagel

  crate(tab, :bagel)
  expect tab.is_visible("Undo")
  tab.click("Stop practicing")
  expect total(tab) == "0 found + 1 missing = 1 off the wall" and not tab.is_visible("Undo")
  tab.click("Wall")
  expect not tab.is_checked("Tusk")
}

test "a hold that an Undo hands over doesn't inherit the answers about a leftover" {
  tab = open_pile([:bagel])
  tab.click("No pile nearby? Hand me a hold")
  crate(tab, :bagel)
  click_each(tab, ["I have one left over", "Can't tell", each("Undo", "Undo Bagel")])

  expect in_hand(tab) == Piece.bagel and headline(tab) == "It's Bagel."
  expect tab.count(css(".reply")) == 0
}

test "one tab practices while another sorts, and sees that work only when it stops" {
  (first, second) = (open_pile([:bagel, :wren, :tusk]), open_tab("/"))
  first.click("No pile nearby? Hand me a hold")
  confirmed = crate_in_hand(first)
  held = in_hand(first)
  first.click("Can't tell")
  expect total(second) == "0 found + 3 missing = 3 off the wall"
  for hold in [Piece.bagel, Piece.wren] { crate(second, hold) }
  expect total(first) == "1 found + 2 missing = 3 off the wall"
  expect in_hand(first) == held and first.count(css(".reply")) == 1
  expect first.is_visible("{confirmed.hold().name} goes in crate {confirmed.set.crate}.")

  first.click("Stop practicing")
  expect total(first) == "2 found + 1 missing = 3 off the wall" and headline(first) == "It's Tusk."
  expect first.count(css(".reply")) == 0 and first.is_focused(css("h2"))
}

test "each screen shows the practice pile, is marked even in print, and offers to stop" {
  tab = open_pile([:bagel, :wren, :tusk])
  tab.click("No pile nearby? Hand me a hold")
  crate(tab, :wren)
  (screen, in_practice, for_real) = each(
    ("Sort", "It could be any of these 2", "It could be any of these 3"),
    ("Crates", "2 sets are incomplete.", "3 sets are incomplete."),
    ("Paper key", "2 holds, 1 fork.", "3 holds, 1 fork."),
  )
  tab.click(screen)
  for is_printing in [true, false] {
    tab.set_printing(is_printing)
    expect tab.is_visible(in_practice) and tab.is_visible("Practice")
  }

  tab.click("Stop practicing")
  expect tab.is_visible(for_real) and not tab.is_visible("Practice")
}

test "a missing list that's copied in practice says so" {
  tab = open_pile([:wren])
  click_each(tab, ["No pile nearby? Hand me a hold", "Crates", "Copy the missing list"])

  expect tab.copied() == """
    Practice
    1 set is incomplete.
    0 found + 1 missing = 1 off the wall
    Crate 4, Beaks, is missing Wren
    """
}

test "an arrow key that opens Wall ends practice, and leaves the focus on the tabs" {
  tab = open_pile([:bagel, :wren])
  click_each(tab, ["No pile nearby? Hand me a hold", "Paper key"])
  tab.press("right")
  expect not tab.is_visible("Practice") and tab.is_focused("Wall")
}

test "outside practice, opening Wall keeps the answers" {
  tab = open_pile([:bagel, :wren])
  answer_for(tab, :wren)
  click_each(tab, ["Wall", "Sort"])
  expect headline(tab) == "It's Wren."
}

test "practice starts and ends with the real pile as it stands, even if this tab slept" {
  tab = open_pile([:bagel, :wren])
  newer = pile_text([:bagel, :wren], crated: [:bagel])
  tab.store(:unsent, "gym", newer, is_heard: false)
  tab.click("No pile nearby? Hand me a hold")
  expect total(tab) == "0 found + 1 missing = 1 off the wall"
  tab.store(:unsent, "gym", pile_text([:bagel, :wren]), is_heard: false)
  tab.click("Stop practicing")
  expect total(tab) == "0 found + 2 missing = 2 off the wall"
}

test "practice doesn't lose real work that couldn't be saved" {
  tab = open_pile([:bagel, :wren])
  tab.set_storage_full(true)
  crate(tab, :bagel)
  click_each(tab, ["No pile nearby? Hand me a hold", "Stop practicing"])
  expect total(tab) == "1 found + 1 missing = 2 off the wall"
}

fn all_saved(tab: BrowserTab) -> List<(Text, Text?)> {
  TabStorageArea.all.flat_map(
    area => tab.stored_keys(area).map(name => ("{area.name}/{name}", tab.stored(area, name)))
  )
}

// Presses any key or button that doesn't end practice.
fn press_something(tab: BrowserTab, edit rng: random.Rng) {
  var labels: List<Text> = [
    "Yes, crate it", "I've swapped them", "Not this one", "Search the whole gym",
    "I have one left over", "Bagel", "Wren", "Tusk", "Undo", "Undo Bagel", "Undo Wren", "Undo Tusk",
  ]
  labels.retain(label => tab.is_visible(role(:button, label)))
  keys: List<Text> = ["y", "n", "0", "1", "backspace"]
  if labels.is_empty() or rng.below(4) == 0 {
    tab.press(keys[rng.below(keys.size)])
  } else {
    tab.click(labels[rng.below(labels.size)])
  }

  wait(600ms)  // Any sooner, and the next may be a double press.
}

test "whatever is saved, nothing that's done in practice changes it, or what another tab shows" {
  set_time_limit(120s)
  var rng = random.new(each(0..3))
  (tab, other) = (open_tab("/"), open_tab("/"))
  begun = `{"stripped":["bagel","wren","pip"],"finds":[["bagel",1]]}`
  match each(0..6) {
    0 => tab.store(:unsent, "ledger", begun)
    1 => tab.store(:local, "ledger", begun)
    2 => tab.store(:unsent, "ledger", "junk")
    3 => tab.store(:unsent, "gym", pile_text([:bagel, :wren, :pip], crated: [:bagel]))
    4 => tab.store(:unsent, "gym", "junk")
    else => {}
  }

  other.reload()
  (saved, shown) = (all_saved(tab), other.screen())
  tab.click("No pile nearby? Hand me a hold")
  for _ in 0..20 {
    press_something(tab, edit rng)
    expect all_saved(tab) == saved
  }

  expect other.screen() == shown
}
