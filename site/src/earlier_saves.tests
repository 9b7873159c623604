import test_tabs { TabStorageArea, css, open_tab }
import ./helpers {
  alert, click_each, crate, crate_in_hand, open_earlier_pile, pieces, pile_text, total,
}

with test_tabs

test "an earlier pile that wouldn't add up isn't read" {
  expect json.try_decode<EarlierLedger>(`{"stripped":["wren"],"finds":[["wren",2]]}`) is not none
  expect json.try_decode<EarlierLedger>(`{"stripped":["wren"],"finds":[["bagel",2]]}`) is none
}

test "a pile that was saved by the invented holds' names keeps its order, counts and strays" {
  saved = `{"stripped":["bagel","wren","tusk"],"finds":[["tusk",4],["bagel",2]],"strays":["tusk"]}`
  var ledger = json.decode<EarlierLedger>(saved).by_id()
  expect ledger.finds.keys() == ["tusk", "bagel"] and ledger.finds.values() == [4, 2]
  for hold in ["tusk", "bagel"] { ledger.undo(hold) }
  expect ledger.pool(invented_gym()) == pieces([:bagel, :wren])
}

const errands: List<List<Text>> = [
  ["None", "Wren", "Yes, crate it", "Crates", "Paper key"],
  ["Tusk", "Yes, crate it", "Undo"],
  ["One or two", "Search the whole gym", "Pebble", "Yes, crate it"],
  ["Wall", "All of Moons", "Pip"],
  ["Wall", "The Prow", "Start a new pile"],
  ["Wall", "Edit the gym", "Change Wren", "Hollow", "Save"],
  ["Wall", "Edit the gym", "Change Scone", "Remove this hold", "Remove"],
  ["Wall", "Edit the gym", "Start an empty gym", "Replace the gym"],
]

test "whichever version saved a pile, the page shows and saves what it would from today's save" {
  set_time_limit(120s)
  rows: List<Piece> = [:bagel, :wren, :pip, :tusk]
  tab = open_earlier_pile(rows, area: each(TabStorageArea.local, TabStorageArea.unsent))
  today = open_tab("/", browser: "other")
  today.store(:unsent, "gym", pile_text(rows))
  for label in each(errands) {
    for either in [tab, today] { either.click(label) }
    expect tab.screen() == today.screen()
  }

  expect tab.stored(:unsent, "gym") == today.stored(:unsent, "gym")
}

test "an earlier pile is sorted and practiced on, even if nothing can be saved" {
  tab = open_earlier_pile([:bagel, :wren, :pip])
  tab.set_storage_full(true)
  for hold in [Piece.wren, Piece.pip] { crate(tab, hold) }
  tab.click("No pile nearby? Hand me a hold")
  expect crate_in_hand(tab) == :bagel
  tab.click("Stop practicing")
  expect total(tab) == "2 found + 1 missing = 3 off the wall"
}

test "a tab that slept on an earlier pile goes by what either version has saved since" {
  tab = open_earlier_pile([:bagel, :wren, :pip])
  (name, newer) = each(
    ("gym", pile_text([:bagel, :wren, :pip], crated: [:wren])),
    ("ledger", Text(`{"stripped":["bagel","wren","pip"],"finds":[["wren",1]]}`)),
  )
  tab.store(:unsent, name, newer, is_heard: false)
  if each(true, false) {
    click_each(tab, ["Pip", "Yes, crate it"])
    expect total(tab) == "2 found + 1 missing = 3 off the wall"
  } else {
    tab.click("No pile nearby? Hand me a hold")
    expect total(tab) == "0 found + 2 missing = 2 off the wall"
  }
}

test "a pile that an earlier version saved is carried on with, and left for that version" {
  tab = open_tab("/")
  old_save = `{"stripped":["bagel","wren","pip"],"finds":[["bagel",1]]}`
  tab.store(:local, "ledger", old_save)
  tab.reload()
  click_each(tab, ["Wall", "The Prow", "Cancel", "Sort"])
  expect tab.stored_keys(:unsent) == []
  crate(tab, :wren)
  tab.reload()
  expect total(tab) == "2 found + 1 missing = 3 off the wall"
  expect tab.stored(:local, "ledger") == old_save

  tab.store(:unsent, "gym", none)
  tab.store(:unsent, "ledger", "damaged")
  expect tab.texts(css(".alert")) == ["The saved pile couldn't be read, so this is an older one."]
}

test "an earlier version's damaged save is reported until there's a new one" {
  tab = open_tab("/")
  tab.store(:local, "ledger", "damaged")
  expect tab.has_text(css(".alert"), "so this is a fresh one from The Cave.")
  crate(tab, :bagel)
  expect tab.count(css(".alert")) == 0
}

test "a damaged save is reported, and sorting can go on" {
  tab = open_tab("/")
  tab.store(:unsent, "ledger", `{"stripped":[],"finds":[["bagel",2]]}`)
  tab.reload()
  expect tab.has_text(css(".alert"), "couldn't be read")
  crate(tab, :bagel)
  expect total(tab) == "1 found + 51 missing = 52 off the wall" and tab.count(css(".alert")) == 0
}

test "of two earlier piles the newer opens, with its stray, and stands in for an unreadable gym" {
  tab = open_earlier_pile([:pip], area: :local)
  newer = `{"stripped":["bagel","wren","tusk"],"finds":[["tusk",4]],"strays":["tusk"]}`
  tab.store(:unsent, "ledger", newer)
  var warning = ""
  if each(false, true) {
    tab.store(:unsent, "gym", "junk")
    warning =
      "The saved gym couldn't be read, so this is the invented gym, and its pile is an older one."
  }

  tab.reload()
  expect total(tab) == "1 found + 2 missing = 3 off the wall" and alert(tab) == warning
  expect tab.texts(css(".crated :is(.piece-name, small)")) == ["Tusk", "Crate 10, 4 questions"]
  tab.click("Undo Tusk")
  expect total(tab) == "0 found + 2 missing = 2 off the wall" and alert(tab) == ""
}
