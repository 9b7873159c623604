import test_tabs { css, open_tab, wait }
import ./helpers { answer_for, click_each, headline, open_pile, pile_text, total }

with test_tabs

test "a confirmed hold leaves the pool, and stays out after a reload" {
  tab = open_pile([:bagel, :wren, :pip])
  helpers.crate(tab, :wren)
  expect tab.is_visible("Wren goes in crate 4.")
  expect tab.texts(css(".candidate")) == ["Bagel", "Pip"]
  tab.reload()
  expect tab.texts(css(".candidate")) == ["Bagel", "Pip"]
  expect total(tab) == "1 found + 2 missing = 3 off the wall"
}

test "the toast undoes only the latest confirmation" {
  tab = open_pile([:bagel, :wren, :pip, :tusk])
  helpers.crate(tab, :wren)
  helpers.crate(tab, :pip)
  tab.click("Undo")
  expect tab.is_visible("Pip is back in the pile.")
  expect tab.texts(css(".candidate")) == ["Bagel", "Pip", "Tusk"]
  expect total(tab) == "1 found + 3 missing = 4 off the wall"
}

test "a toast that's dismissed or runs out undoes nothing" {
  tab = open_pile([:bagel, :wren, :pip])
  helpers.crate(tab, :wren)
  tab.click("Dismiss")
  helpers.crate(tab, :pip)
  expect tab.is_visible("Pip goes in crate 5.")
  wait(1m)
  expect not tab.is_visible("Pip goes in crate 5.")
  expect total(tab) == "2 found + 1 missing = 3 off the wall"
}

test "a tab that slept keeps the other's holds when it crates, undoes or ticks one" {
  tab = open_pile([:bagel, :wren, :pip])
  helpers.crate(tab, :bagel)
  newer = pile_text([:bagel, :wren, :pip], crated: [:bagel, :wren])
  tab.store(:unsent, "gym", newer, is_heard: false)
  changes: List<(List<Text>, Text)> = [
    (["Pip", "Yes, crate it"], "3 found + 0 missing = 3 off the wall"),
    (["Undo Bagel"], "1 found + 2 missing = 3 off the wall"),
    (["Wall", "Tusk"], "2 found + 2 missing = 4 off the wall"),
    (["Wall", "Wren"], "2 found + 1 missing = 3 off the wall"),
  ]
  (labels, expected) = each(changes)
  click_each(tab, labels)
  expect total(tab) == expected
}

test "a double click doesn't confirm the last hold too" {
  tab = open_pile([:bagel, :wren])
  answer_for(tab, :bagel)
  tab.double_click("Yes, crate it")
  expect headline(tab) == "It's Wren."
  expect total(tab) == "1 found + 1 missing = 2 off the wall"
}

test "two tabs sort one pile without losing each other's holds" {
  (first, second) = (open_tab("/"), open_tab("/"))
  answer_for(first, :bagel)
  answer_for(second, :titan)
  first.click("Yes, crate it")
  second.click("Yes, crate it")
  expect total(first) == "2 found + 50 missing = 52 off the wall"
  expect total(second) == total(first)
}

test "the verdict marks the features that were felt, and lists the rest to check" {
  tab = open_tab("/")
  answer_for(tab, :bagel)
  expect tab.texts(css(".agrees"))
    == ["three or four fingers", "thumb opposes", "a pocket", "hollow back"]
  expect tab.texts(css(".unchecked")) == ["a bolt", "medium", "round", "gritty"]
}

test "sorting goes on when the browser's storage is full" {
  tab = open_pile([:bagel, :wren, :pip])
  tab.set_storage_full(true)
  helpers.crate(tab, :wren)
  helpers.crate(tab, :pip)
  expect total(tab) == "2 found + 1 missing = 3 off the wall"
}

test "a hold that two tabs have reached is counted once" {
  (first, second) = (open_tab("/"), open_tab("/"))
  answer_for(second, :bagel)
  helpers.crate(first, :bagel)
  expect headline(second) == "Nothing in the pile fits."
  expect total(second) == "1 found + 51 missing = 52 off the wall"
}

test "every kind of change is saved in the area that outlasts a killed browser, and only there" {
  tab = open_tab("/")
  changes: List<List<Text>> = [
    ["Pip", "Yes, crate it"],
    ["Pip", "Yes, crate it", "Undo Pip"],
    ["Wall", "Tusk"],
    ["Wall", "The Prow"],
    ["Wall", "Tusk", "The Prow", "Start a new pile"],
  ]
  click_each(tab, each(changes))
  expect tab.stored_keys(:local) == [] and tab.stored_keys(:unsent) == ["gym"]
}

test "an unreadable gym is reported until a new pile replaces it" {
  tab = open_tab("/")
  whole = pile_text([:bagel])
  damaged: List<Text> = [
    "junk",
    "null",
    whole[..whole.size / 2],
    whole.replace(`"id":"wren"`, `"id":"pip"`),
  ]
  tab.store(:unsent, "gym", damaged[each(0..damaged.size)])
  tab.reload()
  expect tab.texts(css(".alert")) == [
    "The saved gym couldn't be read, so this is the invented gym, and its pile is a fresh one from The Cave.",
  ]
  click_each(tab, ["Wall", "The Cave"])
  expect tab.count(css(".alert")) == 0
}

test "a damaged pile is reported, and leaves its gym" {
  tab = open_tab("/")
  whole = pile_text([:bagel]).replace("Bagel", "Ring")
  tab.store(:unsent, "gym", whole.replace(`["bagel"]`, each(`["donut"]`, "7")))
  expect tab.texts(css(".alert")) == ["The saved pile couldn't be read, so this is a blank one."]
  click_each(tab, ["Wall", "Blank list"])
  tab.reload()
  tab.click("Wall")
  expect tab.count(css(".alert")) == 0 and tab.is_visible("Ring")
}
