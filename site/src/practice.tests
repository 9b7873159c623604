import random
import test_tabs { BrowserTab, TabStorageArea, css, open_tab, role, wait }
import ./collection { Hold }
import ./features { Feature }
import ./helpers { crate, headline, open_pile, total }

with test_tabs

// Works out which hold has been handed over, from how the page says that it feels.
fn in_hand(tab: BrowserTab) -> Hold? {
  feel = try tab.texts(css(".feel")).first()
  phrases = feel.split_text(", ").list()
  felt = Feature.all.filter(feature => phrases.has(feature.phrase))
  expect felt.size == 8
  Hold.all.filter(hold => felt.all(feature => hold.has(feature)))[0]
}

test "each hold of the pile is handed over once, with a true account of how it feels" {
  tab = open_pile([:bagel, :wren, :tusk])
  tab.click("No pile nearby? Hand me a hold")
  for _ in 0..3 {
    crate(tab, in_hand(tab) else panic("no hold was handed over"))
  }

  expect headline(tab) == "Every hold is home." and tab.count(css(".feel")) == 0
}

test "the hold can be put down" {
  tab = open_pile([:bagel, :wren])
  for label in ["No pile nearby? Hand me a hold", "Put it down"] { tab.click(label) }
  expect tab.count(css(".feel")) == 0
}

test "an undo doesn't swap the hold in hand partway through its answers" {
  tab = open_tab("/")
  tab.click("No pile nearby? Hand me a hold")
  first = in_hand(tab) else panic("no hold was handed over")
  crate(tab, first)
  second = in_hand(tab)
  for label in ["Can't tell", "Undo {first.title()}"] { tab.click(label) }
  expect in_hand(tab) == second
}

test "the answers about a hold are put down with it" {
  tab = open_tab("/")
  for label in ["No pile nearby? Hand me a hold", "Both hands", "Put it down"] { tab.click(label) }
  expect tab.count(css(".candidate")) == 52
}

test "practice doesn't carry over into a new pile" {
  tab = open_tab("/")
  for label in ["No pile nearby? Hand me a hold", "Wall", "The Prow", "Sort"] { tab.click(label) }
  expect in_hand(tab) is none
}

test "no change to the pile, from either tab, changes the hold in hand or its answers" {
  tabs = [open_pile([:bagel, :wren, :tusk]), open_tab("/")]
  tabs[0].click("No pile nearby? Hand me a hold")
  first = in_hand(tabs[0]) else panic("no hold was handed over")
  crate(tabs[0], first)
  held = in_hand(tabs[0]) else panic("no hold was handed over")
  tabs[0].click("Can't tell")
  changes: List<(Int, Text)> = [
    (0, "Undo {first.title()}"),
    (0, "Wall|{held.title()}|Sort"),
    (0, "Wall|All of Moons|All of Desert|Sort"),
    (1, "Undo {first.title()}"),
    (1, "Wall|{held.title()}"),
    (1, "{held.title()}|Yes, crate it"),
    (1, "Wall|The Cave|Start a new pile"),
  ]
  (at, labels) = changes[each(0..changes.size)]
  for label in labels.split('|') { tabs[at].click(label) }
  expect in_hand(tabs[0]) == held and tabs[0].count(css(".reply")) == 1
}

test "a hold stays in hand after Start again, or if another is confirmed by mistake" {
  tab = open_pile([:bagel, :wren])
  tab.click("No pile nearby? Hand me a hold")
  held = in_hand(tab) else panic("no hold was handed over")
  other = if held == :bagel { "Wren" } else { "Bagel" }
  for label in ["Can't tell", "Start again", other, "Yes, crate it"] { tab.click(label) }
  expect in_hand(tab) == held
}

test "a lost hold that's confirmed in practice is still missing after a reload" {
  tab = open_pile([:bagel, :wren, :tusk])
  for hold in [Hold.bagel, Hold.tusk] { crate(tab, hold) }
  tab.click("No pile nearby? Hand me a hold")
  crate(tab, :wren)
  tab.reload()
  tab.click("Crates")
  expect headline(tab) == "1 set is incomplete."
  expect tab.texts(css("[data-set=beaks] .short")) == ["1 missing: Wren"]
  expect total(tab) == "2 found + 1 missing = 3 off the wall"
}

fn all_saved(tab: BrowserTab) -> List<(Text, Text?)> {
  TabStorageArea.all.flat_map(
    area => tab.stored_keys(area).map(name => ("{area.name}/{name}", tab.stored(area, name)))
  )
}

// Presses any key or button that doesn't end practice.
fn press_something(tab: BrowserTab, edit rng: random.Rng) {
  var labels: List<Text> = [
    "Yes, crate it", "I've swapped them", "Not this one", "Search the whole gym",
    "I have one left over", "Bagel", "Wren", "Tusk", "Undo", "Undo Bagel", "Undo Wren", "Undo Tusk",
  ]
  labels.retain(label => tab.is_visible(role(:button, label)))
  keys: List<Text> = ["y", "n", "0", "1", "backspace"]
  if labels.is_empty() or rng.below(4) == 0 {
    tab.press(keys[rng.below(keys.size)])
  } else {
    tab.click(labels[rng.below(labels.size)])
  }

  wait(600ms)  // Any sooner, and the next may be a double press.
}

test "whatever is saved, nothing that's done in practice changes it, or what another tab shows" {
  set_time_limit(120s)
  var rng = random.new(each(0..3))
  (tab, other) = (open_tab("/"), open_tab("/"))
  begun = `{"stripped":["bagel","wren","pip"],"finds":[["bagel",1]]}`
  match each(0..4) {
    0 => tab.store(:unsent, "ledger", begun)
    1 => tab.store(:local, "ledger", begun)
    2 => tab.store(:unsent, "ledger", "junk")
    else => {}
  }

  other.reload()
  (saved, shown) = (all_saved(tab), other.screen())
  tab.click("No pile nearby? Hand me a hold")
  for _ in 0..20 {
    press_something(tab, edit rng)
    expect all_saved(tab) == saved
  }

  expect other.screen() == shown
}
