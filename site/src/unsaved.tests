import random
import test_tabs { BrowserTab, Role, css, open_blank_tab, open_tab, role, wait }
import ./invented { Piece }
import ./listing
import ./gyms { small_gym }
import ./helpers { click_each, crate, open_earlier_pile, open_pile, open_whole, total }

with test_tabs

fn is_warning(tab: BrowserTab) -> Bool {
  tab.screen().contains("Not saved on this device. “Save a copy” keeps the gym.")
}

test "with storage full, every screen says so until a save succeeds" {
  set_time_limit(120s)
  tab = open_tab("/")
  crate(tab, :kettle)
  expect not is_warning(tab)
  tab.set_storage_full(true)
  crate(tab, :bagel)
  for _ in 0..2 {
    for label in ["Crates", "Paper key", "Wall", "Edit the gym", "Sort"] {
      tab.click(label)
      expect is_warning(tab) and not tab.screen().contains("couldn't be saved")
    }

    wait(2m)
  }

  for label in ["No pile nearby? Hand me a hold", "Crates", "Paper key", "Stop practicing"] {
    tab.click(label)
    expect is_warning(tab)
  }

  tab.set_storage_full(false)
  tab.click("Sort")
  crate(tab, :horn)
  expect not is_warning(tab)
  tab.reload()
  expect total(tab) == "3 found + 49 missing = 52 off the wall"
}

// The real pile as Wall shows it, and the gym as "Save a copy" gives it.
fn work_shown(tab: BrowserTab) -> List<Text> {
  tab.click("Wall")
  listed = tab.texts(css(".piece:not(.elsewhere)"))
  crated = tab.texts(css(".piece:has(:disabled)"))
  click_each(tab, ["Edit the gym", "Save a copy"])
  saved_copy = tab.downloads().last()?.text() else panic("no copy was saved")
  [listed.join("|"), crated.join("|"), saved_copy]
}

// Between them, these make every kind of save, and do things that save nothing.
const errands: List<List<Text>> = [
  ["Sort", "None", "Yes, crate it"],
  ["Sort", "Undo Chip 1"],
  ["Wall", "Bucket"],
  ["Wall", "Whole gym", "Start a new pile"],
  ["Wall", "Edit the gym", "Change Bucket", "Small", "Save"],
  ["Wall", "Edit the gym", "Change Bucket", "Large", "Save"],
  ["Wall", "Edit the gym", "Change the set Jugs", "Remove this set", "Remove", "Cancel"],
  ["Wall", "Ask color first"],
  ["Sort", "No pile nearby? Hand me a hold", "None", "Yes, crate it", "Crates"],
  ["Dismiss"],
]

test "whatever is done, the page warns while a reload would lose something, until it saves" {
  set_time_limit(120s)
  var rng = random.new(each(0..6)), is_full = false
  (tab, reloaded) = (open_whole(small_gym()), open_tab("/"))
  for turn in 0..=16 {
    if rng.below(3) == 0 { is_full = not is_full }
    tab.set_storage_full(is_full)
    errand = if turn < 16 {
      errands[rng.below(errands.size)]
    } else {
      ["Wall", "Edit the gym", "Start an empty gym", "Replace the gym"]
    }

    saved = tab.stored(:unsent, "gym")

    // What was done before may have taken a control away, so any that's missing is passed over.
    for label in errand {
      for kind in [Role.tab, Role.button, Role.checkbox, Role.radio] {
        if tab.is_visible(role(kind, label)) { tab.click(role(kind, label)) }
      }
    }

    wait(1m)
    reloaded.reload()
    expect is_warning(tab) or work_shown(tab) == work_shown(reloaded)
    expect not is_warning(tab) or tab.stored(:unsent, "gym") == saved
  }
}

test "a tab with unsaved work goes on warning after another tab has saved" {
  rows: List<Piece> = [:bagel, :wren, :tusk, :pip]
  tab = if each(true, false) { open_pile(rows) } else { open_earlier_pile(rows) }
  other = open_tab("/")
  tab.set_storage_full(true)
  crate(tab, :bagel)
  tab.set_storage_full(false)
  crate(other, :wren)
  expect is_warning(tab) and not is_warning(other)
  crate(tab, :tusk)
  expect is_warning(tab) and total(tab) == "2 found + 2 missing = 4 off the wall"
  expect total(other) == "1 found + 3 missing = 4 off the wall"
}

fn sets_in_copy(tab: BrowserTab) -> Int {
  click_each(tab, ["Wall", "Edit the gym", "Save a copy"])
  listing.read_copy(tab.downloads().last()?.text() else panic("no copy was saved")).sets.size
}

test "once another tab has saved, unsaved work outlasts a reload only as a copy of the gym" {
  set_time_limit(120s)
  tab = open_pile([:bagel, :wren, :tusk, :pip])
  crate(tab, :pip)
  tab.set_storage_full(true)
  crate(tab, :bagel)
  click_each(tab, ["Wall", "Edit the gym", "Add a set"])
  for (field, text) in [("Name", "Slopers"), ("Crate", "13")] { tab.type(field, text) }
  click_each(tab, ["Pink", "Gritty", "Save", "Sort"])
  tab.set_storage_full(false)
  crate(open_tab("/"), :wren)
  crate(tab, :tusk)
  expect total(tab) == "3 found + 1 missing = 4 off the wall" and is_warning(tab)
  expect sets_in_copy(tab) == 13

  tab.reload()
  expect not is_warning(tab) and tab.texts(css(".crated .piece-name")) == ["Wren", "Pip"]
  expect sets_in_copy(tab) == 12
}

test "at any size, the warning is in sight, covers nothing and isn't printed" {
  set_time_limit(120s)
  tab = open_blank_tab()
  (width, height) = each((340, 560), (375, 667), (820, 1100), (1280, 600))
  tab.resize(width, height)
  if width <= 1024 { tab.add_touch_screen() }
  tab.visit("/")
  tab.set_storage_full(true)
  if each(false, true) {
    crate(tab, :bagel)
    tab.click("No pile nearby? Hand me a hold")
  }

  click_each(tab, ["Dowel", "Yes, crate it"])
  wait(1s)
  expect tab.count(css(".unsaved button")) == 0 and not tab.overflows_horizontally(css("html"))
  warning = tab.bounding_box(css(".unsaved"))
  others = "h2, .answer, .trail, [role=tab], .total, .practice-mark, .toast"
  for box in tab.bounding_boxes(css(others)) { expect not warning.overlaps(box) }

  click_each(tab, ["Wall", "Edit the gym", "Change Dowel", "Large", "Save"])
  expect tab.bounding_box(css("h2")).y < 0.0
  expect 0.0 <= tab.bounding_box(css(".unsaved")).y < 200.0
  tab.set_printing(true)
  expect not is_warning(tab)
}
