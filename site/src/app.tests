import test_tabs { BrowserTab, css, open_blank_tab, open_tab, wait }
import ./gyms { drawn_gym, rainbow_gym, widest_name }
import ./helpers {
  answer_for, click_each, crate, crate_in_hand, headline, open_pile, open_stock, open_whole,
  pile_text, press_each, save_text, toggle_color_first, total,
}
import ./revision { HoldChange }
import ./model { expect_screens_agree }
import ./invented { Piece }

with test_tabs

test "every screen fits a small phone" {
  set_time_limit(120s)
  tab = open_tab("/")
  tab.resize(340, 700)
  for label in ["Wall", "Whole gym", "Crates", "Paper key", "Sort", "Keystone", "Yes, crate it"] {
    tab.click(label)
    expect not tab.overflows_horizontally(css("html"))
  }
}

test "a hold that's picked from far down a phone's screen is brought into view" {
  set_time_limit(120s)
  tab = open_tab("/")
  tab.resize(375, 740)
  tab.click("Dowel")
  wait(1s)
  expect tab.bounding_box(css(".specimen")).y >= 0.0
}

test "a whole wall is sorted but for two lost holds, and the later holds take fewer questions" {
  set_time_limit(120s)
  tab = open_tab("/")
  for hold in Piece.all.filter(row => row.set.wall == "The Cave") {
    if hold is not :limpet | :pip { crate(tab, hold) }
  }

  counts = (tab.attribute(css(".chart"), "aria-label") else "").split_text(", ")
    .list()
    .filter_map(it => it.to_int())
  expect counts.size == 50 and counts.last_items(10).sum() < counts.first_items(10).sum()
  tab.click("The pile has run out")
  expect headline(tab) == "2 sets are incomplete."
  expect tab.texts(css(".short")) == ["1 missing: Limpet", "1 missing: Pip"]
  expect total(tab) == "50 found + 2 missing = 52 off the wall"
}

test "after any use at all, the total, the question and the candidates agree with the crates" {
  set_time_limit(480s)
  tab = open_pile([:cobble, :kettle, :bagel])
  for _ in 0..20 {
    tab.run_random_steps(15)
    press_each(tab, ["escape", "escape"])  // The steps may have ended in a question over a form.
    expect_screens_agree(tab)
    tab.reload()
    tab.click("Crates")
    found = tab.count(css("[data-status=found]"))
    missing = tab.count(css("[data-status=missing]"))
    expect total(tab) == "{found} found + {missing} missing = {found + missing} off the wall"
  }
}

const in_header = "[role=tab], .total, .practice-mark"
const in_key = "h2, .answer, .verdict button, .trail button"

// Expects a toast to be showing, and each to be wholly in the window and clear of `selector`.
fn expect_toasts_clear(tab: BrowserTab, window: (Int, Int), selector: Str) {
  (shown, others) = (tab.bounding_boxes(css(".toast")), tab.bounding_boxes(css(selector)))
  expect not shown.is_empty() and not others.is_empty()
  for toast in shown {
    expect toast.x >= 0.0 and toast.x + toast.width <= F64(window.0)
    expect toast.y >= 0.0 and toast.y + toast.height <= F64(window.1)
    for box in others { expect not toast.overlaps(box) }
  }
}

test "on a phone, the last hold's Undo doesn't lie over the next one's verdict" {
  set_time_limit(120s)
  tab = open_tab("/")
  tab.resize(375, 740)
  crate(tab, :titan)
  answer_for(tab, :pip)
  wait(1s)
  expect tab.count(css(".toast")) == 1 and tab.is_visible("Not this one")
  expect_toasts_clear(tab, (375, 740), ".verdict button")
}

test "at no size does the toast cover a question, an answer, a verdict or the way back" {
  set_time_limit(120s)
  tab = open_tab("/")
  window = each((340, 560), (375, 667), (390, 720), (740, 360), (1024, 560), (1280, 600))
  tab.resize(window.0, window.1)
  if each(true, false) {
    tab.click("Dowel")  // This one has to be scrolled to.
  } else {
    press_each(tab, ["3", "4", "2", "1"])
  }

  for pressed in ["y", "1", "2"] {
    tab.press(pressed)
    wait(1s)
    expect tab.count(css(".toast")) == 1
    expect_toasts_clear(tab, window, in_key)
  }
}

test "on a phone or a tablet, the toast covers no tab or total, and leaves the verdict in place" {
  set_time_limit(120s)
  tab = open_pile([:bagel, :wren, :tusk])
  window = each((375, 667), (340, 560), (390, 740), (820, 1100))
  tab.resize(window.0, window.1)
  for hold in [Piece.bagel, Piece.tusk] { crate(tab, hold) }
  wait(1s)
  expect tab.is_visible("Tusk goes in crate 10.") and tab.is_visible("Undo")
  expect_toasts_clear(tab, window, "[role=tab], .total, .verdict button")

  buttons = tab.bounding_boxes(css(".verdict button"))
  wait(10s)
  expect tab.count(css(".toast")) == 0 and tab.bounding_boxes(css(".verdict button")) == buttons
}

// These are the narrowest and widest windows of each layout, and a few between.
const windows: List<(Int, Int)> = [
  (340, 560), (390, 740), (704, 560), (705, 560), (1024, 1366), (1025, 560), (1400, 560),
  (1920, 1080),
]

test "at any size, toasts keep clear of the header and the key, and move no button as they go" {
  set_time_limit(120s)
  tab = open_blank_tab()
  window = windows[each(0..windows.size)]
  tab.resize(window.0, window.1)
  if window.0 <= 1024 { tab.add_touch_screen() }  // That makes the header taller.
  tab.visit("/")
  if each(false, true) { tab.click("No pile nearby? Hand me a hold") }

  // This leaves an Undo between an older notice and a newer one, which both go before it does.
  for label in [
    "Focaccia", "Yes, crate it", "Undo", "Focaccia", "Yes, crate it", "The pile has run out",
    "Copy the missing list", "Sort",
  ] {
    tab.click(label)
    wait(600ms)
    if tab.count(css(".toast")) > 0 { expect_toasts_clear(tab, window, "{in_header}, {in_key}") }
  }

  for distance in [-5000.0, 25.0, 25.0, 50.0, 5000.0] {
    tab.scroll_by(css("html"), 0.0, distance)
    expect_toasts_clear(tab, window, in_header)
  }

  buttons = tab.bounding_boxes(css("button:not(.toast *)"))
  undo = tab.bounding_box("Undo")
  wait(5s)
  expect_toasts_clear(tab, window, in_header)
  expect tab.bounding_box("Undo") == undo
  wait(10s)
  expect tab.count(css(".toast")) == 0 and tab.bounding_boxes(css("button")) == buttons
}

test "at any size, ten colors fit, and the toast keeps clear of them" {
  set_time_limit(120s)
  tab = open_whole(rainbow_gym())
  window = windows[each(0..windows.size)]
  tab.resize(window.0, window.1)
  toggle_color_first(tab)
  click_each(tab, ["Pink", "Yes, crate it"])
  wait(1s)
  expect tab.count(css(".answer")) == 11 and not tab.overflows_horizontally(css("html"))
  expect_toasts_clear(tab, window, "{in_header}, {in_key}")
}

test "the longest toast keeps clear of the header too" {
  set_time_limit(120s)
  tab = open_pile([:bagel])
  window = windows[each(0..windows.size)]
  tab.resize(window.0, window.1)
  click_each(tab, ["Wall", "The Prow"])
  tab.store(:unsent, "gym", pile_text([:wren]))
  tab.click("Start a new pile")
  wait(600ms)
  expect_toasts_clear(tab, window, in_header)
}

test "on a phone, the header hides neither the next practice hold nor a new screen's headline" {
  set_time_limit(120s)
  tab = open_blank_tab()
  tab.resize(340, 560)
  tab.add_touch_screen()
  tab.visit("/")
  click_each(tab, ["No pile nearby? Hand me a hold", "Crates"])
  tab.scroll_by(css("html"), 0.0, 1000.0)
  tab.click("Paper key")
  header = tab.bounding_box(css(".page > header"))
  expect tab.bounding_box(css("h2")).y >= header.height

  tab.click("Sort")
  crate_in_hand(tab)
  wait(1s)
  expect tab.bounding_box(css(".practice")).y >= header.height
}

test "with the largest gym and the widest names, every screen fits a small phone" {
  set_time_limit(480s)
  tab = open_whole(drawn_gym(60, 500))
  tab.resize(340, 560)
  for target in [
    css("[data-hold=h1] button"),
    "Not this one",
    css("[data-hold=h0] button"),
    "Yes, crate it",
    "Crates",
    "Paper key",
    "Wall",
    "Edit the gym",
  ] {
    tab.click(target)
    expect not tab.overflows_horizontally(css("html"))
  }

  dialogs: List<List<Text>> = [
    ["Change {widest_name(0)}", "Remove this hold"],
    ["Change the set {widest_name(0)}", "Remove this set"],
    ["Start an empty gym"],
  ]
  for labels in dialogs {
    click_each(tab, labels)
    for box in tab.bounding_boxes(css("dialog, dialog :is(h3, label, select, button, .alert)")) {
      expect box.x >= 0.0 and box.x + box.width <= 340.0
    }

    for box in tab.bounding_boxes(css("dialog :is(footer, .alert, .confirm-buttons)")) {
      expect box.y + box.height <= 560.0
    }

    tab.click("Cancel")
  }
}

test "with the widest names, the toast keeps clear and the key fits, at any size" {
  set_time_limit(120s)
  tab = open_blank_tab()
  window = windows[each(0..windows.size)]
  tab.resize(window.0, window.1)
  if window.0 <= 1024 { tab.add_touch_screen() }
  tab.visit("/")
  wide = drawn_gym(2, 3)
  tab.store(:unsent, "gym", save_text(Stock(wide, wide.holds[..1])))
  for target in ["Yes, crate it", "I have one left over", widest_name(1), "Yes, crate it", "Undo"] {
    tab.click(target)
    wait(600ms)
    expect_toasts_clear(tab, window, "{in_header}, {in_key}")
    expect not tab.overflows_horizontally(css("html"))
      and not tab.overflows_horizontally(css(".toast"))
  }
}

test "late in the largest pile, the chart, the near matches and a pick by eye fit a small phone" {
  set_time_limit(480s)
  largest = drawn_gym(60, 500)
  var late = Stock(largest, largest.holds)
  for hold in largest.holds[..498] { expect late.crate(hold.id, 5) }

  // The last two are twins, until one moves to another set with the same surface.
  late.revise(:change_hold("h499", HoldChange { set: "0" }))
  late.undo("h0")
  tab = open_stock(late)
  tab.resize(340, 560)
  expect tab.bounding_box(css(".bar:last-child")).width > 0.0
  tab.click(css(":nth-child(1 of .unlikely)"))
  expect tab.count(css(".near-match")) == 3 and not tab.overflows_horizontally(css("html"))
  tab.click("Back")
  while tab.is_visible("Can't tell") { tab.click("Can't tell") }
  expect tab.count(css(".candidate small")) == 3 and not tab.overflows_horizontally(css("html"))
}
