import random
import test_tabs { BrowserTab, css, wait }
import ./gym { Gym }
import ./gyms { chip, set_entry, small_gym, with_holds, with_set }
import ./helpers { headline, open_pile, open_stock, open_whole, press_each, total }
import ./stock { Stock }

with test_tabs

const too_quick = "Too quick. That press wasn't counted."

type Press = key | click | tap

fn open_fifty_twins() -> BrowserTab {
  open_whole(with_holds(with_set(Gym.empty(), set_entry("Feet")), "Feet", "Chip", chip, "50"))
}

fn confirm(tab: BrowserTab, press: Press) {
  match press {
    :key => tab.press("y")
    :click => tab.click("Yes, crate it")
    :tap => tab.tap("Yes, crate it")
  }
}

fn expect_found(tab: BrowserTab, found: Int) {
  expect total(tab) == "{found} found + {50 - found} missing = 50 off the wall"
  expect headline(tab) == "It's Chip {found + 1}."
}

// A button shrinks a little around its middle while it's pressed, which outlasts a tap.
fn button_middles(tab: BrowserTab) -> List<(F64, F64)> {
  tab.bounding_boxes(css(".verdict button"))
    .map(box => ((box.x + box.width / 2.0).round(), (box.y + box.height / 2.0).round()))
}

test "of six quick presses one counts, and the verdict says so without moving its buttons" {
  set_time_limit(120s)
  tab = open_fifty_twins()
  (width, height) = each((1280, 800), (375, 740))
  tab.resize(width, height)
  press = Press.all[each(0..3)]
  confirm(tab, press)
  buttons = button_middles(tab)
  for _ in 0..5 {
    wait(450ms)
    confirm(tab, press)
  }

  wait(1s)
  expect_found(tab, 1)
  expect tab.is_visible(too_quick) and button_middles(tab) == buttons
  for box in tab.bounding_boxes(css(".verdict :is(button, li)")) {
    expect not box.overlaps(tab.bounding_box(css("p", text: too_quick)))
  }

  confirm(tab, press)
  expect_found(tab, 2)
  expect not tab.is_visible(too_quick)
}

test "six presses 0.7 seconds apart all count" {
  tab = open_fifty_twins()
  press = Press.all[each(0..3)]
  for found in 1..=6 {
    confirm(tab, press)
    expect_found(tab, found)
    expect not tab.is_visible(too_quick)
    wait(700ms)
  }
}

test "in any run of keys, clicks and taps, each one is either counted or said not to be" {
  set_time_limit(120s)
  var rng = random.new(each(0..4)), found = 0
  tab = open_fifty_twins()
  gaps = [20ms, 250ms, 450ms, 550ms, 700ms, 3s]
  for turn in 0..30 {
    gap = gaps[rng.below(gaps.size)]
    wait(gap)
    confirm(tab, Press.all[rng.below(3)])
    is_counted = turn == 0 or gap > 500ms
    found += Int(is_counted)
    expect_found(tab, found)
    expect tab.is_visible(too_quick) == not is_counted
  }
}

// Each of these takes the verdict away, and brings one back.
const detours: List<List<Text>> = [
  ["Crates", "Sort"],
  ["Not this one", "Back"],
  ["No pile nearby? Hand me a hold", "Stop practicing"],
]

test "the words go with their verdict" {
  tab = open_fifty_twins()
  press_each(tab, ["y", "y"])
  expect tab.is_visible(too_quick)
  for label in each(detours) {
    tab.click(label)
    expect not tab.is_visible(too_quick)
  }

  expect_found(tab, 1)
}

test "an Undo takes the words away, and a hold that's then keyed out counts however soon" {
  tab = open_pile([:bagel, :wren])
  press_each(tab, ["3", "y", "y"])
  expect total(tab) == "1 found + 1 missing = 2 off the wall"
  expect headline(tab) == "It's Wren." and tab.is_visible(too_quick)
  tab.click("Undo Bagel")
  expect headline(tab) == "How many fingers fit?" and not tab.is_visible(too_quick)
  press_each(tab, ["1", "y"])
  expect tab.texts(css(".crated .piece-name")) == ["Wren"]
  expect headline(tab) == "It's Bagel." and not tab.is_visible(too_quick)
}

test "a press that was too quick in practice isn't held against the real pile" {
  tab = open_stock(Stock(small_gym(), small_gym().pieces("Feet")))
  tab.click("No pile nearby? Hand me a hold")
  press_each(tab, ["y", "y"])
  expect total(tab) == "1 found + 2 missing = 3 off the wall"
  expect headline(tab) == "It's Chip 2." and tab.is_visible(too_quick)
  tab.click("Stop practicing")
  expect total(tab) == "0 found + 3 missing = 3 off the wall"
  expect headline(tab) == "It's Chip 1." and not tab.is_visible(too_quick)
  tab.press("y")
  expect total(tab) == "1 found + 2 missing = 3 off the wall"
}

test "on a short phone, the button stays under the finger that's counting off twins" {
  set_time_limit(120s)
  tab = open_fifty_twins()
  tab.resize(340, 560)
  tab.scroll_by(css("html"), 0.0, 120.0)
  wait(1s)
  buttons = button_middles(tab)
  tab.tap("Yes, crate it")
  wait(1s)
  expect_found(tab, 1)
  expect button_middles(tab) == buttons and tab.is_focused(css("h2"))
}

test "a double click on an answer doesn't confirm the verdict that it leads to" {
  set_time_limit(120s)
  tab = open_pile([:bagel, :titan])
  tab.resize(375, 600)
  tab.click("Both hands")
  button = tab.bounding_box("Yes, crate it")
  tab.click("Back")
  answer = tab.bounding_box("Both hands")
  y = max(button.y, answer.y) + 4.0 - answer.y
  expect answer.overlaps(button)
  wait(1s)
  tab.point_at("Both hands", 50.0, y)
  tab.double_click("Both hands")
  expect headline(tab) == "It's Titan." and total(tab) == "0 found + 2 missing = 2 off the wall"
}
