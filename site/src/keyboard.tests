import test_tabs { css, open_tab, wait }
import ./helpers { headline, open_pile, press_each, total }

with test_tabs

test "a hold can be keyed out and crated from the keyboard" {
  tab = open_tab("/")
  expect tab.attribute("Three or four", "aria-keyshortcuts") == "3"
  press_each(tab, ["y", "3", "4", "0", "backspace", "2", "1", "n", "backspace"])

  expect headline(tab) == "It's Bagel." and tab.is_focused(css("h2"))
  tab.press("y")
  expect total(tab) == "1 found + 51 missing = 52 off the wall"
}

test "a held key answers once, and keys do nothing on other screens" {
  tab = open_tab("/")
  tab.key_down("0")
  tab.key_repeat("0")
  tab.key_up("0")
  tab.click("Crates")
  tab.press("1")
  tab.click("Sort")
  expect tab.texts(css(".reply")) == ["fingers: can't tell"]
}

test "a double press of Y doesn't confirm the last hold too, but a later press does" {
  tab = open_pile([:bagel, :wren])
  press_each(tab, ["3", "y", "y"])
  expect headline(tab) == "It's Wren."
  wait(600ms)
  tab.press("y")
  expect headline(tab) == "Every hold is home."
}

test "no burst of any key crates more than the hold that was showing" {
  tab = open_pile([:bagel, :wren])
  tab.click("Bagel")
  tab.focus("Yes, crate it")
  pressed = each("y", "enter", "space")
  gap = each(20ms, 400ms)
  for _ in 0..4 {
    tab.press(pressed)
    wait(gap)
  }

  expect tab.texts(css(".crated .piece-name")) == ["Bagel"]
}

test "a hold that has been keyed out can be crated however soon after the last" {
  tab = open_pile([:bagel, :wren, :tusk])
  press_each(tab, ["3", "y", "1", "y"])
  expect tab.texts(css(".crated .piece-name")) == ["Wren", "Bagel"]
}
