import test_tabs { css, open_tab }
import ./helpers { headline, total }

with test_tabs

test "a hold can be keyed out and crated from the keyboard" {
  tab = open_tab("/")
  expect tab.attribute("Three or four", "aria-keyshortcuts") == "3"
  for pressed in ["y", "3", "4", "0", "backspace", "2", "1", "n", "backspace"] {
    tab.press(pressed)
  }

  expect headline(tab) == "It's Bagel." and tab.is_focused(css("h2"))
  tab.press("y")
  expect total(tab) == "1 found + 51 missing = 52 off the wall"
}

test "a held key answers once, and keys do nothing on other screens" {
  tab = open_tab("/")
  tab.key_down("0")
  tab.key_repeat("0")
  tab.key_up("0")
  tab.click("Crates")
  tab.press("1")
  tab.click("Sort")
  expect tab.texts(css(".reply")) == ["fingers: can't tell"]
}
