import test_tabs { css, open_tab }
import ./helpers { click_each, headline, total }

with test_tabs

test "the candidates thin out, and the key ends on the piece, its set and its crate" {
  tab = open_tab("/")
  expect tab.texts(css("h2")) == ["How many fingers fit?"]
  expect tab.count(css(".candidate")) == 52
  tab.click("Three or four")
  expect tab.is_visible("It could be any of these 20")
  tab.click("A pocket")
  expect tab.texts(css(".candidate")) == ["Kettle", "Bagel", "Mimas", "Yucca"]
  tab.click("Hollow")
  expect tab.texts(css(".candidate")) == ["Bagel", "Mimas"]
  tab.click("Yes")
  expect tab.texts(css("h2")) == ["It's Bagel."]
  expect tab.texts(css(".address dd")) == ["Bakery", "3"]
}

test "the example in README.md works as shown, by clicks or by keys" {
  tab = open_tab("/")
  has_keyboard = each(false, true)
  for (left, shown, label, pressed) in [
    (52, "How many fingers fit?", "Three or four", "3"),
    (20, "What do your fingers find?", "A pocket", "4"),
    (4, "A solid back, or hollow?", "Hollow", "2"),
    (2, "Does your thumb oppose?", "Yes", "1"),
    (0, "It's Bagel.", "Yes, crate it", "y"),  // A verdict lists no candidates.
  ] {
    expect headline(tab) == shown and tab.count(css(".candidate")) == left
    if has_keyboard { tab.press(pressed) } else { tab.click(label) }
  }

  expect tab.is_visible("Bagel goes in crate 3.") and tab.is_visible("Undo")
  expect total(tab) == "1 found + 51 missing = 52 off the wall"
}

test "each answer says how many holds it leaves" {
  tab = open_tab("/")
  expect tab.texts(css(".leaves")) == ["6 left", "16 left", "20 left", "10 left", "52 left"]
  tab.click("Three or four")
  expect tab.texts(css(".leaves")) == ["6 left", "5 left", "5 left", "4 left", "20 left"]
}

test "can't tell moves on to a new question, and keeps every candidate" {
  tab = open_tab("/")
  var asked = Set<Text>()
  for _ in 0..8 {
    expect asked.add(tab.texts(css("h2"))[0]) and tab.is_visible("It could be any of these 52")
    tab.click("Can't tell")
    expect tab.count(css(".candidate")) == 52
  }

  expect tab.texts(css("h2")) == ["It's one of these 52."]
  expect not tab.is_visible("It could be any of these 52")
}

test "replies can be taken back one at a time, from a point, or all at once" {
  tab = open_tab("/")
  click_each(tab, ["Three or four", "A pocket", "Can't tell"])
  expect tab.texts(css(".reply")) == ["three or four fingers", "a pocket", "back: can't tell"]
  tab.click("Back")
  expect tab.texts(css("h2")) == ["A solid back, or hollow?"]
  tab.click("Hollow")
  tab.click("Change “a pocket”")
  expect tab.count(css(".candidate")) == 20
  tab.click("Start again")
  expect tab.count(css(".candidate")) == 52
}
