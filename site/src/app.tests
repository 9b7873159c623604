import test_tabs { css, open_tab, wait }

with test_tabs

test "every screen fits a small phone" {
  set_time_limit(120s)
  tab = open_tab("/")
  tab.resize(340, 700)
  for label in ["Wall", "Whole gym", "Crates", "Paper key", "Sort", "Keystone", "Yes, crate it"] {
    tab.click(label)
    expect not tab.overflows_horizontally(css("html"))
  }
}

test "a hold that's picked from far down a phone's screen is brought into view" {
  set_time_limit(120s)
  tab = open_tab("/")
  tab.resize(375, 740)
  tab.click("Dowel")
  wait(1s)
  expect tab.bounding_box(css(".specimen")).y >= 0.0
}
