import test_tabs { BrowserTab, css, open_tab }
import ./gyms { small_gym }
import ./helpers {
  alert, click_each, crate, crate_in_hand, headline, open_pile, open_stock, open_whole,
  piles_offered, save_text, total,
}

with test_tabs

fn choose_file(tab: BrowserTab, contents: [u8]) {
  tab.add_file("gym.json", "application/json", contents)
  tab.type(css("input[type=file]"), "gym.json")
}

test "a copy is carried to another browser, where only a yes to a sound one changes anything" {
  set_time_limit(120s)
  desk = open_whole(small_gym())
  click_each(desk, ["Wall", "Edit the gym", "Save a copy"])
  [file] = desk.downloads() else panic("one file is saved")

  phone = open_tab("/", browser: "phone")
  crate(phone, :bagel)
  click_each(phone, ["Can't tell", "Wall", "Edit the gym"])
  choose_file(phone, file.body)
  for part in ["4 holds in 2 sets?", "86 holds in 12 sets will be lost", "1 found and 51 missing"] {
    expect phone.has_text(css("dialog"), part)
  }

  phone.click("Cancel")
  bad_files: List<(List<u8>, Text)> = [
    ("junk".bytes, "damaged"),
    (file.body[..file.body.size / 2], "damaged"),
    ([0xff, 0xfe], "damaged"),
    (file.text().replace("Jugs", "Feet").bytes, "Two sets can't both be named “Feet”."),
  ]
  for (contents, why) in bad_files {
    choose_file(phone, contents)
    expect alert(phone).contains(why) and phone.count(css("dialog")) == 0
    expect total(phone) == "1 found + 51 missing = 52 off the wall"
  }

  choose_file(phone, file.body)
  click_each(phone, ["Replace the gym", "Save a copy"])
  expect total(phone) == "0 found + 0 missing = 0 off the wall" and alert(phone) == ""
  expect phone.texts(css(".set")) == desk.texts(css(".set")) and phone.downloads() == [file]
  expect not phone.is_visible("Undo")

  click_each(phone, ["Use the invented gym", "Replace the gym", "Done"])
  expect piles_offered(phone)
    == ["The Cave 52", "The Prow 22", "The Slab 12", "Whole gym 86", "Blank list 0"]
  expect total(phone) == "0 found + 0 missing = 0 off the wall"
  click_each(phone, ["All of Moons", "Sort"])
  expect phone.count(css(".reply")) == 0
}

test "practice keeps its gym while another tab starts an empty one" {
  (first, second) = (open_pile([:bagel, :wren, :tusk, :scone]), open_tab("/"))
  first.click("No pile nearby? Hand me a hold")
  click_each(second, ["Wall", "Edit the gym", "Start an empty gym", "Replace the gym", "Done"])
  expect piles_offered(second) == ["Whole gym 0", "Blank list 0"]
  crate_in_hand(first)
  expect total(first) == "1 found + 3 missing = 4 off the wall"
  first.click("Stop practicing")
  expect headline(first) == "There's no pile yet."
}

test "a yes replaces nothing if the gym or the pile has changed since the question" {
  set_time_limit(120s)
  (asking, other) = (open_stock(Stock(small_gym(), [])), open_tab("/"))
  click_each(asking, ["Wall", "Edit the gym", "Start an empty gym"])
  changes: List<List<Text>> = [
    ["Wall", "Bucket"],
    ["Wall", "Edit the gym", "Change Bucket", "Small", "Save"],
  ]
  click_each(other, each(changes))
  saved = other.stored(:unsent, "gym")
  asking.click("Replace the gym")
  expect alert(asking).contains("nothing was replaced") and other.stored(:unsent, "gym") == saved
}

test "a tab that slept saves a copy of the gym as it stands" {
  tab = open_stock(Stock(Gym.empty(), []))
  click_each(tab, ["Wall", "Edit the gym"])
  tab.store(:unsent, "gym", save_text(Stock(small_gym(), [])), is_heard: false)
  tab.click("Save a copy")
  expect listing.read_copy(tab.downloads()[0].text()) == small_gym()
}
