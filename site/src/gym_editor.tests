import test_tabs { BrowserTab, css, open_tab, role }
import ./features { Feature }
import ./gym { Gym }
import ./gyms { bucket, chip, names_of, set_entry, small_gym, with_holds, with_set }
import ./helpers {
  alert, click_each, crate, headline, open_pile, open_stock, open_whole, pile_text, piles_offered,
  save_text, stock_of, total,
}
import ./listing
import ./save { Save }
import ./stock { Stock }

with test_tabs

fn enter_set(tab: BrowserTab, name: Str, crate_number: Str, color: Str = "Pink") {
  tab.click("Add a set")
  tab.type("Name", name)
  tab.type("Crate", crate_number)
  tab.type("Wall (optional)", "Kids' Corner")
  click_each(tab, [color, "Gritty", "Save"])
}

fn enter_holds(tab: BrowserTab, set: Str, name: Str, felt: [Feature], how_many: Str = "1") {
  tab.click("Add holds to {set}")
  tab.type("Name", name)
  tab.type("How many", how_many)
  for feature in felt { tab.click(feature.label) }
  tab.click("Save")
}

test "the small gym is entered, sorted and kept" {
  set_time_limit(120s)
  tab = open_stock(Stock(Gym.empty(), []))
  click_each(tab, ["Wall", "Edit the gym"])
  enter_set(tab, "Feet", "20", "Black")
  enter_set(tab, "Jugs", "21", "Orange")
  enter_holds(tab, "Feet", "Chip", chip, "3")
  enter_holds(tab, "Jugs", "Bucket", bucket)
  expect total(tab) == "0 found + 0 missing = 0 off the wall"
  expect tab.texts(css(".traits span"))
    == ["Black", "Gritty", "Kids' Corner", "Orange", "Gritty", "Kids' Corner"]
  expect tab.count(css(".color-black .edge")) == 3 and tab.count(css(".color-orange .lip")) == 1

  tab.click("Done")
  expect piles_offered(tab) == ["Kids' Corner 4", "Whole gym 4", "Blank list 0"]
  click_each(tab, ["Kids' Corner", "Sort"])
  for name in ["Chip 1", "Chip 2"] {
    expect headline(tab) == "How many fingers fit?"
    tab.click("None")
    expect headline(tab) == "It's {name}." and tab.texts(css(".address dd")) == ["Feet", "20"]
    tab.click("Yes, crate it")
  }

  tab.click("Undo Chip 1")
  for _ in 0..2 {
    tab.click("Crates")
    expect total(tab) == "1 found + 3 missing = 4 off the wall"
    expect headline(tab) == "2 sets are incomplete."
    expect tab.texts(css(".short")) == ["2 missing: Chip 1, Chip 3", "1 missing: Bucket"]
    tab.reload()
  }
}

test "a hold that's renamed and moved stays found, and nothing that's off the wall is removed" {
  set_time_limit(120s)
  tab = open_tab("/")
  tab.store(
    :unsent,
    "ledger",
    `{"stripped":["bagel","wren","tusk"],"finds":[["bagel",1]],"strays":[]}`,
  )
  tab.reload()
  click_each(tab, ["Wall", "Edit the gym", "Change Bagel"])
  tab.type("Name", "Ring")
  tab.type("Set", "Beaks")
  click_each(tab, ["Save", "Change the set Beaks"])
  tab.type("Crate", "40")
  click_each(tab, ["Save", "Crates"])
  expect total(tab) == "1 found + 2 missing = 3 off the wall"
  expect tab.texts(css(".set h3")) == ["Beaks", "Dentist"]
  expect tab.texts(css(".crate-number")) == ["Crate 40", "Crate 10"]
  expect tab.texts(css("[data-set=beaks] [data-status=found]")) == ["Ring"]
  expect tab.texts(css("[data-set=beaks] [data-status=missing]")) == ["Wren"]

  click_each(tab, ["Wall", "Edit the gym"])
  for (opened, kind, name) in [
    ("Ring", "hold", "Ring"), ("Wren", "hold", "Wren"), ("the set Dentist", "set", "Tusk"),
  ] {
    tab.click("Change {opened}")
    tab.click("Remove this {kind}")
    expect alert(tab) == "{name} is listed as off the wall, and so can't be removed."
    tab.click("Cancel")
  }

  click_each(tab, ["Change Scone", "Remove this hold"])
  expect tab.is_visible("Remove Scone?")
  click_each(tab, ["Remove", "Done"])
  expect piles_offered(tab).has("Whole gym 85")
  tab.click("Sort")
  expect tab.texts(css(".crated small")) == ["Crate 40, 1 question"]
  tab.click("Undo Ring")
  expect total(tab) == "0 found + 3 missing = 3 off the wall"
}

test "a bad entry says why, keeps what was typed, and saves nothing" {
  set_time_limit(120s)
  tab = open_stock(Stock(small_gym(), []))
  saved = tab.stored(:unsent, "gym")
  click_each(tab, ["Wall", "Edit the gym"])
  for (name, crate_number, why) in [
    (" feet ", "1", "Two sets can't both be named “feet”."),
    ("   ", "1", "A name can't be blank."),
    ("Abcdefghijklmnopqrstuvwxy", "1", "at most 24 characters"),
    ("Slopers", "0", "from 1 to 999"),
    ("Slopers", "1000", "from 1 to 999"),
    ("Slopers", "2.5", "from 1 to 999"),
  ] {
    enter_set(tab, name, crate_number)
    expect alert(tab).contains(why) and tab.is_checked("Pink")
    expect tab.value("Name") == name and tab.value("Crate") == crate_number
    tab.click("Cancel")
  }

  enter_holds(tab, "Feet", "chip 2", chip[..6])
  expect alert(tab) == "“A solid back, or hollow?” needs an answer."
  click_each(tab, ["Solid", "Save"])
  expect alert(tab) == "Two holds of Feet can't both be named “chip 2”."
  expect tab.stored(:unsent, "gym") == saved

  tab.type("Name", "Chip 2")
  tab.type("Set", "Jugs")
  tab.click("Save")
  enter_holds(tab, "Feet", "Chip", chip, "2")
  expect tab.texts(css(".piece-name"))
    == ["Chip 1", "Chip 2", "Chip 3", "Chip 4", "Chip 5", "Bucket", "Chip 2"]
}

test "a set goes with its holds after a yes, and stays after a no" {
  tab = open_stock(Stock(small_gym(), []))
  click_each(tab, ["Wall", "Edit the gym", "Change the set Feet", "Remove this set"])
  expect tab.is_visible("Remove Feet and its 3 holds?")
  tab.press("escape")
  expect tab.texts(css(".set h3")) == ["Feet", "Jugs"]
  click_each(tab, ["Remove this set", "Remove"])
  expect tab.texts(css(".set h3, .piece-name")) == ["Jugs", "Bucket"]
    and tab.count(css("dialog")) == 0
}

test "a hold that's ticked in another tab before the yes stays, even if this tab slept" {
  (first, second) = (open_pile([:bagel, :wren, :tusk]), open_tab("/"))
  click_each(first, ["Wall", "Edit the gym", "Change Scone", "Remove this hold"])
  if each(true, false) {
    click_each(second, ["Wall", "Scone"])
  } else {
    first.store(:unsent, "gym", pile_text([:bagel, :wren, :tusk, :scone]), is_heard: false)
    second.reload()
  }

  first.click("Remove")
  expect alert(first) == "Scone is listed as off the wall, and so can't be removed."
  for tab in [first, second] { expect total(tab) == "0 found + 4 missing = 4 off the wall" }
}

test "a change from a tab that slept keeps what another has crated" {
  tab = open_pile([:bagel, :wren])
  click_each(tab, ["Wall", "Edit the gym", "Change Wren", "Hollow"])
  tab.store(:unsent, "gym", pile_text([:bagel, :wren], crated: [:wren]), is_heard: false)
  tab.click("Save")
  expect total(tab) == "1 found + 1 missing = 2 off the wall"
}

test "a tab that slept can't tick or crate a hold that has been removed" {
  tab = open_pile([:bagel])
  var without = stock_of([:bagel])
  without.revise(:remove_hold("scone"))
  is_ticking = each(true, false)
  if is_ticking {
    tab.click("Wall")
  } else {
    click_each(tab, ["Not this one", "Search the whole gym", "Scone"])
  }

  tab.store(:unsent, "gym", save_text(without), is_heard: false)
  tab.click(if is_ticking { "Scone" } else { "Yes, crate it" })
  expect tab.stored(:unsent, "gym") == save_text(without)
  expect is_ticking or tab.is_visible("That hold is no longer in the gym.")
}

test "a hold that was pressed or refused follows another tab's changes to it" {
  set_time_limit(120s)
  (sorting, editing) = (open_pile([:bagel]), open_tab("/"))
  click_each(sorting, ["Not this one", "Search the whole gym", "Scone"])
  click_each(editing, ["Wall", "Edit the gym"])
  for (name, renamed) in [("Bagel", "Ring"), ("Scone", "Bun")] {
    editing.click("Change {name}")
    editing.type("Name", renamed)
    editing.type("Set", "Moons")
    click_each(editing, ["Large", "Save"])
  }

  expect sorting.texts(css(".reply")) == ["not Ring", "whole gym", "looks like Bun"]
  expect headline(sorting) == "It's Bun." and sorting.texts(css(".address dd")) == ["Moons", "7"]
  expect sorting.is_visible("large") and sorting.is_visible("partly slick")

  click_each(editing, ["Change Bun", "Remove this hold", "Remove"])
  expect sorting.count(css(".candidate")) == 84
  sorting.click("Back")
  expect sorting.texts(css(".reply")) == ["not Ring"]
}

test "a change to the gym withdraws a toast that may name the wrong crate" {
  tab = open_pile([:bagel, :wren])
  crate(tab, :bagel)
  click_each(tab, ["Wall", "Edit the gym", "Change the set Bakery"])
  expect tab.is_visible("Bagel goes in crate 3.")
  tab.type("Crate", "40")
  tab.click("Save")
  expect not tab.is_visible("Bagel goes in crate 3.")
}

test "the Wall tab leaves the editor, from there or from another screen" {
  tab = open_tab("/")
  click_each(tab, ["Wall", "Edit the gym"])
  expect headline(tab) == "What does the gym own?"
  click_each(tab, [each("Wall", "Crates"), "Wall"])
  expect headline(tab) == "What came off the wall?"
}

test "the forms show each answer's hint, and fit a small phone" {
  set_time_limit(120s)
  tab = open_stock(Stock(small_gym(), []))
  tab.resize(340, 560)
  click_each(tab, ["Wall", "Edit the gym"])
  for opener in ["Add holds to Feet", "Change Bucket", "Add a set", "Change the set Feet"] {
    tab.click(opener)
    asked = Feature.all.filter(it => (it.question == :surface) == opener.contains("set"))
    expect tab.texts(css("dialog label small")) == asked.map(it => Text(it.hint))
    expect tab.is_visible("It fills your palm") == tab.is_visible("Medium")
    for selector in ["html", "dialog", ".fields"] {
      expect not tab.overflows_horizontally(css(selector))
    }

    tab.click("Cancel")
  }
}

test "a name that differs only in its spaces is taken, and one that can't be seen is blank" {
  set_time_limit(120s)
  tab = open_stock(Stock(small_gym(), []))
  click_each(tab, ["Wall", "Edit the gym"])
  for (name, why) in [
    ("Chip  1", "Two holds of Feet can't both be named “Chip 1”."),
    ("Chip\u{a0}2", "Two holds of Feet can't both be named “Chip 2”."),
    ("Chip 3\u{200b}", "Two holds of Feet can't both be named “Chip 3”."),
    ("\u{200b}", "A name can't be blank."),
  ] {
    enter_holds(tab, "Feet", name, chip)
    expect alert(tab) == why and tab.value("Name") == name
    tab.click("Cancel")
  }

  enter_holds(tab, "Feet", "Chip1", chip)
  enter_set(tab, "Big  Feet", "3")
  expect names_of(saved_gym(tab).pieces("Feet")) == ["Chip 1", "Chip 2", "Chip 3", "Chip1"]
  expect saved_gym(tab).sets[2].name == "Big Feet"
}

fn saved_gym(tab: BrowserTab) -> Gym {
  saved = tab.stored(:unsent, "gym") else panic("nothing is saved")
  (Save.read(saved) else panic("the save is damaged")).stock().gym
}

// The small gym, with names that the forms used to accept.
fn with_untidy_names(text: Str) -> Text {
  text.replace("Chip 2", "Chip  1").replace("Chip 3", "\u{200b}").replace("Kids' ", "Kids'  ")
}

test "a gym with untidy names still opens, loads and can be added to" {
  set_time_limit(120s)
  tab = open_tab("/")
  tab.store(:unsent, "gym", with_untidy_names(save_text(Stock(small_gym(), small_gym().holds))))
  tab.reload()
  expect alert(tab) == "" and total(tab) == "0 found + 4 missing = 4 off the wall"
  click_each(tab, ["Wall", "Edit the gym", "Save a copy"])
  names: List<Text> = ["Chip 1", "Chip  1", "\u{200b}", "Bucket"]
  expect names_of(listing.read_copy(tab.downloads()[0].text()).holds) == names
  enter_holds(tab, "Feet", "Ear", chip)
  expect names_of(saved_gym(tab).holds) == names + ["Ear"]
}

test "an untidy name that's left alone, or a wall that's picked, stays as it was saved" {
  set_time_limit(120s)
  tab = open_tab("/")
  untidy = with_untidy_names(save_text(Stock(small_gym(), []))).replace("Jugs", "Big  Jugs")
  tab.store(:unsent, "gym", untidy)
  before = saved_gym(tab)
  click_each(tab, ["Wall", "Edit the gym"])
  for at in 2..=3 {
    click_each(tab, [css("[data-set=Feet] .pieces :nth-child({at}).plain"), "Large", "Save"])
  }

  click_each(tab, [css(".set:last-child .ghost"), "Pink", "Save", "Add a set"])
  for (field, text) in [("Name", "Ears"), ("Crate", "3"), ("Wall (optional)", "Kid")] {
    tab.type(field, text)
  }

  click_each(tab, [role(:option), "Pink", "Gritty", "Save"])
  after = saved_gym(tab)
  expect names_of(after.holds) == names_of(before.holds)
  expect after.holds.count(hold => hold.has(:large)) == 3
  expect after.sets.map(set => set.name) == ["Feet", "Big  Jugs", "Ears"]
  expect after.sets[1].color == :pink and after.sets.all(set => set.wall == "Kids'  Corner")
}

test "an untidy name that's typed back as it was stays so, and any other is tidied" {
  set_time_limit(120s)
  tab = open_tab("/")
  tab.store(:unsent, "gym", with_untidy_names(save_text(Stock(small_gym(), []))))
  second_chip = css("[data-set=Feet] .pieces :nth-child(2).plain")
  click_each(tab, ["Wall", "Edit the gym", second_chip])
  for name in ["Ear", "Chip  1"] { tab.type("Name", name) }
  click_each(tab, ["Large", "Save"])
  expect saved_gym(tab).holds[1].name == "Chip  1" and saved_gym(tab).holds[1].has(:large)
  tab.click(second_chip)
  tab.type("Name", "Chip  9")
  tab.click("Save")
  expect saved_gym(tab).holds[1].name == "Chip 9"
}

test "a wall keeps an untidy spelling only if it's the one that the form last filled in" {
  set_time_limit(120s)
  tab = open_tab("/")
  gym = with_set(small_gym(), set_entry("Ears", wall: "The Arch"))
  tab.store(:unsent, "gym", with_untidy_names(save_text(Stock(gym, []))))
  (at, picked, expected) = each(
    (0, "", "Kids'  Corner"),
    (0, "Arch", "Kids' Corner"),
    (2, "", "Kids' Corner"),
    (2, "Kid", "Kids'  Corner"),
  )
  click_each(tab, ["Wall", "Edit the gym", "Change the set {gym.sets[at].name}"])
  if not picked.is_empty() {
    tab.type("Wall (optional)", picked)
    tab.click(role(:option))
  }

  for wall in ["Slab", "Kids'  Corner"] { tab.type("Wall (optional)", wall) }
  tab.click("Save")
  expect saved_gym(tab).sets[at].wall == expected
}

test "a name that comes to the same once it's tidy doesn't undo another tab's renaming" {
  (tab, other) = (open_whole(small_gym()), open_tab("/"))
  for (either, name) in [(tab, " Bucket "), (other, "Tub")] {
    click_each(either, ["Wall", "Edit the gym", "Change Bucket"])
    either.type("Name", name)
  }

  other.click("Save")
  click_each(tab, ["Small", "Save"])
  expect saved_gym(tab).holds[3].name == "Tub" and saved_gym(tab).holds[3].has(:small)
}

test "a full gym refuses more, and each refusal gives its limit" {
  set_time_limit(240s)
  var full = with_holds(with_set(Gym.empty(), set_entry("Feet")), "Feet", "Chip", chip, "50")
  for number in 2..=60 { full = with_set(full, set_entry("Set {number}")) }
  for number in 2..=10 { full = with_holds(full, "Set {number}", "Nub", chip, "50") }
  tab = open_stock(Stock(full, full.holds[..4]))
  click_each(tab, ["Wall", "Edit the gym"])
  enter_holds(tab, "Feet", "Ear", chip, "51")
  expect alert(tab) == "“How many” is a whole number from 1 to 50."
  tab.type("How many", "2")
  tab.click("Save")
  expect alert(tab) == "That would make 502 holds, and a gym has at most 500."
  tab.click("Cancel")
  enter_set(tab, "Set 61", "61")
  expect alert(tab) == "A gym has at most 60 sets."
  click_each(tab, ["Cancel", "Change the set Feet", "Remove this set"])
  expect alert(tab)
    == "Chip 1, Chip 2 and 2 more are listed as off the wall, and so can't be removed."
}
