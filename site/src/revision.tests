import ./entry { HoldEntry, SetEntry }
import ./gyms {
  bucket, chip, hold_entry, named, names_of, set_entry, small_gym, with_holds, with_set,
}
import ./invented { invented_gym }
import ./stock { Stock }

test "a set is refused for its name, its wall's name or its crate" {
  small = small_gym()
  expect with_set(small, set_entry(" feet ")) fails Refusal.set_name_taken("feet")
  expect with_set(small, set_entry(" \u{a0} ")) fails Refusal.no_name
  expect with_set(small, set_entry("x".repeat(25))) fails Refusal.long_name(_)
  expect with_set(small, set_entry("Slopers", wall: "x".repeat(25))) fails Refusal.long_name(_)
  for crate in ["0", "1000", "2.5", "", "-1", "1e2", "99999999999999999999"] {
    expect with_set(small, set_entry("Slopers", crate)) fails Refusal.bad_crate
  }

  added = with_set(small, set_entry(" {"x".repeat(24)} ", " 999 ", "  ")).sets[2]
  expect added.name == "x".repeat(24) and added.crate == 999 and added.wall is none
}

test "names are counted and compared as a reader would" {
  accented = with_set(small_gym(), set_entry("e\u{301}".repeat(24)))
  expect with_set(accented, set_entry("É".repeat(24))) fails Refusal.set_name_taken(_)
}

test "a hold needs every answer, and a name that's free in its own set" {
  small = small_gym()
  for left_out in chip {
    felt = chip.filter(feature => feature != left_out)
    expect with_holds(small, "Feet", "Nub", felt) fails Refusal.unanswered(_)
  }

  expect with_holds(small, "Feet", "chip 2", chip) fails Refusal.hold_name_taken("chip 2", "Feet")
  expect names_of(with_holds(small, "Jugs", "Chip 2", chip).pieces("Jugs")) == ["Bucket", "Chip 2"]
}

test "several alike take the lowest free numbers, and come last" {
  small = small_gym()
  expect names_of(with_holds(small, "Feet", "Chip", chip, "2").holds)
    == ["Chip 1", "Chip 2", "Chip 3", "Bucket", "Chip 4", "Chip 5"]
  gapped = Revision.remove_hold(named(small, "Chip 2").id).apply(small)
  expect names_of(with_holds(gapped, "Feet", " chip ", chip, "2").pieces("Feet"))
    == ["Chip 1", "Chip 3", "chip 2", "chip 4"]
}

test "several alike are refused together, for their count or for one long name" {
  small = small_gym()
  for count in ["0", "51", "1.5", ""] {
    expect with_holds(small, "Feet", "Nub", chip, count) fails Refusal.bad_count
  }

  expect with_holds(small, "Feet", " ", chip, "2") fails Refusal.no_name
  expect with_holds(small, "Feet", "x".repeat(22), chip, "9").holds.size == 13
  expect with_holds(small, "Feet", "x".repeat(22), chip, "10") fails Refusal.long_name(_)
}

test "a gym fills up to 500 holds and 60 sets, and no further" {
  var full = with_holds(small_gym(), "Feet", "Nub", chip, "44")
  for _ in 0..9 { full = with_holds(full, "Feet", "Nub", chip, "50") }
  expect full.holds.size == 498
  expect with_holds(full, "Jugs", "Nub", chip, "3") fails Refusal.too_many_holds(501)
  expect with_holds(full, "Jugs", "Nub", chip, "2").holds.size == 500

  for number in 3..=60 { full = with_set(full, set_entry("Set {number}")) }
  expect with_set(full, set_entry("Set 61")) fails Refusal.too_many_sets
}

test "walls keep the order of entry, ignore case, and go with their last set" {
  var walled = with_set(invented_gym(), set_entry("Feet", wall: "Arch"))
  walled =
    with_holds(with_set(walled, set_entry("Jugs", wall: "the prow")), "Jugs", "Bucket", bucket)
  expect walled.walls() == ["The Cave", "The Prow", "The Slab", "Arch"]
  expect walled.holds_on("The Prow").size == 23
  expect Revision.remove_set("Feet", []).apply(walled).walls() == invented_gym().walls()
}

fn save_hold_form(gym: Gym, opened: Hold, typed: HoldEntry) -> Gym {
  change_hold(gym, opened.id, typed.change_to(opened))
}

fn save_set_form(gym: Gym, opened: HoldSet, typed: SetEntry) -> Gym {
  change_set(gym, opened.id, typed.change_to(opened))
}

test "a hold can't be renamed or moved onto another's name, but can change its own case" {
  small = with_holds(small_gym(), "Jugs", "Chip 2", chip)
  hold = named(small, "Chip 2")
  form = HoldEntry.of(hold)
  for typed in [HoldEntry { ..form, name: "CHIP 1" }, HoldEntry { ..form, set: "Jugs" }] {
    expect save_hold_form(small, hold, typed) fails Refusal.hold_name_taken(_, _)
  }

  expect save_hold_form(small, hold, HoldEntry { ..form, name: "CHIP 2" }).holds[1].name == "CHIP 2"
}

test "two forms that were opened together each keep the other's change" {
  small = small_gym()
  hold = named(small, "Bucket")
  corrected = save_hold_form(small, hold, hold_entry("Feet", "Bucket", chip))
  both = save_hold_form(corrected, hold, HoldEntry { ..HoldEntry.of(hold), name: "Nub" })
  expect HoldEntry.of(both.holds[3]) == hold_entry("Feet", "Nub", chip)

  jugs = hold.set
  form = SetEntry.of(jugs)
  moved = save_set_form(small, jugs, SetEntry { ..form, crate: "7", wall: "" })
  expect save_set_form(moved, jugs, SetEntry { ..form, name: "Tubs" }).holds[3].set
    == HoldSet { ..jugs, name: "Tubs", crate: 7, wall: none }
  repainted = save_set_form(moved, jugs, SetEntry { ..form, color: :pink, surface: :wooden })
  expect repainted.sets[1] == HoldSet { ..moved.sets[1], color: :pink, surface: :wooden }
}

test "a set isn't removed with a hold that's off the wall, or one that wasn't agreed to" {
  small = small_gym()
  chips = small.pieces("Feet").map(hold => hold.id)
  var sorting = Stock(small, small.holds[1..2])
  expect sorting.revise(:remove_set("Feet", chips)) fails Refusal.off_the_wall(["Chip 2"])
  sorting.set_stripped(chips[1], false)
  expect sorting.revise(:remove_set("Feet", chips[..2])) fails Refusal.set_has_changed
  sorting.revise(:remove_set("Feet", chips))
  expect names_of(sorting.gym.holds) == ["Bucket"] and sorting.gym.sets.size == 1
}
