import ./gyms { chip, set_entry, small_gym, with_holds, with_set }
import ./invented { invented_gym }

test "a copy loads as the same gym, whatever its names are" (name: Text) {
  odd = with_holds(with_set(small_gym(), set_entry(name, wall: name)), name, name, chip) catch _ {
    return
  }

  expect read_copy(write_copy(odd)) == odd
}

expect read_copy(write_copy(invented_gym())) == invented_gym()
expect read_copy(write_copy(Gym.empty())) == Gym.empty()

test "a copy that's cut short anywhere is refused" {
  whole = write_copy(small_gym())
  for size in 0..whole.size {
    expect read_copy(whole[..size]) fails Refusal.damaged_file(_)
  }
}

fn reason_for(text: Str) -> Text {
  _ = read_copy(text) catch refusal { return refusal.reason() }
  "It was loaded."
}

test "a copy that breaks a rule is refused with the reason" {
  whole = write_copy(small_gym())
  for (before, after, why) in [
    (`"name":"Jugs"`, `"name":"FEET"`, "Two sets can't both be named “FEET”."),
    ("Chip 3", "chip 1", "Two holds of Feet"),
    ("Chip 3", "", "can't be blank"),
    ("Chip 3", " Chip 3", "begins or ends with a space"),
    ("Chip 3", "Abcdefghijklmnopqrstuvwxy", "too long"),
    ("Kids' Corner", "", "can't be blank"),
    (`"crate":20`, `"crate":1000`, "from 1 to 999"),
    (`"crate":20`, `"crate":2.5`, "crate"),
    (`"black"`, `"teal"`, "color"),
    (`"gritty"`, `"round"`, "sets[0]"),
    (`"toe"`, `"round"`, "feel"),
    (`"thumb":"open",`, "", "thumb"),
    (`"set":"Jugs"`, `"set":"Tubs"`, "“Bucket” belongs to a set"),
    ("Chip0-2", "Chip0-1", "the same id"),
  ] {
    expect reason_for(whole.replace(before, after)).contains(why)
  }
}

test "a copy is held to the limits" {
  small = Listing.of(small_gym())
  holds = List.filled_by(501, at => ListedHold { ..small.holds[0], id: "{at}", name: "{at}" })
  sets = List.filled_by(59, at => HoldSet { ..small.sets[0], id: "{at}", name: "{at}" })
  expect read_copy(json.encode(Listing { ..small, holds })) fails Refusal.too_many_holds(501)
  expect read_copy(json.encode(Listing {
    ..small,
    sets: small.sets + sets,
  })) fails Refusal.too_many_sets
}
