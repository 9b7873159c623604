import ./gyms { chip, hold_entry, set_entry }

type Look = visible | space | zero_width_space | invisible

table Stroke      | text: Str  | look: Look {
  letter          | "a"        | :visible
  ideograph       | "\u{77f3}" | :visible
  space           | " "        | :space
  tab             | "\t"       | :space
  no_break        | "\u{a0}"   | :space
  wide            | "\u{3000}" | :space
  zero_width      | "\u{200b}" | :zero_width_space
  word_joiner     | "\u{2060}" | :zero_width_space
  byte_order_mark | "\u{feff}" | :zero_width_space
  joiner          | "\u{200d}" | :invisible
  soft_hyphen     | "\u{ad}"   | :invisible
  filler          | "\u{3164}" | :invisible
  blank_braille   | "\u{2800}" | :invisible
  bell            | "\u{7}"    | :invisible
}

test "whatever is typed, each name is saved with single spaces, or else is blank" (
  strokes: List<Stroke>,
) {
  pressed = strokes.first_items(24)  // A longer name may be refused for its length.
  var expected = "", is_space_due = false
  for stroke in pressed {
    match stroke.look {
      :space => is_space_due = not expected.is_empty()
      :zero_width_space => {}
      :visible | :invisible => {
        expected.add(if is_space_due { " {stroke.text}" } else { stroke.text })
        is_space_due = false
      }
    }
  }

  typed = pressed.map(stroke => stroke.text).join("")
  wall = set_entry("Feet", wall: typed).hold_set("id").wall
  if pressed.any(stroke => stroke.look == :visible) {
    expect set_entry(typed).hold_set("id").name == expected and wall == expected
    expect hold_entry("id", typed, chip).details().name == expected
  } else {
    expect wall is none
    expect set_entry(typed).hold_set("id") fails Refusal.no_name
    expect hold_entry("id", typed, chip).details() fails Refusal.no_name
  }
}

test "an emoji keeps its joiner, and a name's length is counted once it's tidy" {
  climber = "\u{1f9d7}\u{200d}\u{2640}\u{fe0f}"
  expect set_entry(climber).hold_set("id").name == climber
  expect set_entry("{"x".repeat(22)} \u{200b} y").hold_set("id").name == "{"x".repeat(22)} y"
}
