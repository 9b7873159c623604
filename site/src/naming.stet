// The rules for the name of a set, a hold or a wall. Every name is checked, but only a typed one is
// tidied, since a gym that an earlier version saved has to open as it is.
import unicode
import ./limits { longest_name }
import ./refusal { Refusal }

// A character is what a reader would count as one, such as a letter with its accent.
pub fn is_name(text: Str) -> Bool {
  unicode.trim(text) == text
    and not text.is_empty()
    and unicode.grapheme_count(text) <= longest_name
}

pub fn check_name(text: Str) {
  claim succeeds == is_name(text)

  if is_name(text) { return }
  if unicode.trim(text).is_empty() { fail Refusal.no_name }
  if unicode.trim(text) != text { fail Refusal.untrimmed_name(text) }
  fail Refusal.long_name(text)
}

// `as_saved` is a saved name that the form filled in. Tidying that would rename it unasked, or
// split its wall in two.
pub fn tidy(typed: Str, as_saved: Str?) -> Text {
  if as_saved == typed { return typed }
  var kept = ""
  for character in typed.chars {
    if not is_zero_width_space(character) { kept.push_char(character) }
  }

  if kept.chars.any(is_visible) { unicode.words(kept).join(" ") } else { "" }
}

// Gym.of checks names too, but by then a blank one may have been given a number.
pub fn tidy_and_check(typed: Str, as_saved: Str?) -> Text {
  name = tidy(typed, as_saved)
  check_name(name)
  name
}

// The joiners aren't among these, since emoji and some scripts are spelled with them.
fn is_zero_width_space(character: Char) -> Bool {
  character is '\u{200b}' | '\u{2060}' | '\u{feff}'
}

fn is_visible(character: Char) -> Bool {
  not character.is_space()
    and not unicode.is_default_ignorable(character)
    and unicode.category(character) is not :control | :format
    and character != '\u{2800}'  // This is a braille cell with no dots.
}
