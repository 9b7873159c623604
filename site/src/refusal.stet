// Why an entry, a change or a file is refused, in words for the setter.
import ./features { Question }
import ./limits { last_crate, longest_name, most_added_at_once, most_holds, most_sets }

pub type Refusal =
  | no_name
  | long_name(Text)
  | untrimmed_name(Text)
  | set_name_taken(Text)
  | hold_name_taken(name: Text, set: Text)
  | too_many_sets
  | too_many_holds(total: Int)
  | bad_crate
  | bad_count
  | no_color
  | unanswered(Question)
  | off_the_wall(names: List<Text>)
  | no_such_set
  | no_such_hold
  | hold_without_set(name: Text)
  | set_has_changed
  | repeated_id
  | damaged_file(detail: Text)

pub fn Refusal.reason(self) -> Text {
  match self {
    :no_name => "A name can't be blank."
    :long_name(name) => "“{name}” is too long. A name has at most {longest_name} characters."
    :untrimmed_name(name) => "The name “{name}” begins or ends with a space."
    :set_name_taken(name) => "Two sets can't both be named “{name}”."
    :hold_name_taken(name, set) => "Two holds of {set} can't both be named “{name}”."
    :too_many_sets => "A gym has at most {most_sets} sets."
    :too_many_holds(total) => "That would make {total} holds, and a gym has at most {most_holds}."
    :bad_crate => "A crate is a whole number from 1 to {last_crate}."
    :bad_count => "“How many” is a whole number from 1 to {most_added_at_once}."
    :no_color => "The set needs a color."
    :unanswered(question) => "“{question.wording}” needs an answer."
    :off_the_wall(names) => "{subject(names)} listed as off the wall, and so can't be removed."
    :no_such_set => "That set is no longer in the gym."
    :no_such_hold => "That hold is no longer in the gym."
    :hold_without_set(name) => "“{name}” belongs to a set that the gym doesn't have."
    :set_has_changed => "The set's holds have changed in another tab, so nothing was removed."
    :repeated_id => "Two sets, or two holds, have the same id."
    :damaged_file(detail) => "It's damaged, or isn't a copy of a gym ({detail})."
  }
}

fn subject(names: [Text]) -> Text {
  match names {
    [only] => "{only} is"
    [first, second] => "{first} and {second} are"
    else => "{names.first_items(2).join(", ")} and {names.size - 2} more are"
  }
}
