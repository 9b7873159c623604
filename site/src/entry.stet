// What has been typed and picked in a form, and the set or the hold that it describes.
import unicode
import ./collection { Color, Crate, Feel, Hold, HoldSet, SetId }
import ./features { Feature, Question }
import ./naming
import ./refusal { Refusal }
import ./revision { Count, Details }

pub data SetEntry {
  name: Text = "",
  crate: Text = "",
  color: Color? = none,
  surface: Feature? = none,
  wall: Text = "",
  // What the form itself put in those fields, from the saved gym.
  given_name: Text = "",
  given_wall: Text = "",
}

pub fn SetEntry.of(set: HoldSet) -> SetEntry {
  SetEntry {
    name: set.name,
    crate: "{set.crate}",
    color: set.color,
    surface: set.surface,
    wall: set.wall else "",
    given_name: set.name,
    given_wall: set.wall else "",
  }
}

pub fn SetEntry.pick_wall(edit self, wall: Str) {
  @wall = wall
  @given_wall = wall
}

pub fn SetEntry.hold_set(self, id: SetId) -> HoldSet {
  name = naming.tidy_and_check(@name, @given_name)
  crate = Crate.of(whole_number(@crate) else fail Refusal.bad_crate) else fail Refusal.bad_crate
  color = @color else fail Refusal.no_color
  surface = @surface else fail Refusal.unanswered(:surface)
  wall = naming.tidy(@wall, @given_wall)
  HoldSet { id, name, crate, color, surface, wall: if wall.is_empty() { none } else { wall } }
}

pub data HoldEntry {
  set: SetId,
  name: Text = "",
  answers: Map<Question, Feature> = Map(),
  how_many: Text = "1",
  given_name: Text = "",
}

pub const hold_questions: List<Question> = Question.all.filter(question => question != :surface)

pub fn HoldEntry.of(hold: Hold) -> HoldEntry {
  answers = Map.of(hold_questions, question => (question, hold.answer(question)))
  HoldEntry { set: hold.set.id, name: hold.name, answers, given_name: hold.name }
}

pub fn HoldEntry.details(self) -> Details {
  name = naming.tidy_and_check(@name, @given_name)
  feel = Feel {
    fingers: @answer(:fingers),
    thumb: @answer(:thumb),
    fixing: @answer(:fixing),
    grip: @answer(:grip),
    bulk: @answer(:bulk),
    outline: @answer(:outline),
    back: @answer(:back),
  }

  Details { name, set: @set, feel }
}

pub fn HoldEntry.count(self) -> Count {
  Count.of(whole_number(@how_many) else fail Refusal.bad_count) else fail Refusal.bad_count
}

fn HoldEntry.answer(self, question: Question) -> Feature {
  @answers.get(question) else fail Refusal.unanswered(question)
}

fn whole_number(typed: Str) -> Int? { unicode.trim(typed).to_int() }
