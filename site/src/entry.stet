// What has been typed and picked in a form, and what that adds or changes. `opened` is the set or
// the hold as it was when its form opened, and only this file compares the two.
import unicode
import ./collection { Color, Crate, Feel, Hold, HoldSet, SetId }
import ./features { Feature, Question }
import ./naming
import ./refusal { Refusal }
import ./revision { Count, Details, HoldChange, SetChange }

pub data SetEntry {
  name: Text = "",
  crate: Text = "",
  color: Color? = none,
  surface: Feature? = none,
  wall: Text = "",
  // The suggestion that he last picked, which is spelled as another set has it.
  picked_wall: Text? = none,
}

pub fn SetEntry.of(set: HoldSet) -> SetEntry {
  SetEntry {
    name: set.name,
    crate: "{set.crate}",
    color: set.color,
    surface: set.surface,
    wall: set.wall else "",
  }
}

pub fn SetEntry.hold_set(self, id: SetId, opened: HoldSet? = none) -> HoldSet {
  name = naming.tidy_and_check(@name, opened?.name)
  crate = Crate.of(whole_number(@crate) else fail Refusal.bad_crate) else fail Refusal.bad_crate
  color = @color else fail Refusal.no_color
  surface = @surface else fail Refusal.unanswered(:surface)
  wall = naming.tidy(@wall, if @picked_wall is none { opened?.wall } else { @picked_wall })
  HoldSet { id, name, crate, color, surface, wall: if wall.is_empty() { none } else { wall } }
}

pub fn SetEntry.change_to(self, opened: HoldSet) -> SetChange {
  typed = @hold_set(opened.id, opened: opened)
  SetChange {
    name: if_changed(opened.name, typed.name),
    crate: if_changed(opened.crate, typed.crate),
    color: if_changed(opened.color, typed.color),
    surface: if_changed(opened.surface, typed.surface),
    wall: if_changed(opened.wall, typed.wall),
  }
}

pub data HoldEntry {
  set: SetId,
  name: Text = "",
  answers: Map<Question, Feature> = Map(),
  how_many: Text = "1",
}

pub const hold_questions: List<Question> = Question.all.filter(question => question != :surface)

pub fn HoldEntry.of(hold: Hold) -> HoldEntry {
  answers = Map.of(hold_questions, question => (question, hold.answer(question)))
  HoldEntry { set: hold.set.id, name: hold.name, answers }
}

pub fn HoldEntry.details(self, opened: Hold? = none) -> Details {
  name = naming.tidy_and_check(@name, opened?.name)
  feel = Feel.of(question => @answers.get(question) else fail Refusal.unanswered(question))
  Details { name, set: @set, feel }
}

pub fn HoldEntry.change_to(self, opened: Hold) -> HoldChange {
  typed = @details(opened: opened)
  HoldChange {
    name: if_changed(opened.name, typed.name),
    set: if_changed(opened.set.id, typed.set),
    answers: @answers.values().filter(feature => not opened.has(feature)),
  }
}

pub fn HoldEntry.count(self) -> Count {
  Count.of(whole_number(@how_many) else fail Refusal.bad_count) else fail Refusal.bad_count
}

fn if_changed<T: Equal + Copy>(opened: T, typed: T) -> T? {
  if typed == opened { none } else { some(typed) }
}

fn whole_number(typed: Str) -> Int? { unicode.trim(typed).to_int() }
