// Gyms for tests, entered as a setter would enter them.
import random
import ./collection { Color, Hold }
import ./entry { HoldEntry, SetEntry, hold_questions }
import ./features { Feature, Question }
import ./gym { Gym }
import ./revision { Revision }

pub const chip: List<Feature> = [:toe, :open, :screws, :edge, :small, :block, :solid]
pub const bucket: List<Feature> = [:eight, :open, :bolt, :lip, :large, :round, :hollow]

pub fn set_entry(name: Str, crate: Str = "1", wall: Str = "") -> SetEntry {
  SetEntry { name, crate, color: :black, surface: :gritty, wall }
}

pub fn hold_entry(set: Str, name: Str, felt: [Feature], how_many: Str = "1") -> HoldEntry {
  HoldEntry { set, name, answers: Map.of(felt, feature => (feature.question, feature)), how_many }
}

// The set's id is its name, as it was typed.
pub fn with_set(gym: Gym, entry: SetEntry) -> Gym {
  Revision.add_set(entry.hold_set(entry.name)).apply(gym)
}

pub fn with_holds(gym: Gym, set: Str, name: Str, felt: [Feature], how_many: Str = "1") -> Gym {
  typed = hold_entry(set, name, felt, how_many)
  Revision.add_holds("{name}{gym.holds.size}", typed.details(), typed.count()).apply(gym)
}

pub fn small_gym() -> Gym {
  var small = with_set(Gym.empty(), set_entry("Feet", "20", "Kids' Corner"))
  small = with_set(small, SetEntry { ..set_entry("Jugs", "21", "Kids' Corner"), color: :orange })
  with_holds(with_holds(small, "Feet", "Chip", chip, "3"), "Jugs", "Bucket", bucket)
}

// A set of each color, entered last color first. Each has one hold, which is named for its color.
pub fn rainbow_gym() -> Gym {
  var rainbow = Gym.empty()
  for color in Color.all.reversed() {
    rainbow = with_set(rainbow, SetEntry { ..set_entry(color.label), color })
    rainbow = with_holds(rainbow, color.label, "{color.label} chip", chip)
  }

  rainbow
}

// A name of 24 of the widest letters, with nowhere to break.
pub fn widest_name(number: Int) -> Text {
  "W".repeat(15)
    + List.filled_by(9, bit => Text(if (number >> bit) % 2 == 0 { "W" } else { "M" })).join("")
}

// Its answers are drawn, and every tenth hold is a twin of the one before.
pub fn drawn_gym(set_count: Int, hold_count: Int) -> Gym {
  var rng = random.new(1), holds = List<Hold>()
  sets = List.filled_by(
    set_count,
    at => SetEntry {
      ..set_entry(widest_name(at), "{999 - at}", widest_name(at % 3)),
      color: Color.all[at % Color.all.size],
      surface: Question.surface.answers()[at % 3],
    }.hold_set("{at}"),
  )
  for at in 0..hold_count {
    felt = hold_questions.map(question => question.answers()[rng.below(question.answers().size)])
    (set, feel) = if at % 10 == 9 {
      (holds[at - 1].set, holds[at - 1].feel)
    } else {
      (sets[at % set_count], hold_entry("any", "Any", felt).details().feel)
    }

    holds.push(Hold { id: "h{at}", name: widest_name(at), set, feel, seed: u16(at) })
  }

  Gym.of(sets, holds, [])
}

pub fn named(gym: Gym, name: Str) -> Hold {
  gym.holds.first_where(hold => hold.name == name) else panic("no hold has that name")
}

pub fn names_of(holds: [Hold]) -> List<Text> { holds.map(hold => hold.name) }
