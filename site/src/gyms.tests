// Gyms for tests, entered as a setter would enter them.
import ./collection { Hold }
import ./entry { HoldEntry, SetEntry }
import ./features { Feature }
import ./gym { Gym }
import ./revision { Revision }

pub const chip: List<Feature> = [:toe, :open, :screws, :edge, :small, :block, :solid]
pub const bucket: List<Feature> = [:eight, :open, :bolt, :lip, :large, :round, :hollow]

pub fn set_entry(name: Str, crate: Str = "1", wall: Str = "") -> SetEntry {
  SetEntry { name, crate, color: :black, surface: :gritty, wall }
}

pub fn hold_entry(set: Str, name: Str, felt: [Feature], how_many: Str = "1") -> HoldEntry {
  HoldEntry { set, name, answers: Map.of(felt, feature => (feature.question, feature)), how_many }
}

// The set's id is its name, as it was typed.
pub fn with_set(gym: Gym, entry: SetEntry) -> Gym {
  Revision.add_set(entry.hold_set(entry.name)).apply(gym)
}

pub fn with_holds(gym: Gym, set: Str, name: Str, felt: [Feature], how_many: Str = "1") -> Gym {
  typed = hold_entry(set, name, felt, how_many)
  Revision.add_holds("{name}{gym.holds.size}", typed.details(), typed.count()).apply(gym)
}

pub fn small_gym() -> Gym {
  var small = with_set(Gym.empty(), set_entry("Feet", "20", "Kids' Corner"))
  small = with_set(small, SetEntry { ..set_entry("Jugs", "21", "Kids' Corner"), color: :orange })
  with_holds(with_holds(small, "Feet", "Chip", chip, "3"), "Jugs", "Bucket", bucket)
}

pub fn named(gym: Gym, name: Str) -> Hold {
  gym.holds.first_where(hold => hold.name == name) else panic("no hold has that name")
}

pub fn names_of(holds: [Hold]) -> List<Text> { holds.map(hold => hold.name) }
