// A gym: its sets and holds, each in the order of entry, and the walls that they hang on.
import unicode
import ./collection { Color, Hold, HoldId, HoldSet, SetId }
import ./limits { most_holds, most_sets }
import ./naming { check_name, is_name }
import ./refusal { Refusal }

pub type Gym {
  pub readonly sets: List<HoldSet>,
  pub readonly holds: List<Hold>,
  // This only puts the walls in order. The sets say which there are.
  pub readonly wall_order: List<Text>,
}
  claim is_linked(@sets, @holds)
  claim keeps_the_rules(@sets, @holds)

pub spec fn is_linked(sets: [HoldSet], holds: [Hold]) -> Bool {
  sets.all_distinct(set => set.id)
    and holds.all_distinct(hold => hold.id)
    and every hold in holds { sets.has(hold.set) }
}

pub spec fn keeps_the_rules(sets: [HoldSet], holds: [Hold]) -> Bool {
  sets.size <= 60
    and holds.size <= 500
    and (every set in sets {
      is_name(set.name) and if set.wall is some(wall) { is_name(wall) }
    })
    and (every hold in holds { is_name(hold.name) })
    and sets.all_distinct(set => unicode.name_key(set.name))
    and holds.all_distinct(hold => (hold.set.id, unicode.name_key(hold.name)))
}

pub fn Gym.empty() -> Gym { Gym { sets: [], holds: [], wall_order: [] } }

// Every other gym is made here, so entries and files are held to the same rules.
pub fn Gym.of(
  take sets: List<HoldSet>,
  take holds: List<Hold>,
  take wall_order: List<Text>,
) -> Gym {
  claim succeeds == (is_linked(sets, holds) and keeps_the_rules(sets, holds))
  claim if succeeds {
    result.sets == sets and result.holds == holds and result.wall_order == wall_order
  }

  if sets.size > most_sets { fail Refusal.too_many_sets }
  if holds.size > most_holds { fail Refusal.too_many_holds(holds.size) }
  for set in sets {
    check_name(set.name)
    if set.wall is some(wall) { check_name(wall) }
  }

  for hold in holds { check_name(hold.name) }
  if first_repeat(sets, set => unicode.name_key(set.name)) is some(set) {
    fail Refusal.set_name_taken(set.name)
  }

  if first_repeat(holds, hold => (hold.set.id, unicode.name_key(hold.name))) is some(hold) {
    fail Refusal.hold_name_taken(hold.name, hold.set.name)
  }

  if first_repeat(sets, set => set.id) is not none { fail Refusal.repeated_id }
  if first_repeat(holds, hold => hold.id) is not none { fail Refusal.repeated_id }
  if not holds.all(hold => sets.has(hold.set)) { fail Refusal.no_such_set }
  Gym { sets, holds, wall_order }
}

// The first item whose key an earlier one has too.
fn first_repeat<T: Copy, K: Key + Copy>(items: [T], key_of: pure fn(T) -> K) -> T? {
  claim (result is none) == items.all_distinct(key_of)

  var seen = Set<K>()
  for at, item in items {
    invariant items[..at].all_distinct(key_of)
    invariant every key: K {
      seen.has(key) == any earlier in items[..at] { key_of(earlier) == key }
    }

    if not seen.add(key_of(item)) { return item }
  }

  none
}

pub fn Gym.set(self, id: SetId) -> HoldSet? { @sets.first_where(set => set.id == id) }

pub fn Gym.has(self, id: HoldId) -> Bool { @holds.any(hold => hold.id == id) }

pub fn Gym.hold(self, id: HoldId) -> Hold? {
  claim if result is some(hold) {
    @holds.has(hold) and hold.id == id
  } else {
    every hold in @holds { hold.id != id }
  }

  @holds.first_where(hold => hold.id == id)
}

pub fn Gym.pieces(self, set: SetId) -> List<Hold> {
  claim every hold: Hold {
    result.has(hold) == (@holds.has(hold) and hold.set.id == set)
  }

  claim result.all_distinct(it => it)

  @holds.filter(hold => hold.set.id == set)
}

// In the order of the set form.
pub fn Gym.colors(self) -> List<Color> {
  claim every color: Color {
    result.has(color) == any set in @sets { set.color == color }
  }

  // Whichever hold is in hand, its true color is among them.
  claim every hold in @holds { result.has(hold.set.color) }

  Color.all.filter(color => @sets.any(set => set.color == color))
}

// Each wall that a set names, spelled as the first such set has it.
pub fn Gym.walls(self) -> List<Text> {
  var named = Map<Text, Text>()
  for set in @sets {
    wall = set.wall else continue
    _ = named.get_or_insert(unicode.name_key(wall), wall)
  }

  order = @wall_order.map(wall => unicode.name_key(wall))
  named.values().sorted_by(wall => order.find(unicode.name_key(wall)) else order.size)
}

pub fn Gym.holds_on(self, wall: Str) -> List<Hold> {
  sets =
    @sets.filter(set => set.wall is some(own) and unicode.name_key(own) == unicode.name_key(wall))
  @holds.filter(hold => sets.has(hold.set))
}

pub fn Gym.contents(self) -> Text {
  "{@holds.size.with_noun("hold", "holds")} in {@sets.size.with_noun("set", "sets")}"
}
