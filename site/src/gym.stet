// A gym: its sets and holds, each in the order of entry, and the walls that they hang on.
import unicode
import ./collection { Hold, HoldId, HoldSet, SetId }

pub type Refusal = repeated_id | no_such_set

pub type Gym {
  pub readonly sets: List<HoldSet>,
  pub readonly holds: List<Hold>,
  // This only puts the walls in order. The sets say which there are.
  pub readonly wall_order: List<Text>,
}
  claim @sets.all_distinct(set => set.id) and @holds.all_distinct(hold => hold.id)
  claim every hold in @holds { @sets.has(hold.set) }

// Every gym is made here, so this is the one place that checks the rules.
pub fn Gym.of(
  take sets: List<HoldSet>,
  take holds: List<Hold>,
  take wall_order: List<Text>,
) -> Gym {
  claim if succeeds {
    result.sets == sets and result.holds == holds and result.wall_order == wall_order
  }

  if first_repeat(sets, set => set.id) is not none { fail Refusal.repeated_id }
  if first_repeat(holds, hold => hold.id) is not none { fail Refusal.repeated_id }
  if not holds.all(hold => sets.has(hold.set)) { fail Refusal.no_such_set }
  Gym { sets, holds, wall_order }
}

// The first item whose key an earlier one has too.
fn first_repeat<T: Copy, K: Key + Copy>(items: [T], key_of: pure fn(T) -> K) -> T? {
  var seen = Set<K>()
  for item in items {
    if not seen.add(key_of(item)) { return item }
  }

  none
}

pub fn Gym.has(self, id: HoldId) -> Bool { @holds.any(hold => hold.id == id) }

pub fn Gym.hold(self, id: HoldId) -> Hold? {
  claim if result is some(hold) {
    @holds.has(hold) and hold.id == id
  } else {
    every hold in @holds { hold.id != id }
  }

  @holds.first_where(hold => hold.id == id)
}

pub fn Gym.pieces(self, set: SetId) -> List<Hold> {
  claim every hold: Hold {
    result.has(hold) == (@holds.has(hold) and hold.set.id == set)
  }

  claim result.all_distinct(it => it)

  @holds.filter(hold => hold.set.id == set)
}

// Each wall that a set names, spelled as the first such set has it.
pub fn Gym.walls(self) -> List<Text> {
  var named = Map<Text, Text>()
  for set in @sets {
    wall = set.wall else continue
    _ = named.get_or_insert(unicode.name_key(wall), wall)
  }

  order = @wall_order.map(wall => unicode.name_key(wall))
  named.values().sorted_by(wall => order.find(unicode.name_key(wall)) else order.size)
}

pub fn Gym.holds_on(self, wall: Str) -> List<Hold> {
  sets =
    @sets.filter(set => set.wall is some(own) and unicode.name_key(own) == unicode.name_key(wall))
  @holds.filter(hold => sets.has(hold.set))
}
