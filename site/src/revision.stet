// The changes that a setter can make to his gym. Each is made to the gym as it's saved, which
// another tab may have changed since he began it.
import unicode
import ./collection { Color, Crate, Feel, Hold, HoldId, HoldSet, SetId }
import ./features { Feature }
import ./gym { Gym }
import ./limits { most_added_at_once }
import ./refusal { Refusal }

pub type Count = Int where 1 <= it <= most_added_at_once

// What's entered about a new hold.
pub data Details { name: Text, set: SetId, feel: Feel }

// A change has only the fields that he changed, so the rest keep whatever another tab has made of
// them. `wall` is `some(none)` if he cleared it.
pub data SetChange {
  name: Text? = none,
  crate: Crate? = none,
  color: Color? = none,
  surface: Feature? = none,
  wall: Text?? = none,
}

pub data HoldChange { name: Text? = none, set: SetId? = none, answers: List<Feature> = [] }

// `agreed` has the holds that he said yes to losing.
pub type Revision =
  | add_set(HoldSet)
  | change_set(id: SetId, change: SetChange)
  | remove_set(id: SetId, agreed: List<HoldId>)
  | add_holds(new_id: HoldId, typed: Details, count: Count)
  | change_hold(id: HoldId, change: HoldChange)
  | remove_hold(HoldId)

pub fn Revision.is_removal(self) -> Bool { self is :remove_set(_, _) | :remove_hold(_) }

pub fn Revision.apply(self, gym: Gym) -> Gym {
  // No hold goes but those that he said yes to losing.
  claim if succeeds {
    every hold in gym.holds {
      result.has(hold.id) or match self {
        :remove_hold(id) => id == hold.id
        :remove_set(id, agreed) => id == hold.set.id and agreed.has(hold.id)
        else => false
      }
    }
  }

  match self {
    :add_set(set) => Gym.of(gym.sets + [set], gym.holds, gym.walls())
    :change_set(id, change) => change_set(gym, id, change)
    :remove_set(id, agreed) => remove_set(gym, id, agreed)
    :add_holds(new_id, typed, count) => add_holds(gym, new_id, typed, count)
    :change_hold(id, change) => change_hold(gym, id, change)
    :remove_hold(id) => Gym.of(gym.sets, gym.holds.filter(hold => hold.id != id), gym.walls())
  }
}

fn change_set(gym: Gym, id: SetId, change: SetChange) -> Gym {
  saved = gym.set(id) else fail Refusal.no_such_set
  changed = HoldSet {
    id,
    name: change.name else saved.name,
    crate: change.crate else saved.crate,
    color: change.color else saved.color,
    surface: change.surface else saved.surface,
    wall: change.wall else saved.wall,
  }

  Gym.of(
    gym.sets.map(set => if set.id == id { changed } else { set }),
    gym.holds.map(hold => if hold.set.id == id { Hold { ..hold, set: changed } } else { hold }),
    gym.walls(),
  )
}

fn remove_set(gym: Gym, id: SetId, agreed: [HoldId]) -> Gym {
  if not gym.pieces(id).all(hold => agreed.has(hold.id)) { fail Refusal.set_has_changed }
  Gym.of(
    gym.sets.filter(set => set.id != id),
    gym.holds.filter(hold => hold.set.id != id),
    gym.walls(),
  )
}

fn add_holds(gym: Gym, new_id: HoldId, typed: Details, count: Count) -> Gym {
  set = gym.set(typed.set) else fail Refusal.no_such_set
  var holds = copy gym.holds
  for at, name in names_for(typed.name, count, gym.pieces(set.id)) {
    holds.push(Hold { id: "{new_id}-{at}", name, set, feel: typed.feel, seed: u16(holds.size) })
  }

  Gym.of(gym.sets, holds, gym.walls())
}

// Several alike take the lowest numbers that are free in their set.
fn names_for(name: Str, count: Count, in_set: [Hold]) -> List<Text> {
  if count == 1 { return [name] }
  taken = Set.of(in_set.map(hold => unicode.name_key(hold.name)))
  var names = List<Text>(), number = 1
  while names.size < count {
    numbered = "{name} {number}"
    if not taken.has(unicode.name_key(numbered)) { names.push(numbered) }
    number += 1
  }

  names
}

fn change_hold(gym: Gym, id: HoldId, change: HoldChange) -> Gym {
  saved = gym.hold(id) else fail Refusal.no_such_hold
  set = gym.set(change.set else saved.set.id) else fail Refusal.no_such_set
  feel = Feel.of(
    question => change.answers.first_where(it => it.question == question)
      else saved.answer(question)
  )
  changed = Hold { ..saved, name: change.name else saved.name, set, feel }
  Gym.of(gym.sets, gym.holds.map(hold => if hold.id == id { changed } else { hold }), gym.walls())
}
