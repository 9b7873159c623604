// The changes that a setter can make to his gym. Each is made to the gym as it's saved, which
// another tab may have changed since he began it.
import unicode
import ./collection { Feel, Hold, HoldId, HoldSet, SetId }
import ./gym { Gym }
import ./limits { most_added_at_once }
import ./refusal { Refusal }

pub type Count = Int where 1 <= it <= most_added_at_once

// What's entered about a hold.
pub data Details { name: Text, set: SetId, feel: Feel }

pub fn Details.of(hold: Hold) -> Details {
  Details { name: hold.name, set: hold.set.id, feel: hold.feel }
}

// `opened` is what the form showed at first, and `agreed` has the holds that he said yes to losing.
pub type Revision =
  | add_set(HoldSet)
  | change_set(opened: HoldSet, typed: HoldSet)
  | remove_set(id: SetId, agreed: List<HoldId>)
  | add_holds(new_id: HoldId, typed: Details, count: Count)
  | change_hold(id: HoldId, opened: Details, typed: Details)
  | remove_hold(HoldId)

pub fn Revision.is_removal(self) -> Bool { self is :remove_set(_, _) | :remove_hold(_) }

pub fn Revision.apply(self, gym: Gym) -> Gym {
  // No hold goes but those that he said yes to losing.
  claim if succeeds {
    every hold in gym.holds {
      result.has(hold.id) or match self {
        :remove_hold(id) => id == hold.id
        :remove_set(id, agreed) => id == hold.set.id and agreed.has(hold.id)
        else => false
      }
    }
  }

  match self {
    :add_set(set) => Gym.of(gym.sets + [set], gym.holds, gym.walls())
    :change_set(opened, typed) => change_set(gym, opened, typed)
    :remove_set(id, agreed) => remove_set(gym, id, agreed)
    :add_holds(new_id, typed, count) => add_holds(gym, new_id, typed, count)
    :change_hold(id, opened, typed) => change_hold(gym, id, opened, typed)
    :remove_hold(id) => Gym.of(gym.sets, gym.holds.filter(hold => hold.id != id), gym.walls())
  }
}

fn change_set(gym: Gym, opened: HoldSet, typed: HoldSet) -> Gym {
  saved = gym.set(opened.id) else fail Refusal.no_such_set
  changed = HoldSet {
    id: saved.id,
    name: newest(opened.name, typed.name, saved.name),
    crate: newest(opened.crate, typed.crate, saved.crate),
    color: newest(opened.color, typed.color, saved.color),
    surface: newest(opened.surface, typed.surface, saved.surface),
    wall: newest(opened.wall, typed.wall, saved.wall),
  }

  Gym.of(
    gym.sets.map(set => if set.id == saved.id { changed } else { set }),
    gym.holds.map(hold => if hold.set.id == saved.id {
      Hold { ..hold, set: changed }
    } else {
      hold
    }),
    gym.walls(),
  )
}

fn remove_set(gym: Gym, id: SetId, agreed: [HoldId]) -> Gym {
  if not gym.pieces(id).all(hold => agreed.has(hold.id)) { fail Refusal.set_has_changed }
  Gym.of(
    gym.sets.filter(set => set.id != id),
    gym.holds.filter(hold => hold.set.id != id),
    gym.walls(),
  )
}

fn add_holds(gym: Gym, new_id: HoldId, typed: Details, count: Count) -> Gym {
  set = gym.set(typed.set) else fail Refusal.no_such_set
  var holds = copy gym.holds
  for at, name in names_for(typed.name, count, gym.pieces(set.id)) {
    holds.push(Hold { id: "{new_id}-{at}", name, set, feel: typed.feel, seed: u16(holds.size) })
  }

  Gym.of(gym.sets, holds, gym.walls())
}

// Several alike take the lowest numbers that are free in their set.
fn names_for(name: Str, count: Count, in_set: [Hold]) -> List<Text> {
  if count == 1 { return [name] }
  taken = Set.of(in_set.map(hold => unicode.name_key(hold.name)))
  var names = List<Text>(), number = 1
  while names.size < count {
    numbered = "{name} {number}"
    if not taken.has(unicode.name_key(numbered)) { names.push(numbered) }
    number += 1
  }

  names
}

fn change_hold(gym: Gym, id: HoldId, opened: Details, typed: Details) -> Gym {
  saved = gym.hold(id) else fail Refusal.no_such_hold
  set = gym.set(newest(opened.set, typed.set, saved.set.id)) else fail Refusal.no_such_set
  feel = Feel {
    fingers: newest(opened.feel.fingers, typed.feel.fingers, saved.feel.fingers),
    thumb: newest(opened.feel.thumb, typed.feel.thumb, saved.feel.thumb),
    fixing: newest(opened.feel.fixing, typed.feel.fixing, saved.feel.fixing),
    grip: newest(opened.feel.grip, typed.feel.grip, saved.feel.grip),
    bulk: newest(opened.feel.bulk, typed.feel.bulk, saved.feel.bulk),
    outline: newest(opened.feel.outline, typed.feel.outline, saved.feel.outline),
    back: newest(opened.feel.back, typed.feel.back, saved.feel.back),
  }

  changed = Hold { ..saved, name: newest(opened.name, typed.name, saved.name), set, feel }
  Gym.of(gym.sets, gym.holds.map(hold => if hold.id == id { changed } else { hold }), gym.walls())
}

// A field that he left alone keeps whatever another tab has made of it.
fn newest<T: Equal + Copy>(opened: T, typed: T, saved: T) -> T {
  if typed == opened { saved } else { typed }
}
