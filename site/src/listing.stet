// A gym as it's written in a save or in a copy, where each hold gives only the id of its set.
import json { Json }
import ./collection { Feel, Hold, HoldId, HoldSet, SetId }
import ./gym { Gym }
import ./refusal { Refusal }

pub data Listing { sets: List<HoldSet>, holds: List<ListedHold>, wall_order: List<Text> }
pub data ListedHold { id: HoldId, name: Text, set: SetId, feel: Feel, seed: u16 }

pub Listing is Json { is_saved = true }

pub fn Listing.of(gym: Gym) -> Listing {
  holds = gym.holds.map(hold => ListedHold {
    id: hold.id,
    name: hold.name,
    set: hold.set.id,
    feel: hold.feel,
    seed: hold.seed,
  })

  Listing { sets: gym.sets, holds, wall_order: gym.wall_order }
}

pub fn Listing.gym(self) -> Gym {
  var holds = List<Hold>()
  for listed in @holds {
    set = @sets.first_where(it => it.id == listed.set)
      else fail Refusal.hold_without_set(listed.name)
    holds.push(Hold { id: listed.id, name: listed.name, set, feel: listed.feel, seed: listed.seed })
  }

  Gym.of(@sets, holds, @wall_order)
}

pub fn write_copy(gym: Gym) -> Text { json.encode(Listing.of(gym)) }

pub fn read_copy(text: Str) -> Gym {
  listed = json.decode_strict<Listing>(text) catch problem {
    fail Refusal.damaged_file("{problem}")
  }

  listed.gym()
}

pub proof fn a_copy_loads_as_the_same_gym(gym: Gym) { claim read_copy(write_copy(gym)) == gym }
