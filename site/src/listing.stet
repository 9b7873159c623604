// A gym as it's written in a save or in a copy, where each hold gives only the id of its set.
import json { Json }
import ./collection { Feel, Hold, HoldId, HoldSet, SetId }
import ./gym { Gym }
import ./refusal { Refusal }

pub data Listing { sets: List<HoldSet>, holds: List<ListedHold>, wall_order: List<Text> }
pub data ListedHold { id: HoldId, name: Text, set: SetId, feel: Feel, seed: u16 }

pub Listing is Json { is_saved = true }

spec fn describes(listing: Listing, gym: Gym) -> Bool {
  listing.sets == gym.sets
    and listing.wall_order == gym.wall_order
    and listing.holds.size == gym.holds.size
    and every at, hold in gym.holds { listing.holds[at] == ListedHold.of(hold) }
}

fn ListedHold.of(hold: Hold) -> ListedHold {
  ListedHold { id: hold.id, name: hold.name, set: hold.set.id, feel: hold.feel, seed: hold.seed }
}

pub fn Listing.of(gym: Gym) -> Listing {
  claim describes(result, gym)

  Listing { sets: gym.sets, holds: gym.holds.map(ListedHold.of), wall_order: gym.wall_order }
}

pub fn Listing.gym(self) -> Gym {
  claim every described: Gym {
    if describes(self, described) { succeeds and result == described }
  }

  var holds = List<Hold>()
  for at, listed in @holds {
    invariant every described: Gym {
      if describes(self, described) { holds == described.holds[..at] }
    }

    set = @sets.first_where(it => it.id == listed.set)
      else fail Refusal.hold_without_set(listed.name)
    holds.push(Hold { id: listed.id, name: listed.name, set, feel: listed.feel, seed: listed.seed })
  }

  Gym.of(@sets, holds, @wall_order)
}

pub fn write_copy(gym: Gym) -> Text { json.encode(Listing.of(gym)) }

pub fn read_copy(text: Str) -> Gym {
  listed = json.decode_strict<Listing>(text) catch problem {
    fail Refusal.damaged_file("{problem}")
  }

  listed.gym()
}

pub proof fn a_copy_loads_as_the_same_gym(gym: Gym) { claim read_copy(write_copy(gym)) == gym }
