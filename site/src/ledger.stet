// The record of what came off the wall, and which of those holds have been confirmed. It knows a
// hold only by its id, so it stays true when one is renamed, corrected or moved.
import json { Json }
import ./collection { Hold, HoldId, HoldSet }
import ./gym { Gym }

pub type Ledger {
  pub readonly stripped: Set<HoldId>,
  // The confirmed holds, oldest first, each with the number of questions that it took.
  pub readonly finds: Map<HoldId, u8>,
  // The holds that are listed as off the wall only because they were confirmed.
  strays: Set<HoldId> = Set(),
}
  claim every hold, _ in @finds { @stripped.has(hold) }
  claim every hold in @strays { @finds.has(hold) }
  // Only an Undo, or a new pile that was agreed to, loses or alters a confirmation.
  claim every method except [undo, start_pile_as_agreed] {
    every hold, questions in old @finds { @finds.get(hold) == questions }
  }

pub Ledger is Json

// A hold is `elsewhere` if it isn't listed as having come off the wall.
pub type Status = missing | found | elsewhere

pub type Tally {
  pub readonly found: Int,
  pub readonly missing: Int,
  pub readonly off_the_wall: Int,
}
  claim @found + @missing == @off_the_wall

pub fn Ledger.new(stripped: [Hold]) -> Ledger {
  claim every id: HoldId {
    result.status(id)
      == if stripped.any(hold => hold.id == id) { Status.missing } else { Status.elsewhere }
  }

  Ledger { stripped: Set.of(stripped.map(hold => hold.id)), finds: Map() }
}

// A ledger that was saved in some other form.
pub fn Ledger.restored(
  take stripped: Set<HoldId>,
  finds: Map<HoldId, u8>,
  strays: [HoldId],
) -> Ledger {
  var ledger = Ledger { stripped, finds: Map() }
  for hold, questions in finds {
    if ledger.mark_found(hold, questions) and strays.has(hold) { ledger.strays.add(hold) }
  }

  ledger
}

// Whether one press would bring this list back: Blank list, Whole gym or a wall.
fn Ledger.is_ready_made(self, gym: Gym) -> Bool {
  claim result
    == ((every id: HoldId { not @stripped.has(id) })
      or @lists(gym.holds)
      or any wall in gym.walls() { @lists(gym.holds_on(wall)) })

  @lists([]) or @lists(gym.holds) or gym.walls().any(wall => @lists(gym.holds_on(wall)))
}

fn Ledger.lists(self, holds: [Hold]) -> Bool {
  claim result == every id: HoldId { @stripped.has(id) == holds.any(hold => hold.id == id) }

  @stripped == Set.of(holds.map(hold => hold.id))
}

// Starts a new pile. Returns false, and changes nothing, if that would lose a confirmation or a
// list that was ticked by hand.
pub fn Ledger.start_pile_without_loss(edit self, gym: Gym, stripped: [Hold]) -> Bool {
  claim result == ((old @finds).is_empty() and (old self).is_ready_made(gym))
  claim if result { @finds.is_empty() and @lists(stripped) } else { identical(self, old self) }

  if not @finds.is_empty() or not @is_ready_made(gym) { return false }
  self = Ledger(stripped)
  true
}

// Starts a new pile in place of the one that the setter agreed to lose. Returns false, and changes
// nothing, if this is no longer that pile.
pub fn Ledger.start_pile_as_agreed(edit self, agreed: Ledger, stripped: [Hold]) -> Bool {
  claim result == (old self == agreed)
  claim if result { self == Ledger(stripped) } else { identical(self, old self) }

  if self != agreed { return false }
  self = Ledger(stripped)
  true
}

pub fn Ledger.status(self, hold: HoldId) -> Status {
  claim (result == :found) == @finds.has(hold)
  claim (result == :elsewhere) == not @stripped.has(hold)

  if @finds.has(hold) { :found } else if @stripped.has(hold) { :missing } else { :elsewhere }
}

// The holds that the key chooses among.
pub fn Ledger.pool(self, gym: Gym) -> List<Hold> {
  claim every hold: Hold {
    result.has(hold) == (gym.holds.has(hold) and @stripped.has(hold.id) and not @finds.has(hold.id))
  }

  claim result.all_distinct(it => it)

  gym.holds.filter(hold => @status(hold.id) == :missing)
}

// Counts some part of the gym, such as one set. Each figure is counted by itself.
pub fn Ledger.tally(self, holds: [Hold]) -> Tally {
  claim result.found == holds.count(hold => @finds.has(hold.id))
  claim result.missing == holds.count(hold => @stripped.has(hold.id) and not @finds.has(hold.id))
  claim result.off_the_wall == holds.count(hold => @status(hold.id) != :elsewhere)

  Tally {
    found: holds.count(hold => @status(hold.id) == :found),
    missing: holds.count(hold => @status(hold.id) == :missing),
    off_the_wall: holds.count(hold => @stripped.has(hold.id)),
  }
}

pub fn Ledger.stripped_sets(self, gym: Gym) -> List<HoldSet> {
  claim every set: HoldSet {
    result.has(set) == any hold in gym.holds { hold.set == set and @stripped.has(hold.id) }
  }

  claim result.all_distinct(it => it)

  gym.sets.filter(set => gym.holds.any(hold => hold.set == set and @stripped.has(hold.id)))
}

pub fn Ledger.incomplete_sets(self, gym: Gym) -> List<HoldSet> {
  claim every set: HoldSet {
    result.has(set) == any hold in gym.holds {
      hold.set == set and @stripped.has(hold.id) and not @finds.has(hold.id)
    }
  }

  claim result.all_distinct(it => it)

  missing = @pool(gym)
  gym.sets.filter(set => missing.any(hold => hold.set == set))
}

// Records a hold that the setter has confirmed. Returns false if it was crated already.
// A stray joins the list of what came off the wall, since there it was in the pile.
pub fn Ledger.crate(edit self, hold: HoldId, questions: u8) -> Bool {
  claim result == (old @status(hold) != :found)
  claim @status(hold) == :found
  claim if result { @finds.get(hold) == questions } else { identical(self, old self) }
  claim if result { @finds.keys() == (old @finds).keys() + [hold] }
  claim every other: HoldId {
    other == hold
      or (@status(other) == (old self).status(other)
        and @finds.get(other) == (old @finds).get(other))
  }

  claim every other: HoldId {
    @strays.has(other)
      == ((old @strays).has(other) or (other == hold and old @status(hold) == :elsewhere))
  }

  // Seen from the pool, the hold goes and nothing else comes or goes.
  claim every gym: Gym {
    every other: Hold {
      @pool(gym).has(other) == (other.id != hold and (old self).pool(gym).has(other))
    }
  }

  // No hold is counted twice, and a stray never passes for one that's missing.
  claim every gym: Gym {
    if gym.holds.any(it => it.id == hold) {
      @tally(gym.holds).found
          == (old self).tally(gym.holds).found + Int(old @status(hold) != :found)
        and @tally(gym.holds).missing
          == (old self).tally(gym.holds).missing - Int(old @status(hold) == :missing)
    }
  }

  is_stray = @stripped.add(hold)
  is_new = @mark_found(hold, questions)
  if is_stray { @strays.add(hold) }
  prove every gym: Gym {
    if gym.holds.any(it => it.id == hold) {
      @tally(gym.holds).found
          == (old self).tally(gym.holds).found + Int(old @status(hold) != :found)
        and @tally(gym.holds).missing
          == (old self).tally(gym.holds).missing - Int(old @status(hold) == :missing)
    }
  } by {
    tally_follows_one_hold(old self, self, gym, hold)
  }

  is_new
}

// The part of crating that takes a hold out of the pool. Returns false, and changes nothing, if it
// wasn't there.
fn Ledger.mark_found(edit self, hold: HoldId, questions: u8) -> Bool {
  claim result == (old @status(hold) == :missing)
  claim if result { @finds.get(hold) == questions } else { identical(self, old self) }
  claim @stripped == old @stripped and @strays == old @strays
  claim every other: HoldId {
    other == hold or @finds.get(other) == (old @finds).get(other)
  }

  if @status(hold) != :missing { return false }
  @finds[hold] = questions
  true
}

// Puts a hold back where it was confirmed from: in the pool, or for a stray, off the list.
pub fn Ledger.undo(edit self, hold: HoldId) {
  claim not @finds.has(hold)
  claim @finds.keys() == (old @finds).keys().filter(other => other != hold)
  claim every other: HoldId {
    @stripped.has(other)
      == ((old @stripped).has(other) and not (other == hold and (old @strays).has(hold)))
  }

  claim every other: HoldId {
    @strays.has(other) == (other != hold and (old @strays).has(other))
  }

  claim every other: HoldId {
    other == hold or @finds.get(other) == (old @finds).get(other)
  }

  // Seen from the pool, a hold that left it comes back and nothing else comes or goes.
  claim if (old @finds).has(hold) { (@status(hold) == :missing) == not (old @strays).has(hold) }
  claim every gym: Gym {
    every other: Hold {
      other.id == hold or @pool(gym).has(other) == (old self).pool(gym).has(other)
    }
  }

  @finds.retain((other, _) => other != hold)
  if @strays.swap_remove(hold) { @stripped.swap_remove(hold) }
}

// Undoing straight after confirming leaves no trace. This isn't a lemma only because a claim can't
// make a call that edits.
pub fn undo_reverses_crating(before: Ledger, hold: HoldId, questions: u8) -> Bool {
  require before.status(hold) != :found
  claim result

  var after = copy before
  _ = after.crate(hold, questions)
  after.undo(hold)
  after == before
}

// Corrects the list of what came off the wall. A hold that's been found can't be struck off it.
pub fn Ledger.set_stripped(edit self, hold: HoldId, is_stripped: Bool) {
  claim identical(@finds, old @finds)
  claim @stripped.has(hold) == (is_stripped or @finds.has(hold))
  claim every other: HoldId {
    other == hold or @stripped.has(other) == (old @stripped).has(other)
  }

  // Once the setter says that a stray came off the wall, it's a hold like any other.
  claim every other: HoldId {
    @strays.has(other) == ((old @strays).has(other) and not (other == hold and is_stripped))
  }

  if is_stripped {
    @stripped.add(hold)
    @strays.swap_remove(hold)
  } else if not @finds.has(hold) {
    @stripped.swap_remove(hold)
  }
}

proof fn tally_follows_one_hold(before: Ledger, after: Ledger, gym: Gym, hold: HoldId) {
  require gym.holds.any(it => it.id == hold)
  require every other: HoldId { other == hold or after.status(other) == before.status(other) }
  claim after.tally(gym.holds).found - Int(after.status(hold) == :found)
    == before.tally(gym.holds).found - Int(before.status(hold) == :found)
  claim after.tally(gym.holds).missing - Int(after.status(hold) == :missing)
    == before.tally(gym.holds).missing - Int(before.status(hold) == :missing)

  at = gym.holds.find_where(it => it.id == hold) else return
  count_differs_at(gym.holds, at, it => before.finds.has(it.id), it => after.finds.has(it.id))
  count_differs_at(
    gym.holds,
    at,
    it => before.stripped.has(it.id) and not before.finds.has(it.id),
    it => after.stripped.has(it.id) and not after.finds.has(it.id),
  )
}
