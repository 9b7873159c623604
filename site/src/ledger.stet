// The record of what came off the wall, and which of those holds have been confirmed.
import json { Json }
import ./collection { Hold, HoldSet }
import ./walls { Wall }

pub type Ledger {
  stripped: Set<Hold>,
  // The confirmed holds, oldest first, each with the number of questions that it took.
  pub readonly finds: Map<Hold, u8>,
  // The holds that are listed as off the wall only because they were confirmed.
  strays: Set<Hold> = Set(),
}
  claim every hold, _ in @finds { @stripped.has(hold) }
  claim every hold in @strays { @finds.has(hold) }
  // Only undoing or starting over loses or alters a confirmation.
  claim every method except [undo, start_over] {
    every hold, questions in old @finds { @finds.get(hold) == questions }
  }

pub Ledger is Json

// A hold is `elsewhere` if it isn't listed as having come off the wall.
pub type Status = missing | found | elsewhere

pub type Tally {
  pub readonly found: Int,
  pub readonly missing: Int,
  pub readonly off_the_wall: Int,
}
  claim @found + @missing == @off_the_wall

pub fn Ledger.new(stripped: [Hold]) -> Ledger {
  claim every hold: Hold {
    result.status(hold) == if stripped.has(hold) { Status.missing } else { Status.elsewhere }
  }

  Ledger { stripped: Set.of(stripped), finds: Map() }
}

// Whether one press would bring this list back: Blank list, Whole gym or a wall.
fn Ledger.is_ready_made(self) -> Bool {
  claim result
    == ((every hold: Hold { not @stripped.has(hold) })
      or (every hold: Hold { @stripped.has(hold) })
      or any wall: Wall { @lists(wall.holds()) })

  @lists([]) or @lists(Hold.all) or Wall.all.any(wall => @lists(wall.holds()))
}

fn Ledger.lists(self, holds: [Hold]) -> Bool {
  claim result == every hold: Hold { @stripped.has(hold) == holds.has(hold) }

  prove every hold: Hold { Hold.all.has(hold) }
  Hold.all.all(hold => @stripped.has(hold) == holds.has(hold))
}

// Starts a new pile. Returns false, and changes nothing, if that would lose a confirmation or a
// list that was ticked by hand.
pub fn Ledger.restart(edit self, stripped: [Hold]) -> Bool {
  claim result == ((old @finds).is_empty() and (old self).is_ready_made())
  claim if result {
    @finds.is_empty() and every hold: Hold { @stripped.has(hold) == stripped.has(hold) }
  } else {
    identical(self, old self)
  }

  if not @finds.is_empty() or not @is_ready_made() { return false }
  self = Ledger(stripped)
  true
}

// Starts a new pile in place of the one that the setter agreed to lose. Returns false, and changes
// nothing, if this is no longer that pile.
pub fn Ledger.start_over(edit self, agreed: Ledger, stripped: [Hold]) -> Bool {
  claim result == (old self == agreed)
  claim if result { self == Ledger(stripped) } else { identical(self, old self) }

  if self != agreed { return false }
  self = Ledger(stripped)
  true
}

pub fn Ledger.status(self, hold: Hold) -> Status {
  claim (result == :found) == @finds.has(hold)
  claim (result == :elsewhere) == not @stripped.has(hold)

  if @finds.has(hold) { :found } else if @stripped.has(hold) { :missing } else { :elsewhere }
}

// The holds that the key chooses among.
pub fn Ledger.pool(self) -> List<Hold> {
  claim every hold: Hold {
    result.has(hold) == (@stripped.has(hold) and not @finds.has(hold))
  }

  claim result.all_distinct(it => it)

  prove every hold: Hold { Hold.all.has(hold) }
  proof collection.no_hold_is_repeated()
  proof collection.filter_repeats_nothing(Hold.all, hold => @status(hold) == :missing)
  Hold.all.filter(hold => @status(hold) == :missing)
}

// Counts some part of the collection, such as one set. Each figure is counted by itself.
pub fn Ledger.tally(self, holds: [Hold]) -> Tally {
  claim result.found == holds.count(hold => @finds.has(hold))
  claim result.missing == holds.count(hold => @stripped.has(hold) and not @finds.has(hold))
  claim result.off_the_wall == holds.count(hold => @status(hold) != :elsewhere)

  Tally {
    found: holds.count(hold => @status(hold) == :found),
    missing: holds.count(hold => @status(hold) == :missing),
    off_the_wall: holds.count(hold => @stripped.has(hold)),
  }
}

// The page's total agrees with the lists beside it: the crated holds, and those that the key
// offers.
pub proof fn total_matches_the_lists(ledger: Ledger) {
  claim ledger.tally(Hold.all).found == ledger.finds.size
  claim ledger.tally(Hold.all).missing == ledger.pool().size

  collection.count_in_collection(ledger.finds.keys(), hold => ledger.finds.has(hold))
}

pub fn Ledger.stripped_sets(self) -> List<HoldSet> {
  claim every set: HoldSet {
    result.has(set) == any hold: Hold { hold.set == set and @stripped.has(hold) }
  }

  claim result.all_distinct(it => it)

  HoldSet.all.filter(set => @stripped.any(hold => hold.set == set))
}

pub fn Ledger.incomplete_sets(self) -> List<HoldSet> {
  claim every set: HoldSet {
    result.has(set) == any hold: Hold {
      hold.set == set and @stripped.has(hold) and not @finds.has(hold)
    }
  }

  claim result.all_distinct(it => it)

  missing = @pool()
  HoldSet.all.filter(set => missing.any(hold => hold.set == set))
}

// Records a hold that the setter has confirmed. Returns false if it was crated already.
// A stray joins the list of what came off the wall, since there it was in the pile.
pub fn Ledger.crate(edit self, hold: Hold, questions: u8) -> Bool {
  claim result == (old @status(hold) != :found)
  claim @status(hold) == :found
  claim if result { @finds.get(hold) == questions } else { identical(self, old self) }
  claim if result { @finds.keys() == (old @finds).keys() + [hold] }
  claim every other: Hold {
    other == hold
      or (@status(other) == (old self).status(other)
        and @finds.get(other) == (old @finds).get(other))
  }

  claim every other: Hold {
    @strays.has(other)
      == ((old @strays).has(other) or (other == hold and old @status(hold) == :elsewhere))
  }

  // Seen from the pool, the hold goes and nothing else comes or goes.
  claim every other: Hold {
    @pool().has(other) == (other != hold and (old self).pool().has(other))
  }

  // No hold is counted twice, and a stray never passes for one that's missing.
  spec was = (old self).tally(Hold.all)
  claim @tally(Hold.all).found == was.found + Int(old @status(hold) != :found)
  claim @tally(Hold.all).missing == was.missing - Int(old @status(hold) == :missing)

  is_stray = @stripped.add(hold)
  is_new = @confirm(hold, questions)
  if is_stray { @strays.add(hold) }
  proof tally_follows_one_hold(old self, self, hold)
  is_new
}

// Takes a hold out of the pool. Returns false, and changes nothing, if it wasn't there.
fn Ledger.confirm(edit self, hold: Hold, questions: u8) -> Bool {
  claim result == (old @status(hold) == :missing)
  claim if result { @finds.get(hold) == questions } else { identical(self, old self) }
  claim @stripped == old @stripped and @strays == old @strays
  claim every other: Hold {
    other == hold or @finds.get(other) == (old @finds).get(other)
  }

  if @status(hold) != :missing { return false }
  @finds[hold] = questions
  true
}

// Puts a hold back where it was confirmed from: in the pool, or for a stray, off the list.
pub fn Ledger.undo(edit self, hold: Hold) {
  claim not @finds.has(hold)
  claim @finds.keys() == (old @finds).keys().filter(other => other != hold)
  claim every other: Hold {
    @stripped.has(other)
      == ((old @stripped).has(other) and not (other == hold and (old @strays).has(hold)))
  }

  claim every other: Hold {
    @strays.has(other) == (other != hold and (old @strays).has(other))
  }

  claim every other: Hold {
    other == hold or @finds.get(other) == (old @finds).get(other)
  }

  // Seen from the pool, a hold that left it comes back and nothing else comes or goes.
  claim if (old @finds).has(hold) { @pool().has(hold) == not (old @strays).has(hold) }
  claim every other: Hold {
    other == hold or @pool().has(other) == (old self).pool().has(other)
  }

  @finds.retain((other, _) => other != hold)
  if @strays.swap_remove(hold) { @stripped.swap_remove(hold) }
}

// Undoing straight after confirming leaves no trace. This isn't a lemma only because a claim can't
// make a call that edits.
pub fn undo_reverses_crating(before: Ledger, hold: Hold, questions: u8) -> Bool {
  require before.status(hold) != :found
  claim result

  var after = copy before
  _ = after.crate(hold, questions)
  after.undo(hold)
  after == before
}

// Corrects the list of what came off the wall. A hold that's been found can't be struck off it.
pub fn Ledger.set_stripped(edit self, hold: Hold, is_stripped: Bool) {
  claim identical(@finds, old @finds)
  claim @stripped.has(hold) == (is_stripped or @finds.has(hold))
  claim every other: Hold {
    other == hold or @stripped.has(other) == (old @stripped).has(other)
  }

  // Once the setter says that a stray came off the wall, it's a hold like any other.
  claim every other: Hold {
    @strays.has(other) == ((old @strays).has(other) and not (other == hold and is_stripped))
  }

  if is_stripped {
    @stripped.add(hold)
    @strays.swap_remove(hold)
  } else if not @finds.has(hold) {
    @stripped.swap_remove(hold)
  }
}

proof fn tally_follows_one_hold(before: Ledger, after: Ledger, hold: Hold) {
  require every other: Hold { other == hold or after.status(other) == before.status(other) }
  claim after.tally(Hold.all).found - Int(after.status(hold) == :found)
    == before.tally(Hold.all).found - Int(before.status(hold) == :found)
  claim after.tally(Hold.all).missing - Int(after.status(hold) == :missing)
    == before.tally(Hold.all).missing - Int(before.status(hold) == :missing)

  collection.listed_once(hold)

  count_differs_at(Hold.all, Int(hold), it => before.finds.has(it), it => after.finds.has(it))
  count_differs_at(
    Hold.all,
    Int(hold),
    it => before.stripped.has(it) and not before.finds.has(it),
    it => after.stripped.has(it) and not after.finds.has(it),
  )
}
