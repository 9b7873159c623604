// The record of what came off the wall, and which of those holds have been confirmed.
import json { Json }
import ./collection { Hold, HoldSet }

pub type Ledger {
  stripped: Set<Hold>,
  // The confirmed holds, oldest first, each with the number of questions that it took.
  pub readonly finds: Map<Hold, u8>,
}
  claim every hold, _ in @finds { @stripped.has(hold) }

pub Ledger is Json

// A hold is `elsewhere` if it isn't listed as having come off the wall.
pub type Status = missing | found | elsewhere

pub type Tally {
  pub readonly found: Int,
  pub readonly missing: Int,
  pub readonly off_the_wall: Int,
}
  claim @found + @missing == @off_the_wall

pub fn Ledger.new(stripped: [Hold]) -> Ledger {
  claim every hold: Hold {
    result.status(hold) == if stripped.has(hold) { Status.missing } else { Status.elsewhere }
  }

  Ledger { stripped: Set.of(stripped), finds: Map() }
}

pub fn Ledger.status(self, hold: Hold) -> Status {
  if @finds.has(hold) { :found } else if @stripped.has(hold) { :missing } else { :elsewhere }
}

// The holds that the key chooses among.
pub fn Ledger.pool(self) -> List<Hold> {
  claim every hold: Hold {
    result.has(hold) == (@stripped.has(hold) and not @finds.has(hold))
  }

  prove every hold: Hold { Hold.all.has(hold) }
  Hold.all.filter(hold => @status(hold) == :missing)
}

// Counts some part of the collection, such as one set. Each figure is counted by itself.
pub fn Ledger.tally(self, holds: [Hold]) -> Tally {
  claim result.found == holds.count(hold => @finds.has(hold))
  claim result.missing == holds.count(hold => @stripped.has(hold) and not @finds.has(hold))
  claim result.off_the_wall == holds.count(hold => @status(hold) != :elsewhere)

  Tally {
    found: holds.count(hold => @status(hold) == :found),
    missing: holds.count(hold => @status(hold) == :missing),
    off_the_wall: holds.count(hold => @stripped.has(hold)),
  }
}

pub fn Ledger.stripped_sets(self) -> List<HoldSet> {
  HoldSet.all.filter(set => @stripped.any(hold => hold.set == set))
}

pub fn Ledger.incomplete_sets(self) -> List<HoldSet> {
  claim every set: HoldSet {
    result.has(set) == any hold: Hold {
      hold.set == set and @stripped.has(hold) and not @finds.has(hold)
    }
  }

  missing = @pool()
  HoldSet.all.filter(set => missing.any(hold => hold.set == set))
}

// Takes a hold out of the pool. Returns false, and changes nothing, if it wasn't there.
pub fn Ledger.confirm(edit self, hold: Hold, questions: u8) -> Bool {
  claim result == (old @status(hold) == :missing)
  claim if result { @finds.get(hold) == questions } else { identical(self, old self) }
  claim @stripped == old @stripped
  claim every other: Hold {
    other == hold or @finds.get(other) == (old @finds).get(other)
  }

  if @status(hold) != :missing { return false }
  @finds[hold] = questions
  true
}

pub fn Ledger.undo(edit self, hold: Hold) {
  claim not @finds.has(hold)
  claim @stripped == old @stripped
  claim every other: Hold {
    other == hold or @finds.get(other) == (old @finds).get(other)
  }

  // Seen from the pool, the hold comes back and nothing else comes or goes.
  claim if (old @finds).has(hold) { @pool().has(hold) }
  claim every other: Hold {
    other == hold or @pool().has(other) == (old self).pool().has(other)
  }

  @finds.retain((other, _) => other != hold)
}

// Corrects the list of what came off the wall. A hold that's been found can't be struck off it.
pub fn Ledger.set_stripped(edit self, hold: Hold, is_stripped: Bool) {
  claim identical(@finds, old @finds)
  claim @stripped.has(hold) == (is_stripped or @finds.has(hold))
  claim every other: Hold {
    other == hold or @stripped.has(other) == (old @stripped).has(other)
  }

  if is_stripped {
    @stripped.add(hold)
  } else if not @finds.has(hold) {
    @stripped.swap_remove(hold)
  }
}
