// A gym together with its pile. They change as one value, so that the pile never lists a hold that
// the gym doesn't have, even if a tab that has missed a change asks for it.
import ./collection { Hold, HoldId }
import ./gym { Gym }
import ./ledger { Ledger, Status }
import ./refusal { Refusal }
import ./revision { Revision }

pub type Stock { pub readonly gym: Gym, pub readonly ledger: Ledger }
  claim every id in @ledger.stripped { @gym.has(id) }
  // Sorting never changes the gym.
  claim every method except [revise, replace_gym] { @gym == old @gym }
  // No hold is made a stray while one of its twins is missing.
  claim every method {
    every hold in old @gym.holds {
      if (old @ledger).status(hold.id) == :elsewhere and @ledger.status(hold.id) == :found {
        every missing in (old self).pool() { not missing.is_twin_of(hold) }
      }
    }
  }

// What a new pile can start from.
pub type Source = wall(Text) | whole_gym | blank

pub fn Source.holds(self, gym: Gym) -> List<Hold> {
  claim every hold in result { gym.holds.has(hold) }

  match self {
    :wall(name) => gym.holds_on(name)
    :whole_gym => gym.holds
    :blank => []
  }
}

pub fn Stock.new(gym: Gym, stripped: [Hold]) -> Stock {
  proved require every hold in stripped { gym.holds.has(hold) }
  claim result.gym == gym and result.ledger == Ledger(stripped)

  Stock { gym, ledger: Ledger(stripped) }
}

// This is none if the ledger lists a hold that the gym doesn't have.
pub fn Stock.of(gym: Gym, ledger: Ledger) -> Stock? {
  if ledger.stripped.all(id => gym.has(id)) { Stock { gym, ledger } } else { none }
}

pub fn Stock.pool(self) -> List<Hold> { @ledger.pool(@gym) }

// Which of this hold's twins the key names.
pub fn Stock.twin_to_name(self, hold: Hold) -> Hold {
  claim result.is_twin_of(hold)
  claim if @gym.holds.has(hold) { result.set.color == hold.set.color }

  // While a twin is missing, confirming the one that's named never adds a stray or counts for
  // nothing.
  claim every twin in @pool() {
    if twin.is_twin_of(hold) { @pool().has(result) }
  }

  claim if @gym.holds.has(hold) {
    any at, named in @gym.holds {
      named == result and every other_at, other in @gym.holds {
        if other.is_twin_of(hold) { (@rank(named), at) <= (@rank(other), other_at) }
      }
    }
  }

  @first_twin(hold, :missing)
    else @first_twin(hold, :elsewhere)
    else @first_twin(hold, :found)
    else hold
}

// Which hold is named when this one's picture is pressed.
pub fn Stock.named_by_picture(self, hold: Hold) -> Hold {
  claim result.is_twin_of(hold)
  claim if @gym.holds.has(hold) {
    result
      == if any twin in @gym.holds { twin.is_twin_of(hold) and @rank(twin) < @rank(hold) } {
        @twin_to_name(hold)
      } else {
        hold
      }
  }

  named = @twin_to_name(hold)
  if @ledger.status(named.id) == @ledger.status(hold.id) { hold } else { named }
}

// Which hold a confirmation of this one crates. A verdict offers no stray while a twin is missing,
// but its tab may not have heard yet that one is.
pub fn Stock.counted_for(self, hold: Hold) -> Hold {
  claim result == hold
    or (@ledger.status(hold.id) == :elsewhere and result.is_twin_of(hold) and @pool().has(result))
  claim every missing in @pool() {
    if missing.is_twin_of(hold) { @ledger.status(result.id) != :elsewhere }
  }

  if @ledger.status(hold.id) == :elsewhere { @first_twin(hold, :missing) else hold } else { hold }
}

fn Stock.first_twin(self, hold: Hold, status: Status) -> Hold? {
  @gym.holds.first_where(other => other.is_twin_of(hold) and @ledger.status(other.id) == status)
}

spec fn Stock.rank(self, hold: Hold) -> Int {
  match @ledger.status(hold.id) {
    :missing => 0
    :elsewhere => 1
    :found => 2
  }
}

pub fn Stock.start_pile_without_loss(edit self, source: Source) -> Bool {
  @ledger.start_pile_without_loss(@gym, source.holds(@gym))
}

pub fn Stock.start_pile_as_agreed(edit self, agreed: Ledger, source: Source) -> Bool {
  @ledger.start_pile_as_agreed(agreed, source.holds(@gym))
}

pub fn Stock.set_stripped(edit self, hold: HoldId, is_stripped: Bool) {
  if @gym.has(hold) { @ledger.set_stripped(hold, is_stripped) }
}

// Returns false if the hold was crated already, or is no longer in the gym.
pub fn Stock.crate(edit self, id: HoldId, questions: u8) -> Bool {
  claim result == (@gym.has(id) and (old @ledger).status(id) != :found)
  claim if not result { identical(self, old self) }
  claim if result and @gym.hold(id) is some(hold) {
    counted = (old self).counted_for(hold).id
    @ledger.finds.keys() == (old @ledger).finds.keys() + [counted] and every other: HoldId {
      @ledger.status(other)
        == if other == counted { Status.found } else { (old @ledger).status(other) }
    }
  }

  hold = @gym.hold(id) else return false
  prove every other in @gym.holds { other.id != id or other == hold }
  @ledger.crate(@counted_for(hold).id, questions)
}

pub fn Stock.undo(edit self, hold: HoldId) { @ledger.undo(hold) }

pub fn Stock.revise(edit self, revision: Revision) {
  claim identical(@ledger, old @ledger)
  claim if fails { identical(self, old self) }

  // No hold that's found or missing goes from the gym, and a new one is neither.
  claim every hold in old @gym.holds { @gym.has(hold.id) or @ledger.status(hold.id) == :elsewhere }
  claim every hold in @gym.holds {
    (old @gym).has(hold.id) or @ledger.status(hold.id) == :elsewhere
  }

  revised = revision.apply(@gym)
  lost = @gym.holds.filter(hold => @ledger.stripped.has(hold.id) and not revised.has(hold.id))
  if not lost.is_empty() { fail Refusal.off_the_wall(lost.map(hold => hold.name)) }
  @gym = revised
}

// Returns false, and changes nothing, if this is no longer what the setter agreed to lose.
pub fn Stock.replace_gym(edit self, agreed: Stock, gym: Gym) -> Bool {
  claim result == (old self == agreed)
  claim if result { @gym == gym and @ledger.stripped.is_empty() } else { identical(self, old self) }

  if self != agreed { return false }
  self = Stock(gym, [])
  true
}

// The page's total agrees with the lists beside it: the crated holds, and those that the key
// offers.
pub proof fn total_matches_the_lists(stock: Stock) {
  claim stock.ledger.tally(stock.gym.holds).found == stock.ledger.finds.size
  claim stock.ledger.tally(stock.gym.holds).missing == stock.pool().size

  found = stock.gym.holds.filter(hold => stock.ledger.finds.has(hold.id))
  pigeonhole(found, hold => hold.id, stock.ledger.finds.keys())
  ids = found.map(hold => hold.id)
  prove every id in stock.ledger.finds.keys() {
    any hold in found { hold.id == id }
  }

  prove every hold in found { ids.has(hold.id) }
  pigeonhole(stock.ledger.finds.keys(), id => id, ids)
}
