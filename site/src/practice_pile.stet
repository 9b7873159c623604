// A pile to practice on, and the hold that has been handed over from it. Each `draw` here is a
// random number, which picks the next hold.
import ./collection { Hold }
import ./ledger { Ledger, Status }

pub type PracticePile { pub readonly ledger: Ledger, pub readonly in_hand: Hold? }
  // One of the missing holds is in hand, for as long as any is missing.
  claim match @in_hand {
    some(hold) => @ledger.pool().has(hold)
    none => @ledger.pool().is_empty()
  }

pub fn PracticePile.new(real: Ledger, draw: Size) -> PracticePile {
  claim every hold: Hold {
    result.ledger.status(hold)
      == if real.status(hold) == :missing { Status.missing } else { Status.elsewhere }
  }

  fresh = Ledger(real.pool())
  PracticePile { ledger: fresh, in_hand: pick(fresh.pool(), draw) }
}

// Returns false if the hold was crated already.
pub fn PracticePile.crate(edit self, hold: Hold, questions: u8, draw: Size) -> Bool {
  claim result == ((old @ledger).status(hold) != :found)
  claim every other: Hold {
    @ledger.status(other) == if other == hold { Status.found } else { (old @ledger).status(other) }
  }

  // Like a real hold, the one in hand stays there if another is confirmed by mistake.
  claim old @in_hand == hold or @in_hand == old @in_hand

  is_new = @ledger.crate(hold, questions)
  if @in_hand == hold { @in_hand = pick(@ledger.pool(), draw) }
  is_new
}

pub fn PracticePile.undo(edit self, hold: Hold) {
  claim @ledger.status(hold) != :found
  claim every other: Hold {
    other == hold or @ledger.status(other) == (old @ledger).status(other)
  }

  claim old @in_hand is none or @in_hand == old @in_hand

  @ledger.undo(hold)
  if @in_hand is none and @ledger.pool().has(hold) { @in_hand = hold }
}

fn pick(pool: [Hold], draw: Size) -> Hold? {
  if pool.is_empty() { none } else { pool[draw % pool.size] }
}
