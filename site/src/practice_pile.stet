// A pile to practice on, and the hold that has been handed over from it. Each `draw` here is a
// random number, which picks the next hold.
import ./collection { Hold, HoldId }
import ./ledger { Status }
import ./stock { Stock }

pub type PracticePile { pub readonly stock: Stock, pub readonly in_hand: Hold? }
  // One of the missing holds is in hand, for as long as any is missing.
  claim match @in_hand {
    some(hold) => @stock.pool().has(hold)
    none => @stock.pool().is_empty()
  }
  // Practice keeps the gym that it started with.
  claim every method { @stock.gym == old @stock.gym }

pub fn PracticePile.new(real: Stock, draw: Size) -> PracticePile {
  claim result.stock.gym == real.gym
  claim every hold in real.gym.holds {
    result.stock.ledger.status(hold.id)
      == if real.ledger.status(hold.id) == :missing { Status.missing } else { Status.elsewhere }
  }

  fresh = Stock(real.gym, real.pool())
  PracticePile { stock: fresh, in_hand: pick(fresh.pool(), draw) }
}

// Returns false if the hold was crated already.
pub fn PracticePile.crate(edit self, hold: Hold, questions: u8, draw: Size) -> Bool {
  spec counted = (old @stock).counted_for(hold)

  require @stock.gym.holds.has(hold)
  claim result == ((old @stock.ledger).status(hold.id) != :found)
  claim every other: HoldId {
    @stock.ledger.status(other)
      == if other == counted.id { Status.found } else { (old @stock.ledger).status(other) }
  }

  // Like a real hold, the one in hand stays there if another is confirmed by mistake.
  claim ((old @in_hand) is some(held) and held.is_twin_of(hold)) or @in_hand == old @in_hand

  prove @stock.gym.hold(hold.id) == hold
  is_new = @stock.crate(hold.id, questions)

  // The key may name a twin of the hold in hand, which does as well.
  if is_new and @in_hand is some(held) and held.is_twin_of(hold) {
    @in_hand = pick(@stock.pool(), draw)
  }

  is_new
}

pub fn PracticePile.undo(edit self, hold: Hold) {
  claim @stock.ledger.status(hold.id) != :found
  claim every other: HoldId {
    other == hold.id or @stock.ledger.status(other) == (old @stock.ledger).status(other)
  }

  claim old @in_hand is none or @in_hand == old @in_hand

  @stock.undo(hold.id)
  if @in_hand is none { @in_hand = @stock.pool().first() }
}

fn pick(pool: [Hold], draw: Size) -> Hold? {
  if pool.is_empty() { none } else { pool[draw % pool.size] }
}
