// The state of the pile.
import ./ledger { Ledger }
import ./walls { Wall }

pub var ledger = Ledger(Wall.cave.holds())
pub live pool = @ledger.pool()
