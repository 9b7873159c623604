// The piles that two earlier versions of the page saved, while there was only the invented gym.
// They're never written. One matters only while today's save is absent or can't be read.
import json { Json }
import storage
import ./invented { Piece, first_wall, invented_gym }
import ./ledger { Ledger }
import ./stock { Stock }

// Both versions saved this shape, under one name but in different areas.
type EarlierLedger { stripped: Set<Piece>, finds: Map<Piece, u8>, strays: Set<Piece> = Set() }
  claim every hold, _ in @finds { @stripped.has(hold) }
  claim every hold in @strays { @finds.has(hold) }

EarlierLedger is Json

fn EarlierLedger.new() -> EarlierLedger { EarlierLedger { stripped: Set(), finds: Map() } }

fn EarlierLedger.by_id(self) -> Ledger {
  Ledger.restored(
    Set.of(@stripped.map(piece => Text(piece.name))),
    Map.of(@finds.keys(), piece => (Text(piece.name), @finds[piece])),
    @strays.map(piece => Text(piece.name)),
  )
}

live first_version = storage.slot("ledger", EarlierLedger())
live second_version = storage.slot("ledger", EarlierLedger(), area: :unsent)

// What the page goes on with in place of today's save: an earlier pile, or failing that a fresh
// one.
pub type StandIn { earlier: EarlierLedger? }

pub live stand_in = StandIn {
  earlier: if @second_version.found is none { @first_version.found } else { @second_version.found },
}

// Whether the newest that was saved can't be read.
pub live is_damaged =
  @second_version.is_unreadable or (@second_version.found is none and @first_version.is_unreadable)

pub fn catch_up() { @second_version.read_again() }

pub fn StandIn.stock(self) -> Stock {
  gym = invented_gym()
  earlier = @earlier else return Stock(gym, gym.holds_on(first_wall))
  Stock.of(gym, earlier.by_id()) else panic("an earlier pile has only invented holds")
}

// Which pile this is, for a warning.
pub fn StandIn.description(self) -> Text {
  if @earlier is none { "a fresh one from {first_wall}" } else { "an older one" }
}
