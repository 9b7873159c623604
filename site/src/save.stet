// What the browser keeps: the gym and its pile, in one text, so that they can't be saved apart.
import json { Json }
import ./ledger { Ledger }
import ./listing { Listing }
import ./stock { Stock }

// `pile` is none if it was damaged.
pub type Save { gym: Listing, pub readonly pile: Ledger? }

pub Save is Json

data GymAlone is Json { gym: Listing }

pub fn Save.of(stock: Stock) -> Save {
  claim if result.stock() returns restored { restored == stock }

  Save { gym: Listing.of(stock.gym), pile: stock.ledger }
}

// A gym takes hours to type, so a damaged pile doesn't take it along.
pub fn Save.read(text: Str) -> Save? {
  whole = json.try_decode<Save>(text)
  listed = whole?.gym else (try json.try_decode<GymAlone>(text)).gym
  gym = listed.gym() catch _ { return none }
  if whole?.pile is some(pile) and Stock.of(gym, pile) is not none { return whole }
  Save { gym: listed, pile: none }
}

pub fn Save.stock(self) -> Stock {
  gym = @gym.gym() catch _ { panic("a save's gym was checked as it was read") }
  pile = @pile else return Stock(gym, [])
  Stock.of(gym, pile) else panic("a save's pile was checked as it was read")
}
