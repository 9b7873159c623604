// Puts the state of the sets into words.
import ./collection { HoldSet }
import ./stock { Stock }

pub fn headline(stock: Stock) -> Text {
  if stock.ledger.stripped_sets(stock.gym).is_empty() { return "Nothing came off the wall." }
  match stock.ledger.incomplete_sets(stock.gym).size {
    0 => "Every set is complete."
    1 => "1 set is incomplete."
    count => "{count} sets are incomplete."
  }
}

pub fn missing_from(set: HoldSet, stock: Stock) -> Text {
  stock.pool().filter(hold => hold.set == set).map(hold => hold.name).join(", ")
}

// A note to send to whoever goes looking under the mats.
pub fn note(stock: Stock) -> Text {
  tally = stock.ledger.tally(stock.gym.holds)
  var lines: List<Text> = [
    headline(stock),
    "{tally.found} found + {tally.missing} missing = {tally.off_the_wall} off the wall",
  ]
  for set in stock.ledger.incomplete_sets(stock.gym) {
    lines.push("Crate {set.crate}, {set.name}, is missing {missing_from(set, stock)}")
  }

  lines.join("\n")
}
