// Puts the state of the sets into words.
import ./collection { Hold, HoldSet }
import ./ledger { Ledger }

pub fn headline(ledger: Ledger) -> Text {
  if ledger.stripped_sets().is_empty() { return "Nothing came off the wall." }
  match ledger.incomplete_sets().size {
    0 => "Every set is complete."
    1 => "1 set is incomplete."
    count => "{count} sets are incomplete."
  }
}

pub fn missing_from(set: HoldSet, ledger: Ledger) -> Text {
  ledger.pool().filter(hold => hold.set == set).map(hold => hold.title()).join(", ")
}

// A note to send to whoever goes looking under the mats.
pub fn note(ledger: Ledger) -> Text {
  tally = ledger.tally(Hold.all)
  var lines: List<Text> = [
    headline(ledger),
    "{tally.found} found + {tally.missing} missing = {tally.off_the_wall} off the wall",
  ]
  for set in ledger.incomplete_sets() {
    lines.push("Crate {set.crate}, {set.title()}, is missing {missing_from(set, ledger)}")
  }

  lines.join("\n")
}
