// The state of the pile, which is saved in the browser and shared by its tabs.
import storage
import widgets/toasts
import ./collection { Hold }
import ./ledger { Ledger }
import ./walls { Wall }

// Earlier versions of the page saved here. It's only read, and stands in until the first save.
live legacy = storage.slot("ledger", Ledger(Wall.cave.holds()))

live saved =
  storage.slot("ledger", @legacy.value, area: :unsent, on.outside_change: offer_undo.stop())

pub live ledger = @saved.value
pub live is_unreadable = @saved.is_unreadable or (@saved.found is none and @legacy.is_unreadable)
pub live has_legacy_pile = @legacy.found is not none
pub live pool = @ledger.pool()
pub live tally = @ledger.tally(Hold.all)

// Starts a new pile unless that would lose work. It goes by what's saved and not by what's showing,
// since this tab may not have heard yet of a hold that another has crated.
pub fn restart(holds: [Hold]) -> Bool { @saved.change(it => it.restart(holds)) }

// Starts a new pile, whatever is crated, unless the saved one has changed since it was `agreed` to.
pub fn start_over(agreed: Ledger, holds: [Hold]) -> Bool {
  offer_undo.stop()
  @saved.change(it => it.start_over(agreed, holds))
}

pub fn set_stripped(holds: [Hold], is_stripped: Bool) {
  @saved.change(it => for hold in holds { it.set_stripped(hold, is_stripped) })
}

pub fn confirm(hold: Hold, questions: u8) {
  is_new = @saved.change(it => it.crate(hold, questions))
  if is_new { offer_undo(hold) }
}

pub fn undo(hold: Hold) {
  offer_undo.stop()
  uncrate(hold)
}

fn uncrate(hold: Hold) {
  @saved.change(it => it.undo(hold))
  place = if @pool.has(hold) { "back in the pile" } else { "no longer listed as off the wall" }
  toasts.show("{hold.title()} is {place}.", duration: 3s)
}

action offer_undo(hold: Hold) {
  restart if running

  notice = "{hold.title()} goes in crate {hold.set.crate}."
  if await toasts.show_with_button(notice, "Undo") { uncrate(hold) }
}
