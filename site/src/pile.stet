// The state of the pile. The real one is saved in the browser and shared by its tabs. During
// practice, one that only this tab has stands in for it.
import json
import storage
import widgets/toasts
import ./collection { Hold }
import ./ledger { Ledger }
import ./practice_pile { PracticePile }
import ./walls { Wall }

// Earlier versions of the page saved here. It's only read, and stands in until the first save.
live legacy = storage.slot("ledger", Ledger(Wall.cave.holds()))

// The default isn't a pile, since a slot won't write its default over a damaged save.
live saved = storage.slot<Ledger?>(
  "ledger",
  none,
  from_text: read_save,
  area: :unsent,
  on.outside_change: if not @is_practicing { offer_undo.stop() },
)

// A save of "null" is damaged, though JSON would read it as none.
fn read_save(text: Str) -> Ledger?? { some(some(try json.try_decode<Ledger>(text))) }

live real = @saved.value else @legacy.value
var practice: PracticePile? = none

pub live is_practicing = @practice is not none
pub live practice_hold = @practice?.in_hand
pub live ledger = @practice?.ledger else @real
pub live is_unreadable = @saved.is_unreadable or (@saved.value is none and @legacy.is_unreadable)
pub live has_legacy_pile = @legacy.found is not none
pub live pool = @ledger.pool()
pub live tally = @ledger.tally(Hold.all)

// These two read the save again, since this tab may not have heard yet of another's changes.
pub fn start_practice() {
  offer_undo.stop()
  @saved.read_again()
  @practice = PracticePile(@real, draw())
}

pub fn stop_practice() {
  offer_undo.stop()
  @saved.read_again()
  @practice = none
}

fn draw() -> Size { Random.below(1_000_000) }

type Refused {}

// If `make_change` returns false, so does this, and nothing is saved.
fn change_saved(make_change: pure fn(edit Ledger) -> Bool) -> ignorable Bool {
  if @is_practicing { panic("practice mustn't change the real pile") }
  stand_in = @legacy.value
  @saved.change(it => {
    var changed = it else stand_in
    if not make_change(edit changed) { fail Refused {} }  // Failing keeps the slot from saving.
    it = changed
  }) catch Refused(_) {
    return false
  }

  true
}

// Starts a new pile unless that would lose work. It goes by what's saved and not by what's showing,
// since this tab may not have heard yet of a hold that another has crated.
pub fn restart(holds: [Hold]) -> Bool { change_saved(it => it.restart(holds)) }

// Starts a new pile, whatever is crated, unless the saved one has changed since it was `agreed` to.
pub fn start_over(agreed: Ledger, holds: [Hold]) -> Bool {
  offer_undo.stop()
  change_saved(it => it.start_over(agreed, holds))
}

pub fn set_stripped(holds: [Hold], is_stripped: Bool) {
  change_saved(it => {
    for hold in holds { it.set_stripped(hold, is_stripped) }
    true
  })
}

pub fn confirm(hold: Hold, questions: u8) {
  is_new = if edit @practice is some(practice) {
    practice.crate(hold, questions, draw())
  } else {
    change_saved(it => it.crate(hold, questions))
  }

  if is_new { offer_undo(hold) }
}

pub fn undo(hold: Hold) {
  offer_undo.stop()
  uncrate(hold)
}

fn uncrate(hold: Hold) {
  if edit @practice is some(practice) {
    practice.undo(hold)
  } else {
    change_saved(it => {
      it.undo(hold)
      true
    })
  }

  place = if @pool.has(hold) { "back in the pile" } else { "no longer listed as off the wall" }
  toasts.show("{hold.title()} is {place}.", duration: 3s)
}

action offer_undo(hold: Hold) {
  restart if running

  notice = "{hold.title()} goes in crate {hold.set.crate}."
  if await toasts.show_with_button(notice, "Undo") { uncrate(hold) }
}
