// The state of the gym and its pile. The real ones are saved in the browser and shared by its tabs.
// During practice, a copy that only this tab has stands in for them.
import storage
import widgets/toasts
import ./collection { Hold }
import ./earlier_saves
import ./gym { Gym }
import ./ledger { Ledger }
import ./practice_pile { PracticePile }
import ./revision { Revision }
import ./save { Save }
import ./stock { Source, Stock }

// The default isn't a gym, since a slot won't write its default over a damaged save.
live saved = storage.slot<Save?>(
  "gym",
  none,
  from_text: read_save,
  area: :unsent,
  shows_notice: false,
  on.outside_change: if not @is_practicing { offer_undo.stop() },
)

// A save of "null" is damaged, though JSON would read it as none.
fn read_save(text: Str) -> Save?? { some(some(try Save.read(text))) }

live real = @saved.value.map(it => it.stock()) else earlier_saves.stand_in.stock()
var practice: PracticePile? = none

pub live is_practicing = @practice is not none
pub live practice_hold = @practice?.in_hand
pub live stock = @practice?.stock else @real
pub live gym = @stock.gym
pub live ledger = @stock.ledger
pub live pool = @stock.pool()
pub live tally = @ledger.tally(@gym.holds)
pub live crated = @ledger.finds.keys().filter_map(id => @gym.hold(id))

// Each save writes the whole gym and pile, so one that succeeds makes up for all that failed.
pub live has_unsaved_work = @saved.has_failed

pub live damage_warning: Text? = warn_of_damage()

fn warn_of_damage() -> Text? {
  if @saved.value is some(it) {
    return if it.pile is none {
      "The saved pile couldn't be read, so this is a blank one."
    } else {
      none
    }
  }

  pile = earlier_saves.stand_in.description()
  if @saved.is_unreadable {
    "The saved gym couldn't be read, so this is the invented gym, and its pile is {pile}."
  } else if earlier_saves.is_damaged {
    "The saved pile couldn't be read, so this is {pile}."
  } else {
    none
  }
}

// This tab may not have heard yet of another's changes.
pub fn catch_up() {
  earlier_saves.catch_up()
  @saved.read_again()
}

pub fn start_practice() {
  offer_undo.stop()
  catch_up()
  @practice = PracticePile(@real, draw())
}

pub fn stop_practice() {
  offer_undo.stop()
  catch_up()
  @practice = none
}

fn draw() -> Size { Random.below(1_000_000) }

type Refused {}

// If `make_change` returns false or fails, so does this, and nothing is saved.
fn change_saved<E>(make_change: pure fn(edit Stock) -> Bool fails E) -> ignorable Bool fails E {
  if @is_practicing { panic("practice mustn't change the real pile") }
  earlier_saves.catch_up()
  stand_in = earlier_saves.stand_in
  @saved.change(it => {
    var changed = it.map(latest => latest.stock()) else stand_in.stock()
    if not make_change(edit changed) { fail Refused {} }  // Failing keeps the slot from saving.
    it = Save.of(changed)
  }) catch Refused(_) {
    return false
  }

  true
}

// Starts a new pile unless that would lose work. It goes by what's saved and not by what's showing,
// since this tab may not have heard yet of a hold that another has crated.
pub fn start_pile_without_loss(source: Source) -> Bool {
  change_saved(it => it.start_pile_without_loss(source))
}

// Starts a new pile, whatever is crated, unless the saved one has changed since it was `agreed` to.
pub fn start_pile_as_agreed(agreed: Ledger, source: Source) -> Bool {
  offer_undo.stop()
  change_saved(it => it.start_pile_as_agreed(agreed, source))
}

pub fn set_stripped(holds: [Hold], is_stripped: Bool) {
  change_saved(it => {
    for hold in holds { it.set_stripped(hold.id, is_stripped) }
    true
  })
}

// Fails as `revise` would, but changes nothing.
pub fn rehearse(revision: Revision) {
  catch_up()
  var trial = copy @real
  trial.revise(revision)
}

pub fn revise(revision: Revision) {
  change_saved(it => {
    it.revise(revision)
    true
  })

  offer_undo.stop()  // It names a hold and a crate, which may just have changed.
}

// Replaces the gym and its pile, unless either has changed since they were `agreed` to.
pub fn replace_gym(agreed: Stock, replacement: Gym) -> Bool {
  offer_undo.stop()
  change_saved(it => it.replace_gym(agreed, replacement))
}

pub fn crate(hold: Hold, questions: u8) {
  is_new = if edit @practice is some(practice) {
    practice.crate(hold, questions, draw())
  } else {
    change_saved(it => it.crate(hold.id, questions))
  }

  if is_new {
    offer_undo(@crated.last() else panic("a hold has just been crated"))
  } else if not @gym.has(hold.id) {
    toasts.show("That hold is no longer in the gym.", kind: :warning)
  }
}

// The toast's own Undo doesn't come this way, since it ends the offer by itself.
pub fn undo_from_list(hold: Hold) {
  offer_undo.stop()
  undo(hold)
}

fn undo(hold: Hold) {
  if edit @practice is some(practice) {
    practice.undo(hold)
  } else {
    change_saved(it => {
      it.undo(hold.id)
      true
    })
  }

  place = if @ledger.status(hold.id) == :missing {
    "back in the pile"
  } else {
    "no longer listed as off the wall"
  }

  toasts.show("{hold.name} is {place}.", duration: 3s)
}

action offer_undo(hold: Hold) {
  restart if running

  notice = "{hold.name} goes in crate {hold.set.crate}."
  if await toasts.show_with_button(notice, "Undo") { undo(hold) }
}
