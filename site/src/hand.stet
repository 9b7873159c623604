// The state of the one hold that the setter has picked up. Where the key has got to follows from
// his steps and from the gym and its pile, so it stays right when those change partway through.
import storage
import ./collection { Hold, HoldId }
import ./key { Reply }
import ./pile
import ./prompt { Prompt }
import ./screens
import ./trail { Step, Trail }

// This is read only as the page opens, so that no other tab can change a hold or practice partway.
live saved_color_first = storage.slot("color-first", false, shows_notice: false)

var taken = Trail(@saved_color_first.value)
live trail = @taken.as_of(pile.gym)

pub live is_color_first = @taken.is_color_first
pub live prompts = Prompt.list(@is_color_first)
pub live is_color_first_unsaved = @saved_color_first.has_failed
pub live steps = @trail.steps
pub live replies = @trail.replies()
pub live is_widened = @trail.is_widened()
pub live pool = @trail.pool(pile.stock)
pub live candidates = @trail.candidates(pile.stock)
pub live near_matches = @trail.near_matches(pile.stock)
pub live stage = @trail.stage(pile.stock)
pub live sets_feel_alike = @stage == :undecided and key.sets_feel_alike(@candidates)

pub fn reply(given: Reply) { take_step(:replied(given)) }

pub fn widen() { take_step(:widened) }

// The pool may have been emptied from elsewhere, partway through the answers for another hold.
pub fn pick_up_leftover() {
  clear_answers()
  widen()
}

pub fn point_at(hold: Hold) { take_step(:pointed(hold)) }

fn take_step(step: Step) {
  @taken = @trail
  @taken.add(step)
  show_next()
}

// Takes back every step after the first `count`.
pub fn rewind(count: Int) {
  @taken = @trail
  @taken.rewind(count)
  show_next()
}

pub fn back() {
  @taken = @trail
  @taken.back()
  show_next()
}

pub fn clear_answers() { rewind(0) }

// An Undo can hand over a practice hold partway through the answers for a leftover.
task take_practice_hold {
  run while pile.practice_hold is not none
  restart on pile.practice_hold

  clear_answers()
  Window.scroll_into_view("practice-hold")
}

pub fn stop_practice() {
  pile.stop_practice()
  @taken = Trail(@is_color_first)
}

pub fn set_color_first(is_color_first: Bool) {
  if pile.is_practicing { panic("practice mustn't save anything") }
  @saved_color_first.set(is_color_first)
  @taken = Trail(is_color_first)
}

const double_press_ms = 500.0

// The verdict that's showing, as its hold and whether that's in the practice pile.
live verdict: (HoldId, Bool)? = if screens.current == :sorting and @stage is :identified(hold) {
  (hold.id, pile.is_practicing)
} else {
  none
}

// A verdict that a confirmation led straight to, so that a double press would crate it unseen.
data Sequel { verdict: (HoldId, Bool), pressed_at: F64, was_too_quick: Bool = false }

var sequel: Sequel? = none

pub live follows_a_confirmation = @sequel is not none
pub live was_too_quick = @sequel?.was_too_quick else false

task forget_sequel {
  run while @sequel is some(it) and @verdict != it.verdict

  @sequel = none
}

// `pressed_at` is the event's own time, since a busy page may hear a double press late.
pub fn confirm(hold: Hold, pressed_at: F64) {
  if @sequel is some(last) and pressed_at - last.pressed_at <= double_press_ms {
    @sequel = Sequel { ..last, pressed_at, was_too_quick: true }
    return
  }

  pile.crate(hold, u8(key.questions_asked(@replies)))

  // While he counts off twins, scrolling would take the button from under his finger.
  if @steps.is_empty() and @verdict is not none { Window.focus("headline") } else { clear_answers() }
  @sequel = @verdict.map(next => Sequel { verdict: next, pressed_at })
}

// The button that was pressed has usually gone, and a screen reader should read what came next.
fn show_next() {
  Window.focus("headline")
  Window.scroll_into_view("trail")
}
