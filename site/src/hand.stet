// The state of the one hold that the setter has picked up. Where the key has got to follows from
// his steps and from the gym and its pile, so it stays right when those change partway through.
import ./collection { Hold }
import ./color_box
import ./key { Reply }
import ./pile
import ./prompt { Prompt }
import ./trail { Trail }

// The saved box is read only as the page opens, so that no other tab can change a hold or practice
// partway.
var taken = Trail(color_box.is_saved_ticked)
live trail = @taken.as_of(pile.gym)

pub live is_color_first = @taken.is_color_first
pub live prompts = Prompt.list(@is_color_first)
pub live steps = @trail.steps
pub live replies = @trail.replies()
pub live is_widened = @trail.is_widened()
pub live pool = @trail.pool(pile.stock)
pub live candidates = @trail.candidates(pile.stock)
pub live near_matches = @trail.near_matches(pile.stock)
pub live stage = @trail.stage(pile.stock)
pub live sets_feel_alike = @stage == :undecided and key.sets_feel_alike(@candidates)

pub fn reply(given: Reply) { change_trail(it => it.add(:replied(given))) }

pub fn widen() { change_trail(it => it.add(:widened)) }

// The pool may have been emptied from elsewhere, partway through the answers for another hold.
pub fn pick_up_leftover() {
  clear_answers()
  widen()
}

pub fn point_at(hold: Hold) { change_trail(it => it.add(:pointed(hold))) }

// Takes back every step after the first `count`.
pub fn rewind(count: Int) { change_trail(it => it.rewind(count)) }

pub fn back() { change_trail(it => it.back()) }

pub fn clear_answers() { rewind(0) }

fn change_trail(make_change: fn(edit Trail)) {
  // The change is to the steps that he sees. Those that he took may include one whose hold has
  // since left the gym, and Back would then seem to do nothing.
  var changed = copy @trail
  make_change(edit changed)
  @taken = changed

  // The button that was pressed has usually gone, and a screen reader should read what came next.
  Window.focus("headline")
  Window.scroll_into_view("trail")
}

// Puts the hold in its crate, and goes on to the next.
pub fn crate(hold: Hold) {
  pile.crate(hold, u8(key.questions_asked(@replies)))

  // While he counts off twins, scrolling would take the button from under his finger.
  is_counting_off = @steps.is_empty() and @stage is :identified(_)
  if is_counting_off { Window.focus("headline") } else { clear_answers() }
}

// An Undo can hand over a practice hold partway through the answers for a leftover.
task take_practice_hold {
  run while pile.practice_hold is not none
  restart on pile.practice_hold

  clear_answers()
  Window.scroll_into_view("practice-hold")
}

pub fn stop_practice() {
  pile.stop_practice()
  @taken = Trail(@is_color_first)
}

pub fn set_color_first(is_color_first: Bool) {
  color_box.save(is_color_first)
  @taken = Trail(is_color_first)
}
