// The state of the one hold that the setter has picked up. Only his steps are stored. The rest
// follows from them and from the pile, so it stays right when the pile changes partway through.
import ./collection { Hold }
import ./features { Question }
import ./key { Reply }
import ./pile

// `widened` opens the search to the whole collection, and `pointed` picks a hold out by eye.
pub type Step = replied(Reply) | widened | pointed(Hold)

pub type Stage = asking(Question) | identified(Hold) | undecided | nothing_fits | empty_pool

pub var steps: List<Step> = []

pub live replies =
  @steps.filter_map(step => if step is :replied(given) { some(given) } else { none })

pub live is_widened = @steps.has(:widened)
pub live pool = if @is_widened { Hold.all.list() } else { pile.pool }
pub live candidates = key.candidates(@pool, @replies)

pub live stage: Stage = if @steps.last() is some(:pointed(hold)) {
  :identified(hold)
} else if key.next_question(@pool, @replies) is some(question) {
  :asking(question)
} else {
  match @candidates {
    [] => if @pool.is_empty() { :empty_pool } else { :nothing_fits }
    [hold] => :identified(hold)
    else => :undecided
  }
}

pub fn reply(given: Reply) { take_step(:replied(given)) }

pub fn widen() { take_step(:widened) }

// The pool may have been emptied from elsewhere, partway through the answers for another hold.
pub fn pick_up_leftover() {
  put_down()
  widen()
}

pub fn point_at(hold: Hold) { take_step(:pointed(hold)) }

fn take_step(step: Step) {
  // Going on from a hold that was pointed at means that it was the wrong one.
  @steps.retain(earlier => earlier is not :pointed(_))
  @steps.push(step)
  show_next()
}

// Takes back every step after the first `count`.
pub fn rewind(count: Int) {
  @steps.truncate(count)
  show_next()
}

pub fn back() { rewind(max(@steps.size - 1, 0)) }

pub fn put_down() { rewind(0) }

pub fn confirm(hold: Hold) {
  pile.confirm(hold, u8(key.questions_asked(@replies)))
  put_down()
}

// The button that was pressed has usually gone, and a screen reader should read what came next.
fn show_next() {
  Window.focus("headline")
  Window.scroll_into_view("trail")
}
