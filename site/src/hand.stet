// The state of the one hold that the setter has picked up.
import ./collection { Hold }
import ./key { Reply }
import ./pile

pub var replies: List<Reply> = []

pub live candidates = key.candidates(pile.pool, @replies)
pub live question = key.next_question(pile.pool, @replies)

pub fn reply(given: Reply) {
  @replies.push(given)
  focus_headline()
}

// Takes back every reply after the first `count`.
pub fn rewind(count: Int) {
  @replies.truncate(count)
  focus_headline()
}

pub fn back() { rewind(max(@replies.size - 1, 0)) }

pub fn put_down() { rewind(0) }

pub fn confirm(hold: Hold) {
  pile.confirm(hold, u8(key.questions_asked(@replies)))
  put_down()
}

// The button that was pressed has usually gone, and a screen reader should read what came next.
fn focus_headline() { Window.focus("headline") }
