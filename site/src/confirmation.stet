// The setter's yes to a verdict, and the half-second rule that guards it.
//
// Among twins, or for the last hold, one confirmation leads straight to the next verdict, so a
// double press would crate a hold that he hasn't seen. Such a verdict is guarded: it refuses any
// press that comes within half a second of the one before, whether or not that one counted.
import ./collection { Hold, HoldId }
import ./hand
import ./pile
import ./screens

const double_press_ms = 500.0

// The same hold can be named in practice and then for real, and those are different verdicts.
data VerdictId { hold: HoldId, is_practice: Bool }

data Guard { verdict: VerdictId, last_press_at: F64, has_refused: Bool = false }

live showing: VerdictId? = if screens.current == :sorting and hand.stage is :identified(hold) {
  VerdictId { hold: hold.id, is_practice: pile.is_practicing }
} else {
  none
}

var guard: Guard? = none

pub live is_guarded = @guard is not none
pub live was_too_quick = @guard?.has_refused else false

// `pressed_at` is the event's own time, since a busy page may hear a double press late.
pub fn press(hold: Hold, pressed_at: F64) {
  if @guard is some(guard) and pressed_at - guard.last_press_at <= double_press_ms {
    @guard = Guard { ..guard, last_press_at: pressed_at, has_refused: true }
  } else {
    hand.crate(hold)
    @guard = @showing.map(next => Guard { verdict: next, last_press_at: pressed_at })
  }
}

// A guard goes with its verdict, and doesn't return if that verdict does.
task drop_guard {
  run while @guard is some(guard) and @showing != guard.verdict

  @guard = none
}
