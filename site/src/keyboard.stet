// The keys that work while sorting, so that one hand can stay on the hold.
import widgets/shortcuts { Command, Keys }
import ./collection { Hold }
import ./confirmation
import ./hand
import ./key { Reply }
import ./pile
import ./prompt { Answer }
import ./screens

type Move = reply(Reply) | confirm(Hold) | back

const digits: List<Keys> = ["1", "2", "3", "4", "5", "6", "7", "8", "9"]

var listener = shortcuts.Listener()

pub fn press(event: KeyEvent) {
  // A key that's held down would answer questions that nobody has read.
  if screens.current != :sorting or event.repeat { return }
  move = @listener.press(event, commands()) else return
  match move {
    :reply(reply) => hand.reply(reply)
    :confirm(hold) => confirmation.press(hold, event.time_stamp)
    :back => hand.back()
  }
}

// A tenth answer has no key, since 0 is "Can't tell".
pub fn key_for(answer: Answer) -> Keys? {
  digits.get(try answer.prompt().answers(pile.gym).find(answer))
}

fn commands() -> List<Command<Move>> {
  var list: List<Command<Move>> = [Command { id: Move.back, label: "Back", keys: "backspace" }]
  if hand.stage is :asking(prompt) {
    for answer in prompt.answers(pile.gym) {
      keys = key_for(answer) else continue
      list.push(Command { id: Move.reply(:answered(answer)), label: answer.label(), keys })
    }

    list.push(Command { id: Move.reply(:cant_tell(prompt)), label: "Can't tell", keys: "0" })
  } else if hand.stage is :identified(hold) {
    list.push(Command { id: Move.confirm(hold), label: "Yes, crate it", keys: "y" })
    list.push(Command { id: Move.reply(:not_this(hold)), label: "Not this one", keys: "n" })
  }

  list
}
