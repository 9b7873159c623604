// The keys that work while sorting, so that one hand can stay on the hold.
import widgets/shortcuts { Command, Keys }
import ./collection { Color, Hold }
import ./features { Feature }
import ./hand
import ./key { Reply }
import ./pile
import ./screens

type Move = reply(Reply) | confirm(Hold) | back

const digits: List<Keys> = ["1", "2", "3", "4", "5", "6", "7", "8", "9"]

var listener = shortcuts.Listener()

pub fn press(event: KeyEvent) {
  // A key that's held down would answer questions that nobody has read.
  if screens.current != :sorting or event.repeat { return }
  move = @listener.press(event, commands()) else return
  match move {
    :reply(reply) => hand.reply(reply)
    :confirm(hold) => hand.confirm(hold, event.time_stamp)
    :back => hand.back()
  }
}

pub fn key_for(feature: Feature) -> Keys {
  digits[feature.question.answers().find(feature) else panic("a feature answers its own question")]
}

// A tenth color has no key, since 0 is "Can't tell".
pub fn key_for_color(color: Color) -> Keys? { digits.get(try pile.gym.colors().find(color)) }

fn commands() -> List<Command<Move>> {
  var list: List<Command<Move>> = [Command { id: Move.back, label: "Back", keys: "backspace" }]
  if hand.stage == :asking_color {
    for color in pile.gym.colors() {
      keys = key_for_color(color) else continue
      list.push(Command { id: Move.reply(:saw(color)), label: color.label, keys })
    }

    list.push(Command { id: Move.reply(:cant_tell_color), label: "Can't tell", keys: "0" })
  } else if hand.stage is :asking(question) {
    for feature in question.answers() {
      list.push(Command {
        id: Move.reply(:felt(feature)),
        label: feature.label,
        keys: key_for(feature),
      })
    }

    list.push(Command { id: Move.reply(:cant_tell(question)), label: "Can't tell", keys: "0" })
  } else if hand.stage is :identified(hold) {
    list.push(Command { id: Move.confirm(hold), label: "Yes, crate it", keys: "y" })
    list.push(Command { id: Move.reply(:not_this(hold)), label: "Not this one", keys: "n" })
  }

  list
}
