// One question, with a button for each answer.
import ./collection { Color }
import ./diagram { Diagram }
import ./features { Feature, Question }
import ./hand
import ./key { Reply }
import ./keyboard
import ./picture { Swatch }
import ./pile

pub view Asking(question: Question) {
  <section class="spaced">
    <h2 id="headline" class="headline" tabindex="-1">{question.wording}</h2>
    <div class="answers">
      for feature in question.answers() { <Answer feature={feature}/> }
      <CantTell reply={:cant_tell(question)}/>
    </div>
  </section>
}

pub view AskingColor() {
  <section class="spaced">
    <h2 id="headline" class="headline" tabindex="-1">{collection.color_wording}</h2>
    <div class="answers colors">
      for color in pile.gym.colors() { <ColorAnswer color={color}/> }
      <CantTell reply={:cant_tell_color}/>
    </div>
  </section>
}

view CantTell(reply: Reply) {
  <button
    class="answer unsure plain"
    aria-label="Can't tell"
    aria-keyshortcuts="0"
    on.click={hand.reply(reply)}
  >
    <Diagram feature={none}/>
    <strong>"Can't tell"</strong>
    <small>"Rules nothing out"</small>
    <span class="leaves">"{hand.candidates.size} left"</span>
  </button>
}

// An answer that fits no candidate is still offered, since it may be the truth.
view Answer(feature: Feature) {
  live left = hand.candidates.count(hold => hold.has(feature))

  <button
    class="answer plain"
    class.unlikely={@left == 0}
    aria-label={feature.label}
    aria-keyshortcuts={keyboard.key_for(feature)}
    aria-describedby="hint-{feature.name}"
    on.click={hand.reply(:felt(feature))}
  >
    <Diagram feature={feature}/>
    <strong>{feature.label}</strong>
    <small id="hint-{feature.name}">{feature.hint}</small>
    <span class="leaves">"{@left} left"</span>
  </button>
}

view ColorAnswer(color: Color) {
  live left = hand.candidates.count(hold => hold.set.color == color)

  <button
    class="answer plain"
    class.unlikely={@left == 0}
    aria-label={color.label}
    aria-keyshortcuts={keyboard.key_for_color(color)}
    on.click={hand.reply(:saw(color))}
  >
    <strong><Swatch color={color}/></strong>
    <span class="leaves">"{@left} left"</span>
  </button>
}
