// One question, with a button for each answer.
import ./diagram { Diagram }
import ./hand
import ./keyboard
import ./picture { Swatch }
import ./pile
import ./prompt { Answer, Prompt }

pub view Asking(prompt: Prompt) {
  <section class="spaced">
    <h2 id="headline" class="headline" tabindex="-1">{prompt.wording()}</h2>
    <div class="answers" class.colors={prompt == :color}>
      for answer in prompt.answers(pile.gym) key answer { <AnswerButton answer={answer}/> }
      <CantTell prompt={prompt}/>
    </div>
  </section>
}

view CantTell(prompt: Prompt) {
  <button
    class="answer unsure plain"
    aria-label="Can't tell"
    aria-keyshortcuts="0"
    on.click={hand.reply(:cant_tell(prompt))}
  >
    <Diagram feature={none}/>
    <strong>"Can't tell"</strong>
    <small>"Rules nothing out"</small>
    <span class="leaves">"{hand.candidates.size} left"</span>
  </button>
}

// An answer that fits no candidate is still offered, since it may be the truth.
view AnswerButton(answer: Answer) {
  live left = hand.candidates.count(hold => answer.is_true_of(hold))

  <button
    class="answer plain"
    class.unlikely={@left == 0}
    aria-label={answer.label()}
    aria-keyshortcuts={keyboard.key_for(answer)}
    aria-describedby={if answer is :felt(feature) { "hint-{feature.name}" } else { none }}
    on.click={hand.reply(:answered(answer))}
  >
    match answer {
      :saw(color) => <strong><Swatch color={color}/></strong>
      :felt(feature) => {
        <Diagram feature={feature}/>
        <strong>{feature.label}</strong>
        <small id="hint-{feature.name}">{feature.hint}</small>
      }
    }
    <span class="leaves">"{@left} left"</span>
  </button>
}
