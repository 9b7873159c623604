// Stands in for a real heap, by handing over its holds one at a time, without their names.
import ./hand
import ./picture { Picture }
import ./pile

pub view PracticeOffer() {
  if not pile.is_practicing {
    <button class="link offer" on.click={pile.start_practice()}>
      "No pile nearby? Hand me a hold"
    </button>
  }
}

pub view PracticeMark() {
  fn stop() {
    hand.stop_practice()
    Window.focus("headline")
  }

  <div class="practice-mark">
    <strong>"Practice"</strong>
    <button class="small" on.click={stop()}>"Stop practicing"</button>
  </div>
}

pub view PracticeHold() {
  hold = pile.practice_hold else return

  <div id="practice-hold" class="practice">
    <Picture hold={hold}/>
    <div role="status">
      <p class="caption">"In your hand"</p>
      <p class="feel">{hand.prompts.map(prompt => prompt.true_answer(hold).phrase()).join(", ")}</p>
    </div>
  </div>
}
