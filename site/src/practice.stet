// Stands in for a real heap, by handing over its holds one at a time, without their names.
import ./features { Question }
import ./hand
import ./picture { Picture }

pub view PracticeOffer() {
  if hand.practice_hold is none {
    <button class="link offer" on.click={hand.take_practice_hold()}>
      "No pile nearby? Hand me a hold"
    </button>
  }
}

pub view PracticeHold() {
  hold = hand.practice_hold else return

  <div class="practice">
    <Picture hold={hold}/>
    <div role="status">
      <p class="caption">"In your hand"</p>
      <p class="feel">{Question.all.map(question => hold.answer(question).phrase).join(", ")}</p>
    </div>
    <button class="ghost small" on.click={hand.put_down()}>"Put it down"</button>
  </div>
}
