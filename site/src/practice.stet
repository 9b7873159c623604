// Stands in for a real heap, by handing over its holds one at a time, without their names.
import random
import ./collection { Hold }
import ./features { Question }
import ./hand
import ./picture { Picture }
import ./pile

var heap: List<Hold> = []

// A hold stays in hand until it's the one that's confirmed.
live handed = @heap.first_where(hold => pile.pool.has(hold))

fn begin() {
  var rng = random.new(Random.below(1_000_000)), holds = Hold.all.list()
  rng.shuffle(edit holds)
  @heap = holds
  hand.put_down()
}

pub view PracticeOffer() {
  if @handed is none {
    <button class="link offer" on.click={begin()}>"No pile nearby? Hand me a hold"</button>
  }
}

pub view PracticeHold() {
  hold = @handed else return

  <div class="practice">
    <Picture hold={hold}/>
    <div role="status">
      <p class="caption">"In your hand"</p>
      <p class="feel">{Question.all.map(question => hold.answer(question).phrase).join(", ")}</p>
    </div>
    <button class="ghost small" on.click={@heap.clear()}>"Put it down"</button>
  </div>
}
