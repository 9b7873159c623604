// The holds that are still possible, which thin out beneath the question.
import ./hand

pub view Candidates() {
  <section>
    <h3 class="caption">"{hand.candidates.size} it could be"</h3>
    <ul class="bare">
      for hold in hand.candidates { <li class="candidate piece-name">{hold.title()}</li> }
    </ul>
  </section>
}
