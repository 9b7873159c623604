// The holds that are still possible, which thin out beneath the question.
import ./hand
import ./picture { Picture }
import ./pile

pub view Candidates() {
  live count = hand.candidates.size

  <section class.some={@count <= 24} class.few={@count <= 6}>
    <h3 class="caption">"{@count} it could be"</h3>
    <ul class="bare">
      // A hold that's ruled out stays in the list, so that the style sheet can shrink it away.
      for hold in pile.pool {
        <li
          class={if hand.candidates.has(hold) { "candidate" } else { "ruled-out" }}
          data-hold={hold.name}
        >
          <Picture hold={hold}/>
          <span class="piece-name">{hold.title()}</span>
        </li>
      }
    </ul>
  </section>
}
