// The holds that are still possible, which thin out beneath the question.
import ./hand
import ./picture { Picture }

pub view Candidates() {
  live count = hand.candidates.size

  <section class.some={@count <= 24} class.few={@count <= 6}>
    <header>
      <h3 class="caption">"It could be any of these {@count}"</h3>
      <small class="muted">"See it already? Press it."</small>
    </header>
    <ul class="bare">
      // A hold that's ruled out stays in the list, so that the style sheet can shrink it away.
      for hold in hand.pool {
        <li
          class={if hand.candidates.has(hold) { "candidate" } else { "ruled-out" }}
          data-hold={hold.id}
        >
          <button class="plain" on.click={hand.point_at(hold)}>
            <Picture hold={hold}/>
            <span class="piece-name">{hold.name}</span>
          </button>
        </li>
      }
    </ul>
    <p class="legend muted">
      "A dashed line marks a hollow back, a dimple at the side a thumb catch, and a shine a slick patch."
    </p>
  </section>
}
