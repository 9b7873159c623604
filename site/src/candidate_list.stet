// The holds that are still possible, which thin out beneath the question.
import ./hand
import ./picture { Picture }

pub view Candidates() {
  live count = hand.candidates.size
  live ids = Set.of(hand.candidates.map(hold => hold.id))

  <section
    class.crowd={hand.pool.size > 100}
    class.some={@count <= 24}
    class.few={@count <= 6}
    class.addressed={hand.sets_feel_alike}
  >
    <header>
      // Once the questions have run out, the headline gives the count.
      if hand.stage != :undecided { <h3 class="caption">"It could be any of these {@count}"</h3> }
      <small class="muted">"See it already? Press it."</small>
    </header>
    <ul class="bare">
      // A hold that's ruled out stays in the list, so that the style sheet can shrink it away.
      for at, hold in hand.pool {
        <li class={if @ids.has(hold.id) { "candidate" } else { "ruled-out" }} data-hold={hold.id}>
          <button
            class="plain"
            aria-describedby={if hand.sets_feel_alike { "home-{at}" } else { none }}
            on.click={hand.point_at(hold)}
          >
            <Picture hold={hold}/>
            <span class="piece-name">{hold.name}</span>
          </button>
          if hand.sets_feel_alike {
            <small id="home-{at}">"{hold.set.name}, crate {hold.set.crate}"</small>
          }
        </li>
      }
    </ul>
    <p class="legend muted">
      "A dashed line marks a hollow back, a dimple at the side a thumb catch, and a shine a slick patch."
    </p>
  </section>
}
