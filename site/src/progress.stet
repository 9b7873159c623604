// Beside the key: how short it has become, and the holds that are back in their crates.
import ./collection { Hold }
import ./hand
import ./key
import ./picture { Picture }
import ./pile
import ./screens

pub view Progress() {
  <aside class="spaced" aria-label="Progress">
    <KeyLength/>
    <Crated/>
    if pile.tally.found > 0 and pile.tally.missing > 0 {
      <button class="big" on.click={screens.go_to(:crates)}>"The pile has run out"</button>
    }
  </aside>
}

view KeyLength() {
  live longest = key.longest_route(pile.pool, hand.is_color_first)

  <section>
    <h3 class="caption">"A hold now takes"</h3>
    <p class="length">{questions(@longest)}</p>
    <small class="muted">
      if @longest == 0 {
        "There's nothing left to tell apart."
      } else {
        "at most, if you can answer each. It gets shorter as the pile shrinks."
      }
    </small>
    if not pile.ledger.finds.is_empty() { <Chart/> }
  </section>
}

view Chart() {
  live counts = pile.ledger.finds.values()
  live tallest = max(Int(@counts.max() else 0), 4)

  <figure>
    <div
      class="chart"
      class.dense={@counts.size > 100}
      role="img"
      aria-label={@counts.map(count => "{count}").join(", ")}
    >
      for hold in pile.crated {
        count = pile.ledger.finds.get(hold.id) else continue
        <span
          class="bar"
          title="{hold.name}: {questions(count)}"
          style.height="{Int(count) * 100 / @tallest}%"
        ></span>
      }
    </div>
    <figcaption>"Questions for each hold, first to latest"</figcaption>
  </figure>
}

view Crated() {
  <section>
    <h3 class="caption">"Crated"</h3>
    if pile.ledger.finds.is_empty() {
      <small class="muted">
        "Nothing yet. Each hold that you confirm is listed here, and can be undone."
      </small>
    }
    <ul class="crated bare" tabindex="-1">
      for hold in pile.crated.reversed() { <Find hold={hold}/> }
    </ul>
  </section>
}

view Find(hold: Hold) {
  count = pile.ledger.finds.get(hold.id) else return

  <li>
    <Picture hold={hold}/>
    <div>
      <span class="piece-name">{hold.name}</span>
      <small class="muted">"Crate {hold.set.crate}, {questions(count)}"</small>
    </div>
    <button class="ghost small" aria-label="Undo {hold.name}" on.click={pile.undo_from_list(hold)}>
      "Undo"
    </button>
  </li>
}

fn questions(count: Int) -> Text { count.with_noun("question", "questions") }
