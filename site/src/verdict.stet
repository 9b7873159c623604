// Where the key ends: the piece, its set and its crate.
import ./collection { Hold }
import ./confirmation
import ./feature_list { FeatureList }
import ./hand
import ./picture { Picture }
import ./pile

pub view Verdict(hold: Hold) {
  <section
    class="verdict"
    class.wordy={max(hold.name.char_count(), hold.set.name.char_count()) > 10}
  >
    <div class="specimen"><Picture hold={hold}/></div>
    <div class="spaced">
      <h2 id="headline" class="headline" tabindex="-1">"It's {hold.name}."</h2>
      <dl class="address">
        <div><dt class="caption">"Set"</dt><dd>{hold.set.name}</dd></div>
        <div><dt class="caption">"Crate"</dt><dd>"{hold.set.crate}"</dd></div>
      </dl>
      <FeatureList hold={hold}/>
      <Decision hold={hold}/>
    </div>
  </section>
}

view Decision(hold: Hold) {
  live status = pile.ledger.status(hold.id)

  if @status == :elsewhere {
    <p class="notice">
      "{hold.name} isn't listed as off the wall. Crating it adds it to the list."
    </p>
  } else if @status == :found {
    <p class="notice">
      "You've already confirmed {hold.name}. If this is the real one, the hold in crate {hold.set.crate} is something else. Swap them, and key that one out."
    </p>
  }
  <div class="buttons">
    <p class="too-quick" role="status">
      if confirmation.was_too_quick { "Too quick. That press wasn't counted." }
    </p>
    // Stet silently drops the second half of a double click if the first put a new button under the
    // pointer. That suits a verdict that an answer or a picture led to. But a guarded verdict has
    // to hear the click, to say "Too quick", and `data-allow-double-press` lets it through.
    <button
      class="big primary"
      aria-keyshortcuts="Y"
      data-allow-double-press={if confirmation.is_guarded { "" } else { none }}
      on.click={confirmation.press(hold, event.time_stamp)}
    >
      if @status == :found { "I've swapped them" } else { "Yes, crate it" }
    </button>
    <button class="big" aria-keyshortcuts="N" on.click={hand.reply(:not_this(hold))}>
      "Not this one"
    </button>
  </div>
}
