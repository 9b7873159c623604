// What's offered when nothing fits: the nearest holds, and a search beyond the pile.
import ./collection { Hold }
import ./feature_list { Differences }
import ./hand
import ./key
import ./picture { Picture }
import ./pile

pub view NoMatch() {
  live outside = key.candidates(pile.gym.holds, hand.replies).size

  <section class="spaced">
    <h2 id="headline" class="headline" tabindex="-1">
      if hand.is_widened { "Nothing in the gym fits." } else { "Nothing in the pile fits." }
    </h2>
    if not hand.near_matches.is_empty() {
      <p class="lede">"Hands can be fooled. Here's what comes closest."</p>
      <div class="near-matches">
        for hold in hand.near_matches { <NearMatch hold={hold}/> }
      </div>
    }
    if @outside > 0 {
      <div class="beyond">
        <p class="lede">
          "It could be a stray from another wall, or one that you've already confirmed. Your answers fit {@outside.with_noun("hold", "holds")} outside the pile."
        </p>
        <button class="big" on.click={hand.widen()}>"Search the whole gym"</button>
      </div>
    }
  </section>
}

view NearMatch(hold: Hold) {
  <button class="near-match plain" on.click={hand.point_at(hold)}>
    <Picture hold={hold}/>
    <span class="about">
      <span class="piece-name">{hold.name}</span>
      <small>"{hold.set.name}, crate {hold.set.crate}"</small>
      <Differences hold={hold}/>
    </span>
  </button>
}
