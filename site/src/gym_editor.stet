// The screen where the setter enters his own gym.
import icons { Icon }
import ./collection { Hold, HoldSet }
import ./gym_forms { Form, OpenForm }
import ./keeping { Keeping }
import ./picture { Picture, Swatch }
import ./pile
import ./screens

pub view GymEditor() {
  var open_form: Form? = none

  <div class="spaced screen" tabindex="-1">
    <h2 id="headline" class="headline" tabindex="-1">"What does the gym own?"</h2>
    <p class="lede" role="status">
      if pile.gym.sets.is_empty() {
        "Nothing yet. Add a set, and then its holds."
      } else {
        "{pile.gym.contents()}. Press a hold to change or remove it."
      }
    </p>
    <div class="intro">
      <button class="big" on.click={@open_form = :new_set}>
        <Icon name={icons.plus}/>"Add a set"
      </button>
      <button class="big primary" on.click={screens.go_to(:stripping)}>"Done"</button>
    </div>
    <Keeping/>
    <div class="sets">
      for set in pile.gym.sets { <SetCard set={set} on.open={@open_form = value}/> }
    </div>
    if @open_form is some(form) { <OpenForm form={form} on.close={@open_form = none}/> }
  </div>
}

view SetCard(set: HoldSet, on.open: Form) {
  live pieces = pile.gym.pieces(set.id)

  <article class="set" data-set={set.id}>
    <header>
      <span class="crate-number">"Crate {set.crate}"</span>
      <h3>{set.name}</h3>
      <span class="count">{@pieces.size.with_noun("hold", "holds")}</span>
    </header>
    <p class="traits">
      <Swatch color={set.color}/>
      <span>{set.surface.label}</span>
      if set.wall is some(wall) { <span>{wall}</span> }
    </p>
    <div class="pieces">
      for hold in @pieces {
        <button class="plain" aria-label="Change {hold.name}" on.click={on.open(:hold(hold))}>
          <Picture hold={hold}/>
          <span class="piece-name">{hold.name}</span>
        </button>
      }
    </div>
    <footer class="buttons">
      <button aria-label="Add holds to {set.name}" on.click={on.open(:new_holds(set.id))}>
        <Icon name={icons.plus}/>"Add holds"
      </button>
      <button class="ghost" aria-label="Change the set {set.name}" on.click={on.open(:set(set))}>
        "Change the set"
      </button>
    </footer>
  </article>
}
