// The screen where the setter says what came off the wall.
import widgets/dialog
import widgets/toasts
import ./collection { Hold, HoldSet }
import ./color_box
import ./hand
import ./ledger { Tally }
import ./picture { Picture }
import ./pile
import ./screens
import ./stock { Source }

pub view Stripping() {
  <div class="spaced screen">
    <h2 id="headline" class="headline" tabindex="-1">"What came off the wall?"</h2>
    <div class="intro">
      <p class="lede">
        "Start a new pile from a wall, or tick sets and single holds to correct this one. A crated hold stays ticked until you undo it."
      </p>
      <button class="big" on.click={screens.edit_gym()}>"Edit the gym"</button>
    </div>
    <div class="intro">
      <div class="buttons" role="group" aria-label="Start a new pile">
        for wall in pile.gym.walls() { <NewPile title={wall} source={:wall(wall)}/> }
        <NewPile title="Whole gym" source={:whole_gym}/>
        <NewPile title="Blank list" source={:blank}/>
      </div>
      <button
        class="big primary"
        disabled={pile.pool.is_empty()}
        on.click={screens.go_to(:sorting)}
      >
        "Sort {pile.pool.size.with_noun("hold", "holds")}"
      </button>
    </div>
    <ColorFirst/>
    <div class="sets">
      for set in pile.gym.sets { <SetPicker set={set}/> }
    </div>
  </div>
}

view ColorFirst() {
  // Ticking or unticking the box never changes the gym or the pile.
  claim never uses pile.change_saved

  <label class="color-first">
    <input type="checkbox" checked={hand.is_color_first} on.change={hand.set_color_first(checked)}/>
    "Ask color first"
  </label>
  if color_box.is_unsaved {
    <small role="status">
      "This browser couldn't keep that choice, so a reload will forget it."
    </small>
  }
}

view NewPile(title: Str, source: Source) {
  <button class="big" aria-label={title} on.click={request_new_pile(source)}>
    {title} <small>"{source.holds(pile.gym).size}"</small>
  </button>
}

// He's asked only if the new pile would lose some of his work.
action request_new_pile(source: Source) {
  skip if running

  if not pile.start_pile_without_loss(source) {
    described = pile.ledger
    if not await dialog.confirm(
      "Start a new pile?",
      detail: describe_loss(described.tally(pile.gym.holds)),
      accept: "Start a new pile",
      is_destructive: true,
    ) {
      return
    }

    if not pile.start_pile_as_agreed(described, source) {
      toasts.show("The pile has changed in another tab, so nothing was cleared.", kind: :warning)
      return
    }
  }

  hand.clear_answers()
}

fn describe_loss(tally: Tally) -> Text {
  if tally.found == 0 {
    "Your list of {tally.missing.with_noun("hold", "holds")} will be cleared."
  } else {
    "The record of {tally.found.with_noun("crated hold", "crated holds")}, and of what's missing, will be cleared."
  }
}

view SetPicker(set: HoldSet) {
  live pieces = pile.gym.pieces(set.id)
  live tally = pile.ledger.tally(@pieces)

  <article class="set" data-set={set.id}>
    <header>
      <span class="crate-number">"Crate {set.crate}"</span>
      <h3>{set.name}</h3>
      <span class="count">"{@tally.off_the_wall} of {@pieces.size}"</span>
      <input
        type="checkbox"
        aria-label="All of {set.name}"
        checked={@tally.off_the_wall == @pieces.size}
        disabled={@tally.found == @pieces.size}
        on.change={pile.set_stripped(@pieces, checked)}
      />
    </header>
    <div class="pieces">
      for hold in @pieces { <HoldPicker hold={hold}/> }
    </div>
  </article>
}

view HoldPicker(hold: Hold) {
  live status = pile.ledger.status(hold.id)

  <label class="piece" class.elsewhere={@status == :elsewhere}>
    <input
      type="checkbox"
      checked={@status != :elsewhere}
      disabled={@status == :found}
      on.change={pile.set_stripped([hold], checked)}
    />
    <Picture hold={hold}/>
    <span class="piece-name">{hold.name}</span>
  </label>
}
