// The screen that the job ends on: each set in its crate, with a gap for each missing piece.
import icons { Icon }
import ./collection { HoldSet }
import ./picture { Picture, Swatch }
import ./pile
import ./report

// This isn't a toast, since only one shows at a time, and it would hide the last hold's Undo.
var copy_notice = ""

pub view Crates() {
  live incomplete = pile.ledger.incomplete_sets(pile.gym)
  live complete = pile.ledger.stripped_sets(pile.gym).filter(set => not @incomplete.has(set))

  <div class="spaced screen">
    <h2 id="headline" class="headline" tabindex="-1">{report.headline(pile.stock)}</h2>
    if not @incomplete.is_empty() {
      <div class="intro">
        <p class="lede">
          "An empty outline is a hold that hasn't turned up. If the pile has run out, try the wash tub and under the mats."
        </p>
        <div class="copy">
          <button class="big" on.click={copy_note()}>
            <Icon name={icons.clipboard}/>"Copy the missing list"
          </button>
          <p role="status">{@copy_notice}</p>
        </div>
      </div>
    }
    <div class="sets">
      for set in @incomplete + @complete { <Crate set={set}/> }
    </div>
  </div>
}

view Crate(set: HoldSet) {
  live tally = pile.ledger.tally(pile.gym.pieces(set.id))
  live elsewhere = pile.gym.pieces(set.id).size - @tally.off_the_wall

  <article class="set" data-set={set.id}>
    <header>
      <span class="crate-number">"Crate {set.crate}"</span>
      <h3>{set.name}</h3>
      <span class="count">"{@tally.found} of {@tally.off_the_wall} found"</span>
    </header>
    <p class="traits"><Swatch color={set.color}/></p>
    <ul class="pieces bare">
      for hold in pile.gym.pieces(set.id) {
        status = pile.ledger.status(hold.id)
        if status == :elsewhere { continue }
        <li data-status={status.name}>
          <Picture hold={hold} is_absent={status == :missing}/>
          <span class="piece-name">{hold.name}</span>
        </li>
      }
    </ul>
    <footer>
      if @tally.missing == 0 {
        <p class="complete"><Icon name={icons.check}/>"Complete"</p>
      } else {
        <p class="short">
          <b>"{@tally.missing} missing: "</b>{report.missing_from(set, pile.stock)}
        </p>
      }
      if @elsewhere > 0 {
        <p class="muted">"{@elsewhere} more didn't come off the wall."</p>
      }
    </footer>
  </article>
}

action copy_note() {
  restart if running

  // Whoever is sent the note can't see the page's own mark.
  mark = if pile.is_practicing { "Practice\n" } else { "" }
  is_copied = await Clipboard.write(mark + report.note(pile.stock))
  @copy_notice = if is_copied {
    "The list is copied."
  } else {
    "This browser wouldn't copy the list."
  }

  await sleep(5s)
  @copy_notice = ""
}
