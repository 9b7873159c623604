// The screen where holds are keyed out, one at a time.
import icons { Icon }
import ./asking { Asking }
import ./candidate_list { Candidates }
import ./hand
import ./no_match { NoMatch }
import ./practice { PracticeHold, PracticeOffer }
import ./progress { Progress }
import ./screens
import ./trail { Step }
import ./verdict { Verdict }
import ./pile

pub view Sorting() {
  <div class="sorting">
    <HoldInHand/>
    <Progress/>
  </div>
}

view HoldInHand() {
  <div class="spaced" class.screen={hand.stage == :empty_pool}>
    <PracticeHold/>
    if hand.stage != :empty_pool { <Trail/> }
    match hand.stage {
      :asking(prompt) => <Asking key={prompt} prompt={prompt}/>
      :identified(hold) => <Verdict key={hold.id} hold={hold}/>
      :undecided => <Undecided/>
      :nothing_fits => <NoMatch/>
      :empty_pool => if pile.tally.off_the_wall == 0 { <NoPile/> } else { <AllFound/> }
    }
    if hand.stage is :asking(_) | :undecided { <Candidates/> }
  </div>
}

view Undecided() {
  <h2 id="headline" class="headline" tabindex="-1">"It's one of these {hand.candidates.size}."</h2>
  <p class="lede">
    if hand.candidates.all(hold => hold.feels_like(hand.candidates[0])) {
      "They feel the same, but belong to different sets."
    } else if hand.sets_feel_alike {
      "Some from different sets feel the same, and the rest differ only in what you couldn't tell."
    } else {
      "They differ only in what you couldn't tell."
    }
    " Use your eyes, and press the one that you're holding."
  </p>
}

view NoPile() {
  <h2 id="headline" class="headline" tabindex="-1">"There's no pile yet."</h2>
  <div class="buttons">
    <button class="big primary" on.click={screens.go_to(:stripping)}>
      "Say what came off the wall"
    </button>
  </div>
}

view AllFound() {
  <h2 id="headline" class="headline" tabindex="-1">"Every hold is home."</h2>
  <p class="lede">"All that came off the wall is back in its crate."</p>
  <div class="buttons">
    <button class="big primary" on.click={screens.go_to(:crates)}>"See the crates"</button>
    <button class="big" on.click={hand.pick_up_leftover()}>"I have one left over"</button>
  </div>
}

// What has been said about this hold so far. Pressing a reply goes back to just before it.
view Trail() {
  <div id="trail" class="trail">
    if hand.steps.is_empty() {
      <p class="lede">"Which set is this hold from? Pick it up, and let your hands answer."</p>
      <PracticeOffer/>
    } else {
      <button class="ghost small" on.click={hand.back()}>
        <Icon name={icons.arrow_left}/>"Back"
      </button>
      for index, step in hand.steps key index {
        <button
          class="reply small"
          aria-label="Change “{describe(step)}”"
          on.click={hand.rewind(index)}
        >
          <span>{describe(step)}</span>
        </button>
      }
      <button class="ghost small" on.click={hand.clear_answers()}>"Start again"</button>
    }
  </div>
}

fn describe(step: Step) -> Text {
  match step {
    :replied(:answered(answer)) => answer.phrase()
    :replied(:cant_tell(prompt)) => "{prompt.topic().lower_ascii()}: can't tell"
    :replied(:not_this(hold)) => "not {hold.name}"
    :widened => "whole gym"
    :pointed(hold) => "looks like {hold.name}"
  }
}
