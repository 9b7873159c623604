// The screen where holds are keyed out, one at a time.
import icons { Icon }
import ./asking { Asking }
import ./button { Button }
import ./candidate_list { Candidates }
import ./hand
import ./key { Reply }
import ./verdict { Verdict }

pub view Sorting() {
  <div class="spaced">
    <Trail/>
    if hand.question is some(question) {
      <Asking key={question} question={question}/>
    } else if hand.candidates is [hold] {
      <Verdict hold={hold}/>
    } else if hand.candidates.is_empty() {
      <h2 id="headline" class="headline" tabindex="-1">"Nothing in the pile fits."</h2>
    } else {
      <h2 id="headline" class="headline" tabindex="-1">
        "It's one of these {hand.candidates.size}."
      </h2>
    }
    if hand.candidates.size > 1 { <Candidates/> }
  </div>
}

// What has been said about this hold so far. Pressing a reply goes back to just before it.
view Trail() {
  <div class="trail">
    if hand.replies.is_empty() {
      <p class="lede">"Pick a hold off the pile, and let your hands answer."</p>
    } else {
      <Button class="ghost small" on.press={hand.back()}>
        <Icon name={icons.arrow_left}/>"Back"
      </Button>
      for index, reply in hand.replies key index {
        <Button
          class="reply small"
          aria-label="Change “{describe(reply)}”"
          on.press={hand.rewind(index)}
        >
          {describe(reply)}
        </Button>
      }
      <Button class="ghost small" on.press={hand.put_down()}>"Start again"</Button>
    }
  </div>
}

fn describe(reply: Reply) -> Text {
  match reply {
    :felt(feature) => feature.phrase
    :cant_tell(question) => "{question.topic.lower_ascii()}: can't tell"
    :not_this(hold) => "not {hold.title()}"
  }
}
