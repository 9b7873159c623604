// A hold's features, set against what the setter said of them.
import icons { Icon }
import ./collection { Hold }
import ./hand
import ./key
import ./prompt { Answer }

// All of them are listed to check the hold by, since late in the pile the key asks about hardly
// any.
pub view FeatureList(hold: Hold) {
  <ul class="features bare" aria-label="Features of {hold.name}">
    for comparison in compare(hold) key comparison.actual {
      match comparison.said {
        none => <li class="unchecked"><Icon name={icons.dot}/>{comparison.actual.phrase()}</li>
        some(said) if said == comparison.actual => <li class="agrees">
          <Icon name={icons.check}/>{comparison.actual.phrase()}
        </li>
        some(said) => <li>
          <Icon name={icons.x}/><Difference actual={comparison.actual} said={said}/>
        </li>
      }
    }
  </ul>
}

pub view Differences(hold: Hold) {
  for comparison in compare(hold) key comparison.actual {
    said = comparison.said else continue
    if said != comparison.actual { <Difference actual={comparison.actual} said={said}/> }
  }
}

view Difference(actual: Answer, said: Answer) {
  <span class="differs"><b>{actual.phrase()}</b> " (you said {said.phrase()})"</span>
}

// The hold's answer to one question, and the setter's if he gave one.
data Comparison { actual: Answer, said: Answer? }

fn compare(hold: Hold) -> List<Comparison> {
  hand.prompts.map(prompt => Comparison {
    actual: prompt.true_answer(hold),
    said: key.answer_given(prompt, hand.replies),
  })
}
