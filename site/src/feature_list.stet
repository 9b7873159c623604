// A hold's features, set against what the setter said that he felt.
import icons { Icon }
import ./collection { Hold }
import ./features { Feature, Question }
import ./hand
import ./key

// All of them are listed to check the hold by, since late in the pile the key asks about hardly
// any.
pub view FeatureList(hold: Hold) {
  <ul class="features bare" aria-label="Features of {hold.name}">
    for question in Question.all {
      actual = hold.answer(question)
      match key.answer_given(question, hand.replies) {
        none => <li class="unchecked"><Icon name={icons.dot}/>{actual.phrase}</li>
        some(felt) if felt == actual => <li class="agrees">
          <Icon name={icons.check}/>{actual.phrase}
        </li>
        some(felt) => <li><Icon name={icons.x}/><Difference actual={actual} felt={felt}/></li>
      }
    }
  </ul>
}

pub view Differences(hold: Hold) {
  for question in Question.all {
    felt = key.answer_given(question, hand.replies) else continue
    if not hold.has(felt) { <Difference actual={hold.answer(question)} felt={felt}/> }
  }
}

view Difference(actual: Feature, felt: Feature) {
  <span class="differs"><b>{actual.phrase}</b> " (you said {felt.phrase})"</span>
}
