// A hold's features, set against what the setter said of them.
import icons { Icon }
import ./collection { Hold }
import ./features { Question }
import ./hand
import ./key

// All of them are listed to check the hold by, since late in the pile the key asks about hardly
// any.
pub view FeatureList(hold: Hold) {
  <ul class="features bare" aria-label="Features of {hold.name}">
    for comparison in compare(hold) key comparison.actual {
      match comparison.said {
        none => <li class="unchecked"><Icon name={icons.dot}/>{comparison.actual}</li>
        some(said) if said == comparison.actual => <li class="agrees">
          <Icon name={icons.check}/>{comparison.actual}
        </li>
        some(said) => <li>
          <Icon name={icons.x}/><Difference actual={comparison.actual} said={said}/>
        </li>
      }
    }
  </ul>
}

pub view Differences(hold: Hold) {
  for comparison in compare(hold) key comparison.actual {
    said = comparison.said else continue
    if said != comparison.actual { <Difference actual={comparison.actual} said={said}/> }
  }
}

view Difference(actual: Str, said: Str) {
  <span class="differs"><b>{actual}</b> " (you said {said})"</span>
}

// The hold's answer to one question, and the setter's if he gave one, each as a phrase.
data Comparison { actual: Text, said: Text? }

fn compare(hold: Hold) -> List<Comparison> {
  var comparisons = List<Comparison>()
  if hand.is_color_first {
    said = key.color_given(hand.replies).map(color => Text(color.name))
    comparisons.push(Comparison { actual: hold.set.color.name, said })
  }

  for question in Question.all {
    said = key.answer_given(question, hand.replies).map(felt => Text(felt.phrase))
    comparisons.push(Comparison { actual: hold.answer(question).phrase, said })
  }

  comparisons
}
