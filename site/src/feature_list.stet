// All of a hold's features, to check it by. Late in the pile the key asks about hardly any of them.
import icons { Icon }
import ./collection { Hold }
import ./features { Question }
import ./hand

pub view FeatureList(hold: Hold) {
  <ul class="features bare" aria-label="Features of {hold.title()}">
    for question in Question.all {
      feature = hold.answer(question)
      if hand.replies.has(:felt(feature)) {
        <li class="agrees"><Icon name={icons.check}/>{feature.phrase}</li>
      } else {
        <li class="unchecked"><Icon name={icons.dot}/>{feature.phrase}</li>
      }
    }
  </ul>
}
