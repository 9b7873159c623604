// When nothing fits, finds the holds that the setter most likely misjudged.
import ./collection { Color, Hold }
import ./features { Feature }
import ./key { Reply, is_refused }

const full_difference = 2

// Hands mix these up easily, so such a difference counts for half of any other.
const easily_confused: List<(Feature, Feature)> = [
  (:toe, :two), (:two, :four), (:four, :eight), (:pinch, :open), (:bolt, :both), (:lip, :edge),
  (:edge, :slope), (:small, :medium), (:medium, :large),
]

// Up to three holds, the nearest first.
pub fn nearest(pool: [Hold], replies: [Reply]) -> List<Hold> {
  claim result.size == min(3, pool.count(hold => not is_refused(hold, replies)))
  claim every hold in result { pool.has(hold) and not is_refused(hold, replies) }
  claim every other in pool {
    result.has(other)
      or is_refused(other, replies)
      or every hold in result { distance(hold, replies) <= distance(other, replies) }
  }

  claim if pool.all_distinct(it => it) { result.all_distinct(it => it) }
  claim every at in 1..result.size {
    distance(result[at - 1], replies) <= distance(result[at], replies)
  }

  var holds = pool.filter(hold => not is_refused(hold, replies))
  holds.sort_by(hold => distance(hold, replies))
  holds.truncate(3)
  holds
}

fn distance(hold: Hold, replies: [Reply]) -> Int {
  // A hold that fits every answer is nearer than any that doesn't.
  claim result >= 0
  claim (result == 0)
    == ((every color: Color {
      if replies.has(:saw(color)) { hold.set.color == color }
    })
      and every feature: Feature {
        if replies.has(:felt(feature)) { hold.has(feature) }
      })

  replies.sum(reply => match reply {
    :felt(felt) => gap(felt, hold.answer(felt.question))
    :saw(color) => if color == hold.set.color { 0 } else { full_difference }
    :cant_tell(_) | :cant_tell_color | :not_this(_) => 0
  })
}

fn gap(felt: Feature, actual: Feature) -> Int {
  if felt == actual { return 0 }
  if easily_confused.has((felt, actual)) or easily_confused.has((actual, felt)) {
    1
  } else {
    full_difference
  }
}
