// When nothing fits, finds the holds that the setter most likely misjudged.
import ./collection { Hold }
import ./features { Feature }
import ./key { Reply, is_refused }
import ./prompt { Answer }

const full_difference = 2

// Hands mix these up easily, so such a difference counts for half of any other.
const easily_confused: List<(Feature, Feature)> = [
  (:toe, :two), (:two, :four), (:four, :eight), (:pinch, :open), (:bolt, :both), (:lip, :edge),
  (:edge, :slope), (:small, :medium), (:medium, :large),
]

// Up to three holds, the nearest first.
pub fn nearest(pool: [Hold], replies: [Reply]) -> List<Hold> {
  claim result.size == min(3, pool.count(hold => not is_refused(hold, replies)))
  claim every hold in result { pool.has(hold) and not is_refused(hold, replies) }
  claim every other in pool {
    result.has(other)
      or is_refused(other, replies)
      or every hold in result { distance(hold, replies) <= distance(other, replies) }
  }

  claim if pool.all_distinct(it => it) { result.all_distinct(it => it) }
  claim every at in 1..result.size {
    distance(result[at - 1], replies) <= distance(result[at], replies)
  }

  var holds = pool.filter(hold => not is_refused(hold, replies))
  holds.sort_by(hold => distance(hold, replies))
  holds.truncate(3)
  holds
}

fn distance(hold: Hold, replies: [Reply]) -> Int {
  // A hold that fits every answer is nearer than any that doesn't.
  claim result >= 0
  claim (result == 0) == key.fits_every_answer(hold, replies)

  replies.sum(reply => match reply {
    :answered(said) => gap(said, said.prompt().true_answer(hold))
    :cant_tell(_) | :not_this(_) => 0
  })
}

fn gap(said: Answer, actual: Answer) -> Int {
  if said == actual { return 0 }
  is_easy_slip = (said, actual) is (:felt(a), :felt(b))
    and (easily_confused.has((a, b)) or easily_confused.has((b, a)))
  if is_easy_slip { 1 } else { full_difference }
}
