// The key itself: which holds are still possible after some replies, and what to ask next.
import ./collection { Color, Hold }
import ./features { Feature, Question }
import ./prompt { Answer, Prompt }
import ./question_order

// Something that the setter says about the hold in his hand.
pub type Reply = answered(Answer) | cant_tell(Prompt) | not_this(Hold)

fn Reply.prompt(self) -> Prompt? {
  match self {
    :answered(answer) => answer.prompt()
    :cant_tell(prompt) => prompt
    :not_this(_) => none
  }
}

fn Reply.allows(self, hold: Hold) -> Bool {
  match self {
    :answered(answer) => answer.is_true_of(hold)
    :cant_tell(_) => true
    :not_this(refused) => not hold.is_twin_of(refused)
  }
}

// The claims judge `Answer.is_true_of` by this, so it mustn't call that.
pub spec fn fits_every_answer(hold: Hold, replies: [Reply]) -> Bool {
  every answer: Answer {
    if replies.has(:answered(answer)) {
      match answer {
        :saw(color) => hold.set.color == color
        :felt(feature) => hold.has(feature)
      }
    }
  }
}

// "Not this one" refuses a hold's twins with it.
pub fn is_refused(hold: Hold, replies: [Reply]) -> Bool {
  claim result == any twin: Hold { replies.has(:not_this(twin)) and hold.is_twin_of(twin) }

  replies.any(reply => reply is :not_this(_) and not reply.allows(hold))
}

pub fn candidates(pool: [Hold], replies: [Reply]) -> List<Hold> {
  // A hold is ruled out only by a color or a feature that it lacks, or by being refused.
  claim every hold: Hold {
    result.has(hold)
      == (pool.has(hold) and not is_refused(hold, replies) and fits_every_answer(hold, replies))
  }

  // They keep the pool's order, and none is listed more often than it is there.
  claim result == pool.filter(hold => result.has(hold))
  claim if pool.all_distinct(it => it) { result.all_distinct(it => it) }

  pool.filter(hold => replies.all(reply => reply.allows(hold)))
}

// This is none once no question for the hands is left that could tell the candidates apart.
pub fn next_question(pool: [Hold], replies: [Reply]) -> Question? {
  spec left = candidates(pool, replies)
  claim if result is some(question) {
    is_worth_asking(:feel(question), left, replies)
  } else {
    every question: Question { not is_worth_asking(:feel(question), left, replies) }
  }

  // So what's proved of the best question holds of the one that's asked, after "can't tell" too.
  claim result == question_order.best(
    Question.all.filter(question => is_worth_asking(:feel(question), left, replies)),
    left,
  )

  field = candidates(pool, replies)
  useful = Question.all.filter(question => is_worth_asking(:feel(question), field, replies))
  question_order.best(useful, field)
}

pub fn is_worth_asking(prompt: Prompt, field: [Hold], replies: [Reply]) -> Bool {
  not was_asked(prompt, replies) and can_narrow(prompt, field)
}

// The most questions that any hold of the pool takes, if each gets an answer.
pub fn longest_route(pool: [Hold], is_color_first: Bool) -> Int {
  claim if is_color_first and can_narrow(:color, pool) {
    (every color: Color { route_after(color, pool) < result })
      and any color: Color { route_after(color, pool) == result - 1 }
  } else {
    result == question_order.longest_route(pool)
  }

  if not (is_color_first and can_narrow(:color, pool)) { return question_order.longest_route(pool) }
  1 + (Color.all.map(color => route_after(color, pool)).max() else panic("there are colors"))
}

fn route_after(color: Color, pool: [Hold]) -> Int {
  question_order.longest_route(candidates(pool, [:answered(:saw(color))]))
}

pub fn can_narrow(prompt: Prompt, field: [Hold]) -> Bool {
  claim result == any a in field {
    any b in field { prompt.true_answer(a) != prompt.true_answer(b) }
  }

  first = field.first() else return false
  field.any(hold => prompt.true_answer(hold) != prompt.true_answer(first))
}

// Whether holds of different sets feel the same, so that only eyes can tell them apart.
pub fn sets_feel_alike(field: [Hold]) -> Bool {
  field.any(hold => field.any(other => other.feels_like(hold) and other.set.id != hold.set.id))
}

fn was_asked(prompt: Prompt, replies: [Reply]) -> Bool {
  claim result
    == (replies.has(:cant_tell(prompt))
      or any answer: Answer { answer.prompt() == prompt and replies.has(:answered(answer)) })

  replies.any(reply => reply.prompt() == prompt)
}

pub fn answer_given(prompt: Prompt, replies: [Reply]) -> Answer? {
  for reply in replies {
    if reply is :answered(answer) and answer.prompt() == prompt { return answer }
  }

  none
}

pub fn questions_asked(replies: [Reply]) -> Int {
  replies.count(reply => reply is not :not_this(_))
}

pub proof fn cant_tell_rules_nothing_out(pool: [Hold], replies: [Reply]) {
  require replies.last() is some(:cant_tell(_))
  claim candidates(pool, replies) == candidates(pool, replies[..replies.size - 1])

  earlier = replies[..replies.size - 1]
  proof filter_same(
    pool,
    hold => replies.all(reply => reply.allows(hold)),
    hold => earlier.all(reply => reply.allows(hold)),
  )
}

// The candidates all agree with an answer, so only "can't tell" passes over a useful question.
pub proof fn only_cant_tell_passes_over(prompt: Prompt, pool: [Hold], replies: [Reply]) {
  spec field = candidates(pool, replies)
  claim is_worth_asking(prompt, field, replies)
    == (can_narrow(prompt, field) and not replies.has(:cant_tell(prompt)))
}

// No answer is wasted: whichever one is given to the key's question, fewer holds are left.
pub proof fn every_answer_narrows(pool: [Hold], replies: [Reply], feature: Feature) {
  require replies.last() == some(Reply.answered(:felt(feature)))
  require next_question(pool, replies[..replies.size - 1]) == feature.question
  claim candidates(pool, replies).size < candidates(pool, replies[..replies.size - 1]).size

  earlier = replies[..replies.size - 1]
  (field, left) = (candidates(pool, earlier), candidates(pool, replies))
  prove every hold in left { field.has(hold) and hold.has(feature) }

  // Two candidates differ on the question, so at least one of them lacks this answer.
  prove any hold in field { not hold.has(feature) }
  collection.stricter_filter_keeps_fewer(pool, hold => field.has(hold), hold => left.has(hold))
}

// The longest route is a promise: if every question gets an answer, each uses up one of it.
pub proof fn every_answer_shortens_the_route(pool: [Hold], replies: [Reply], feature: Feature) {
  spec earlier = replies[..replies.size - 1]

  require replies.last() == some(Reply.answered(:felt(feature)))
  require next_question(pool, earlier) == feature.question
  require every reply in earlier { reply is not :cant_tell(_) }

  claim 0
    <= question_order.longest_route(candidates(pool, replies))
    < question_order.longest_route(candidates(pool, earlier))

  field = candidates(pool, earlier)
  useful = Question.all.filter(question => is_worth_asking(:feel(question), field, earlier))
  prove every question: Question { Question.all.has(question) }
  prove every question: Question {
    useful.has(question) == question_order.tells_apart(question, field)
  } by {
    only_cant_tell_passes_over(:feel(question), pool, earlier)
    prove can_narrow(:feel(question), field) == question_order.tells_apart(question, field)
  }

  question_order.best_shortens_the_route(useful, field, feature, candidates(pool, replies))
}

pub proof fn longest_route_never_grows(pool: [Hold], fewer: [Hold], is_color_first: Bool) {
  require every hold in fewer { pool.has(hold) }
  claim longest_route(fewer, is_color_first) <= longest_route(pool, is_color_first)

  question_order.longest_route_never_grows(pool, fewer)
  prove every color: Color { route_after(color, fewer) <= route_after(color, pool) } by {
    question_order.longest_route_never_grows(
      candidates(pool, [:answered(:saw(color))]),
      candidates(fewer, [:answered(:saw(color))]),
    )
  }

  // Once a single color is left, the key is no longer than it was after that answer.
  if not can_narrow(:color, fewer) {
    color = fewer.first()?.set.color else Color.blue
    question_order.longest_route_never_grows(candidates(pool, [:answered(:saw(color))]), fewer)
  }
}
