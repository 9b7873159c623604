// The key itself: which holds are still possible after some replies, and what to ask next.
import ./collection { Color, Hold }
import ./features { Feature, Question }
import ./question_order

// Something that the setter says about the hold in his hand.
pub type Reply = felt(Feature) | cant_tell(Question) | saw(Color) | cant_tell_color | not_this(Hold)

// The color is for the eyes, so it isn't among these questions.
pub fn Reply.question(self) -> Question? {
  match self {
    :felt(feature) => feature.question
    :cant_tell(question) => question
    :saw(_) | :cant_tell_color | :not_this(_) => none
  }
}

fn Reply.allows(self, hold: Hold) -> Bool {
  match self {
    :felt(feature) => hold.has(feature)
    :saw(color) => hold.set.color == color
    :cant_tell(_) | :cant_tell_color => true
    :not_this(refused) => not hold.is_twin_of(refused)
  }
}

// "Not this one" refuses a hold's twins with it.
pub fn is_refused(hold: Hold, replies: [Reply]) -> Bool {
  claim result == any twin: Hold { replies.has(:not_this(twin)) and hold.is_twin_of(twin) }

  replies.any(reply => reply is :not_this(_) and not reply.allows(hold))
}

pub fn candidates(pool: [Hold], replies: [Reply]) -> List<Hold> {
  // A hold is ruled out only by a color or a feature that it lacks, or by being refused.
  claim every hold: Hold {
    result.has(hold)
      == (pool.has(hold)
        and not is_refused(hold, replies)
        and (every color: Color {
          if replies.has(:saw(color)) { hold.set.color == color }
        })
        and every feature: Feature {
          if replies.has(:felt(feature)) { hold.has(feature) }
        })
  }

  // They keep the pool's order, and none is listed more often than it is there.
  claim result == pool.filter(hold => result.has(hold))
  claim if pool.all_distinct(it => it) { result.all_distinct(it => it) }

  pool.filter(hold => replies.all(reply => reply.allows(hold)))
}

// This is none once no question is left that could tell the candidates apart.
pub fn next_question(pool: [Hold], replies: [Reply]) -> Question? {
  claim if result is some(question) {
    can_narrow(question, candidates(pool, replies)) and not was_asked(question, replies)
  } else {
    every question: Question {
      was_asked(question, replies) or not can_narrow(question, candidates(pool, replies))
    }
  }

  // So what's proved of the best question holds of the one that's asked, after "can't tell" too.
  claim result == question_order.best(
    Question.all.filter(
      question => can_narrow(question, candidates(pool, replies))
        and not was_asked(question, replies)
    ),
    candidates(pool, replies),
  )

  field = candidates(pool, replies)
  useful = Question.all.filter(
    question => can_narrow(question, field) and not was_asked(question, replies)
  )
  question_order.best(useful, field)
}

// The most questions that any hold of the pool takes, if each gets an answer.
pub fn longest_route(pool: [Hold], is_color_first: Bool) -> Int {
  claim if is_color_first and colors_differ(pool) {
    (every color: Color { route_after(color, pool) < result })
      and any color: Color { route_after(color, pool) == result - 1 }
  } else {
    result == question_order.longest_route(pool)
  }

  if not (is_color_first and colors_differ(pool)) { return question_order.longest_route(pool) }
  1 + (Color.all.map(color => route_after(color, pool)).max() else panic("there are colors"))
}

fn route_after(color: Color, pool: [Hold]) -> Int {
  question_order.longest_route(candidates(pool, [:saw(color)]))
}

pub fn can_narrow(question: Question, field: [Hold]) -> Bool {
  claim result == any a in field {
    any b in field { a.answer(question) != b.answer(question) }
  }

  first = field.first() else return false
  field.any(hold => hold.answer(question) != first.answer(question))
}

pub fn colors_differ(field: [Hold]) -> Bool {
  claim result == any a in field {
    any b in field { a.set.color != b.set.color }
  }

  field.any(hold => hold.set.color != field[0].set.color)
}

// Whether holds of different sets feel the same, so that only eyes can tell them apart.
pub fn sets_feel_alike(field: [Hold]) -> Bool {
  field.any(hold => field.any(other => other.feels_like(hold) and other.set.id != hold.set.id))
}

fn was_asked(question: Question, replies: [Reply]) -> Bool {
  claim result
    == (replies.has(:cant_tell(question))
      or any feature: Feature { feature.question == question and replies.has(:felt(feature)) })

  replies.any(reply => reply.question() == question)
}

pub fn answer_given(question: Question, replies: [Reply]) -> Feature? {
  question.answers().first_where(feature => replies.has(:felt(feature)))
}

pub fn color_given(replies: [Reply]) -> Color? {
  Color.all.first_where(color => replies.has(:saw(color)))
}

pub fn questions_asked(replies: [Reply]) -> Int {
  replies.count(reply => reply is not :not_this(_))
}

pub proof fn cant_tell_rules_nothing_out(pool: [Hold], replies: [Reply]) {
  require replies.last() is some(:cant_tell(_) | :cant_tell_color)
  claim candidates(pool, replies) == candidates(pool, replies[..replies.size - 1])

  earlier = replies[..replies.size - 1]
  proof filter_same(
    pool,
    hold => replies.all(reply => reply.allows(hold)),
    hold => earlier.all(reply => reply.allows(hold)),
  )
}

// No answer is wasted: whichever one is given to the key's question, fewer holds are left.
pub proof fn every_answer_narrows(pool: [Hold], replies: [Reply], feature: Feature) {
  require replies.last() == some(Reply.felt(feature))
  require next_question(pool, replies[..replies.size - 1]) == feature.question
  claim candidates(pool, replies).size < candidates(pool, replies[..replies.size - 1]).size

  earlier = replies[..replies.size - 1]
  (field, left) = (candidates(pool, earlier), candidates(pool, replies))
  prove every hold in left { field.has(hold) and hold.has(feature) }

  // Two candidates differ on the question, so at least one of them lacks this answer.
  prove any hold in field { not hold.has(feature) }
  collection.stricter_filter_keeps_fewer(pool, hold => field.has(hold), hold => left.has(hold))
}

// The longest route is a promise: if every question gets an answer, each uses up one of it.
pub proof fn every_answer_shortens_the_route(pool: [Hold], replies: [Reply], feature: Feature) {
  spec earlier = replies[..replies.size - 1]

  require replies.last() == some(Reply.felt(feature))
  require next_question(pool, earlier) == feature.question
  require every reply in earlier { reply is not :cant_tell(_) }

  claim 0
    <= question_order.longest_route(candidates(pool, replies))
    < question_order.longest_route(candidates(pool, earlier))

  field = candidates(pool, earlier)
  useful = Question.all.filter(
    question => can_narrow(question, field) and not was_asked(question, earlier)
  )
  prove every question: Question { Question.all.has(question) }
  prove every question: Question {
    not (can_narrow(question, field) and was_asked(question, earlier))
  }

  question_order.best_shortens_the_route(useful, field, feature, candidates(pool, replies))
}

pub proof fn longest_route_never_grows(pool: [Hold], fewer: [Hold], is_color_first: Bool) {
  require every hold in fewer { pool.has(hold) }
  claim longest_route(fewer, is_color_first) <= longest_route(pool, is_color_first)

  question_order.longest_route_never_grows(pool, fewer)
  prove every color: Color { route_after(color, fewer) <= route_after(color, pool) } by {
    question_order.longest_route_never_grows(
      candidates(pool, [:saw(color)]),
      candidates(fewer, [:saw(color)]),
    )
  }

  // Once a single color is left, the key is no longer than it was after that answer.
  if not colors_differ(fewer) {
    color = fewer.first()?.set.color else Color.blue
    question_order.longest_route_never_grows(candidates(pool, [:saw(color)]), fewer)
  }
}
