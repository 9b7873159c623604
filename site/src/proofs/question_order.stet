part of question_order

// A plan that settles a field also settles any part of it, once its idle questions are skipped.
proof fn plan_carries_over(
  limit: Int,
  questions: [Question],
  field: [Hold],
  new_limit: Int,
  new_questions: [Question],
  fewer: [Hold],
) {
  require can_settle(limit, questions, field) and 0 <= limit <= new_limit
  require every hold in fewer { field.has(hold) }
  require every question: Question {
    if tells_apart(question, fewer) { questions.has(question) == new_questions.has(question) }
  }

  decreases limit
  claim can_settle(new_limit, new_questions, fewer)

  if none_helps(new_questions, fewer) { return }
  prove not none_helps(questions, field)
  prove every first in questions {
    if tells_apart(first, field) and settles_after(first, limit - 1, questions, field) {
      can_settle(new_limit, new_questions, fewer)
    }
  } by {
    if tells_apart(first, fewer) {
      prove every answer: Feature {
        can_settle(new_limit - 1, new_questions, left_by(first, answer, fewer))
      } by {
        plan_carries_over(
          limit - 1,
          questions,
          left_by(first, answer, field),
          new_limit - 1,
          new_questions,
          left_by(first, answer, fewer),
        )
      }
    } else {
      plan_carries_over(
        limit - 1,
        questions,
        left_by(first, fewer[0].answer(first), field),
        new_limit,
        new_questions,
        fewer,
      )
    }
  }
}

proof fn small_field_settles(limit: Int, questions: [Question], field: [Hold]) {
  require limit >= 0 and field.size <= limit + 1
  decreases limit
  claim can_settle(limit, questions, field)

  prove every first in questions {
    if tells_apart(first, field) {
      limit > 0 and settles_after(first, limit - 1, questions, field)
    }
  } by {
    prove every answer: Feature {
      can_settle(limit - 1, questions, left_by(first, answer, field))
    } by {
      // Each answer leaves a smaller field, which one question fewer is enough for.
      prove left_by(first, answer, field).size < field.size
      small_field_settles(limit - 1, questions, left_by(first, answer, field))
    }
  }
}

proof fn few_questions_settle(limit: Int, questions: [Question], field: [Hold]) {
  require questions.count(question => tells_apart(question, field)) <= limit
  decreases limit
  claim can_settle(limit, questions, field)

  prove every first in questions {
    if tells_apart(first, field) {
      limit > 0 and settles_after(first, limit - 1, questions, field)
    }
  } by {
    prove every answer: Feature {
      can_settle(limit - 1, questions, left_by(first, answer, field))
    } by {
      // Once it's answered, the first question no longer helps, and no other has begun to.
      left = left_by(first, answer, field)
      fewer_help(
        questions,
        question => tells_apart(question, field),
        question => tells_apart(question, left),
      )
      few_questions_settle(limit - 1, questions, left)
    }
  }
}

proof fn fewer_help(
  questions: [Question],
  helped: fn(Question) -> Bool,
  helps: fn(Question) -> Bool,
) {
  require every question in questions { helped(question) or not helps(question) }
  require any question in questions { helped(question) and not helps(question) }
  claim questions.count(helps) < questions.count(helped)
}

proof fn a_higher_limit_is_met_too(
  first: Question,
  limit: Int,
  higher: Int,
  questions: [Question],
  field: [Hold],
) {
  require 0 <= limit <= higher and settles_after(first, limit, questions, field)
  claim settles_after(first, higher, questions, field)

  prove every answer: Feature { can_settle(higher, questions, left_by(first, answer, field)) } by {
    left = left_by(first, answer, field)
    plan_carries_over(limit, questions, left, higher, questions, left)
  }
}

proof fn about_groups(field: [Hold], question: Question, groups: Map<Feature, List<Hold>>) {
  require every hold in field { groups.has(hold.answer(question)) }
  require every answer, group in groups {
    group.size > 0 and identical(group, left_by(question, answer, field))
  }

  claim if groups.size > 1 { tells_apart(question, field) }
  claim groups.values().sum(group => group.size * group.size) == holds_left(question, field)

  entries = groups.entry_list()

  sum_by_groups(
    field,
    hold => hold.answer(question),
    groups,
    hold => left_by(question, hold.answer(question), field).size,
  )
  prove every entry in entries {
    entry.value.sum(hold => left_by(question, hold.answer(question), field).size)
      == entry.value.size * entry.value.size
  } by {
    sum_of_equals(
      entry.value,
      hold => left_by(question, hold.answer(question), field).size,
      entry.value.size,
    )
  }
}

proof fn sum_of_equals(holds: [Hold], value_of: fn(Hold) -> Int, value: Int) {
  require every hold in holds { value_of(hold) == value }
  claim holds.sum(value_of) == holds.size * value
}

// Leaving out the idle questions loses no plan, so the best of the rest begins a shortest one.
proof fn best_begins_a_plan(useful: [Question], field: [Hold], chosen: Question, limit: Int) {
  require every question: Question { useful.has(question) == tells_apart(question, field) }
  require best(useful, field) == chosen
  require limit >= 0 and can_settle(limit, Question.all, field)
  claim limit > 0 and settles_after(chosen, limit - 1, useful, field)

  plan_carries_over(limit, Question.all, field, limit, useful, field)
}
