// Chooses among the questions that are worth asking.
//
// Always taking the most even split can make the key longer when a hold leaves the pile. So this
// looks ahead, and takes the question whose longest route to a single hold is the shortest.
import ./collection { Hold }
import ./features { Feature, Question }

part proofs/question_order

pub spec fn tells_apart(question: Question, field: [Hold]) -> Bool {
  any a in field {
    any b in field { a.answer(question) != b.answer(question) }
  }
}

spec fn none_helps(questions: [Question], field: [Hold]) -> Bool {
  every question in questions { not tells_apart(question, field) }
}

spec fn left_by(question: Question, answer: Feature, field: [Hold]) -> [Hold] {
  field.filter(hold => hold.answer(question) == answer)
}

// Some plan of at most `limit` questions settles the field, whatever the answers are.
spec fn can_settle(limit: Int, questions: [Question], field: [Hold]) -> Bool {
  none_helps(questions, field)
    or (limit > 0 and any first in questions {
      tells_apart(first, field) and every answer: Feature {
        can_settle(limit - 1, questions, left_by(first, answer, field))
      }
    })
}

spec fn settles_after(first: Question, limit: Int, questions: [Question], field: [Hold]) -> Bool {
  every answer: Feature { can_settle(limit, questions, left_by(first, answer, field)) }
}

// How many holds the true answer leaves, added up over each hold that might be in hand.
spec fn holds_left(question: Question, field: [Hold]) -> Int {
  field.sum(hold => left_by(question, hold.answer(question), field).size)
}

pub fn best(questions: [Question], field: [Hold]) -> Question? {
  claim if result is some(question) { questions.has(question) } else { questions.is_empty() }

  // No other question leaves a shorter longest route, or an equal one with a more even split.
  claim if result is some(chosen) {
    every other in questions {
      (most_needed_after(chosen, questions, field), unevenness(chosen, field))
        <= (most_needed_after(other, questions, field), unevenness(other, field))
    }
  }

  // So a limit that can be met by starting with any of them can be met by starting with this one.
  claim if result is some(chosen) {
    every other in questions {
      every limit: Int {
        if limit >= 0 and settles_after(other, limit, questions, field) {
          settles_after(chosen, limit, questions, field)
        }
      }
    }
  }

  questions.min_by(
    question => (most_needed_after(question, questions, field), unevenness(question, field))
  )
}

// The most questions that any hold of the pool takes, if each gets an answer.
pub fn longest_route(pool: [Hold]) -> Int {
  claim result >= 0 and can_settle(result, Question.all, pool)
  claim every limit in 0..result { not can_settle(limit, Question.all, pool) }

  most_needed(Question.all, pool)
}

pub proof fn longest_route_never_grows(pool: [Hold], fewer: [Hold]) {
  require every hold in fewer { pool.has(hold) }
  claim longest_route(fewer) <= longest_route(pool)

  longest = longest_route(pool)
  plan_carries_over(longest, Question.all, pool, longest, Question.all, fewer)
}

pub proof fn best_shortens_the_route(
  useful: [Question],
  field: [Hold],
  answer: Feature,
  left: [Hold],
) {
  require every question: Question { useful.has(question) == tells_apart(question, field) }
  require best(useful, field) == answer.question
  require every hold in left { field.has(hold) and hold.has(answer) }
  claim longest_route(left) < longest_route(field)

  longest = longest_route(field)
  best_begins_a_plan(useful, field, answer.question, longest)
  plan_carries_over(
    longest - 1,
    useful,
    left_by(answer.question, answer, field),
    longest - 1,
    Question.all,
    left,
  )
}

// The same answers in another order leave the same holds, so a search remembers what it has
// learned.
data Finding { limit: Int, field: List<Hold>, is_enough: Bool }

// One bit for each answer that led to a field. It only says where to look among the findings.
type Route = u32

type Findings = Map<Route, Finding>

spec fn are_true(findings: Findings, questions: [Question]) -> Bool {
  every _, finding in findings {
    finding.is_enough == can_settle(finding.limit, questions, finding.field)
  }
}

fn most_needed(questions: [Question], field: [Hold]) -> Int {
  claim result >= 0 and can_settle(result, questions, field)
  claim every limit in 0..result { not can_settle(limit, questions, field) }

  var limit = 0, findings: Findings = Map()
  while not ends_within(limit, questions, field, 0, edit findings) { limit += 1 }

  limit
}

fn most_needed_after(first: Question, questions: [Question], field: [Hold]) -> Int {
  claim result >= 0 and settles_after(first, result, questions, field)
  claim every limit: Int {
    limit < 0 or settles_after(first, limit, questions, field) == (limit >= result)
  }

  var most = 0, findings: Findings = Map()
  while not ends_after(first, most, questions, field, 0, edit findings) { most += 1 }

  prove every limit: Int {
    if limit >= most { settles_after(first, limit, questions, field) }
  } by {
    a_higher_limit_is_met_too(first, most, limit, questions, field)
  }

  most
}

// Whether `limit` of these questions are always enough to learn all that they can tell.
fn ends_within(
  limit: Int,
  questions: [Question],
  field: [Hold],
  route: Route,
  edit findings: Findings,
) -> Bool {
  proved require limit >= 0 and are_true(findings, questions)
  claim result == can_settle(limit, questions, field)
  claim are_true(findings, questions)

  // Each question that's worth asking rules out at least one hold.
  if field.size <= limit + 1 {
    proof small_field_settles(limit, questions, field)
    return true
  }

  if findings.get(route) is some(found) and found.limit == limit and found.field == field {
    return found.is_enough
  }

  // Nor is any worth asking twice.
  useful = questions.filter(
    question => field.any(hold => hold.answer(question) != field[0].answer(question))
  )
  if useful.size <= limit {
    proof few_questions_settle(limit, questions, field)
    return true
  }

  if limit == 0 { return false }

  var is_enough = false
  for at, first in useful {
    invariant are_true(findings, questions) and not is_enough
    invariant every tried in useful[..at] { not settles_after(tried, limit - 1, questions, field) }

    is_enough = ends_after(first, limit - 1, questions, field, route, edit findings)
    if is_enough { break }
  }

  findings[route] = Finding { limit, field, is_enough }
  is_enough
}

fn ends_after(
  first: Question,
  limit: Int,
  questions: [Question],
  field: [Hold],
  route: Route,
  edit findings: Findings,
) -> Bool {
  proved require limit >= 0 and are_true(findings, questions)
  claim result == settles_after(first, limit, questions, field)
  claim are_true(findings, questions)

  for answer in Feature.all {
    if answer.question != first { continue }
    left = field.filter(hold => hold.answer(first) == answer)
    if not ends_within(limit, questions, left, route | (u32(1) << Int(answer)), edit findings) {
      return false
    }
  }

  true
}

// This is in proportion to the number of holds that an answer leaves, on average.
fn unevenness(question: Question, field: [Hold]) -> Int {
  claim result == holds_left(question, field)

  split(field, question).sum(group => group.size * group.size)
}

fn split(field: [Hold], question: Question) -> List<List<Hold>> {
  claim is_split(result, question, field)
  claim (result.size > 1) == tells_apart(question, field)
  claim result.sum(group => group.size * group.size) == holds_left(question, field)

  groups = field.group_by(hold => hold.answer(question))
  proof about_groups(field, question, groups)
  groups.values()
}

spec fn is_split(groups: [List<Hold>], question: Question, field: [Hold]) -> Bool {
  (every group in groups {
    group.size > 0 and group == left_by(question, group[0].answer(question), field)
  })
    and every hold in field {
      any group in groups { group == left_by(question, hold.answer(question), field) }
    }
}
