// Chooses among the questions that are worth asking.
//
// Always taking the most even split can make the key longer when a hold leaves the pile. So this
// looks ahead, and takes the question whose longest route to a single hold is the shortest.
import ./collection { Hold }
import ./features { Question }

pub fn best(questions: [Question], field: [Hold]) -> Question? {
  claim if result is some(question) { questions.has(question) } else { questions.is_empty() }

  questions.min_by(
    question => (most_needed_after(question, questions, field), unevenness(question, field))
  )
}

// The most questions that any hold of the pool takes, if each gets an answer.
pub fn longest_route(pool: [Hold]) -> Int { most_needed(Question.all, pool) }

fn most_needed(questions: [Question], field: [Hold]) -> Int {
  var limit = 0
  while not ends_within(limit, questions, field) { limit += 1 }
  limit
}

fn most_needed_after(first: Question, questions: [Question], field: [Hold]) -> Int {
  split(field, first).map(group => most_needed(questions, group)).max() else 0
}

// Whether `limit` of these questions are always enough to learn all that they can tell.
fn ends_within(limit: Int, questions: [Question], field: [Hold]) -> Bool {
  // Each question that's worth asking rules out at least one hold.
  if field.size <= limit + 1 { return true }

  var is_settled = true
  for question in questions {
    groups = split(field, question)
    if groups.size == 1 { continue }
    if limit == 0 { return false }
    if groups.all(group => ends_within(limit - 1, questions, group)) { return true }
    is_settled = false
  }

  is_settled
}

// This is in proportion to the number of holds that an answer leaves, on average.
fn unevenness(question: Question, field: [Hold]) -> Int {
  split(field, question).sum(group => group.size * group.size)
}

fn split(field: [Hold], question: Question) -> List<List<Hold>> {
  field.group_by(hold => hold.answer(question)).values()
}
