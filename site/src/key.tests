import random

// Replies truthfully about a hold until the questions end, with "can't tell" for the `numb` ones.
pub fn key_out(hold: Hold, pool: [Hold], numb: [Question] = []) -> List<Reply> {
  var replies = List<Reply>()
  while next_question(pool, replies) is some(question) {
    replies.push(
      if numb.has(question) { :cant_tell(question) } else { :felt(hold.answer(question)) }
    )
  }

  replies
}

test "each kind of reply leaves the right holds" {
  beaks: List<Hold> = [:pelican, :toucan, :puffin, :macaw, :finch, :wren]
  expect candidates(beaks, [:felt(:pinch)]) == [:toucan, :puffin, :finch]
  expect candidates(beaks, [:felt(:pinch), :not_this(:puffin)]) == [:toucan, :finch]
  expect candidates(beaks, [:cant_tell(:thumb)]) == beaks
  expect candidates(beaks, [:felt(:wooden)]) == []
}

test "only a question that tells the candidates apart is asked" {
  expect next_question([:cobble, :kettle], []) == Question.grip
  expect next_question([:cobble, :kettle], [:cant_tell(:grip)]) is none
  expect next_question([:cobble], []) is none
  expect next_question([], []) is none
}

test "true answers end on the hold alone" {
  hold = Hold.all[each(0..86)]
  expect candidates(Hold.all, key_out(hold, Hold.all)) == [hold]
}

test "a hold survives whichever questions can't be told" (
  hold: Hold,
  others: Set<Hold>,
  numb: List<Question>,
) {
  pool = Hold.all.filter(other => other == hold or others.has(other))
  expect candidates(pool, key_out(hold, pool, numb)).has(hold)
}

test "the longest route is what the unluckiest hold really takes" (holds: Set<Hold>) {
  pool = holds.keys()
  expect question_order.longest_route(pool)
    == (pool.map(hold => key_out(hold, pool).size).max() else 0)
}

test "the longest route never grows as the pile shrinks" {
  var rng = random.new(each(0..5)), pool = Hold.all.list()
  rng.shuffle(edit pool)
  var before = question_order.longest_route(pool)
  expect before == 5  // A separate search of every order found none shorter.
  while pool.pop() is not none {
    after = question_order.longest_route(pool)
    expect after <= before
    before = after
  }

  expect before == 0
}
