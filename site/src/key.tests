import random
import ./helpers { felt, piece, pieces, saw }
import ./invented { Piece, invented_gym }

// Replies truthfully about a hold until the questions end, with "can't tell" for the `numb` ones.
pub fn key_out(hold: Hold, pool: [Hold], numb: [Question] = []) -> List<Reply> {
  var replies = List<Reply>()
  while next_question(pool, replies) is some(question) {
    replies.push(
      if numb.has(question) { :cant_tell(:feel(question)) } else { felt(hold.answer(question)) }
    )
  }

  replies
}

test "each kind of reply leaves the right holds" {
  beaks = pieces([:pelican, :toucan, :puffin, :macaw, :finch, :wren])
  expect candidates(beaks, [felt(:pinch)]) == pieces([:toucan, :puffin, :finch])
  expect candidates(beaks, [felt(:pinch), :not_this(piece(:puffin))]) == pieces([:toucan, :finch])
  expect candidates(beaks, [:cant_tell(:feel(:thumb))]) == beaks
  expect candidates(beaks, [felt(:wooden)]) == []
}

test "a color leaves the holds of every set that has it, and counts as a question" {
  pool = pieces([:bagel, :wren, :tusk])
  expect candidates(pool, [saw(:yellow)]) == pieces([:bagel, :wren])
  expect candidates(pool, [saw(:yellow), felt(:toe)]) == pieces([:wren])
  expect candidates(pool, [saw(:red)]) == []
  expect candidates(pool, [:cant_tell(:color)]) == pool
  expect questions_asked([each(saw(:red), Reply.cant_tell(:color)), felt(:toe)]) == 2
}

test "only a question that tells the candidates apart is asked" {
  expect next_question(pieces([:cobble, :kettle]), []) == Question.grip
  expect next_question(pieces([:cobble, :kettle]), [:cant_tell(:feel(:grip))]) is none
  expect next_question(pieces([:cobble]), []) is none
  expect next_question([], []) is none
}

test "true answers end on the hold alone" {
  hold = invented_gym().holds[each(0..86)]
  expect candidates(invented_gym().holds, key_out(hold, invented_gym().holds)) == [hold]
}

test "a hold survives whichever questions can't be told" (
  row: Piece,
  others: Set<Piece>,
  numb: List<Question>,
) {
  hold = row.hold()
  pool = pieces(Piece.all.filter(other => other == row or others.has(other)))
  expect candidates(pool, key_out(hold, pool, numb)).has(hold)
}

test "the longest route is what the unluckiest hold really takes" (rows: Set<Piece>) {
  pool = pieces(rows.keys())
  expect question_order.longest_route(pool)
    == (pool.map(hold => key_out(hold, pool).size).max() else 0)
}

test "the longest route never grows as the pile shrinks" {
  var rng = random.new(each(0..5)), pool = copy invented_gym().holds
  rng.shuffle(edit pool)
  var before = question_order.longest_route(pool)
  expect before == 5  // A separate search of every order found none shorter.
  while pool.pop() is not none {
    after = question_order.longest_route(pool)
    expect after <= before
    before = after
  }

  expect before == 0
}
