import ./helpers { piece, pieces, stock_of }

test "any missing hold can be handed over, and no crated one" {
  var real = stock_of([:bagel, :wren, :tusk])
  _ = real.crate("wren", 1)
  expect [0, 1, 2].map(draw => PracticePile(real, draw).in_hand)
    == [some(piece(:bagel)), some(piece(:tusk)), some(piece(:bagel))]
}

test "a used-up pile is refilled by undoing one of its holds, but not a stray" {
  var practice = PracticePile(stock_of([:bagel]), 0)
  for hold in pieces([:bagel, :tusk]) { expect practice.crate(hold, 1, 0) }
  practice.undo(piece(:tusk))
  expect practice.in_hand is none
  practice.undo(piece(:bagel))
  expect practice.in_hand == piece(:bagel) and practice.stock == stock_of([:bagel])
}
