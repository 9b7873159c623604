import ./gyms { named, small_gym }
import ./helpers { piece, pieces, stock_of }

test "any missing hold can be handed over, and no crated one" {
  var real = stock_of([:bagel, :wren, :tusk])
  _ = real.crate("wren", 1)
  expect [0, 1, 2].map(draw => PracticePile(real, draw).in_hand)
    == [some(piece(:bagel)), some(piece(:tusk)), some(piece(:bagel))]
}

test "a used-up pile is refilled by undoing one of its holds, but not a stray" {
  var practice = PracticePile(stock_of([:bagel]), 0)
  for hold in pieces([:bagel, :tusk]) { expect practice.crate(hold, 1, 0) }
  practice.undo(piece(:tusk))
  expect practice.in_hand is none
  practice.undo(piece(:bagel))
  expect practice.in_hand == piece(:bagel) and practice.stock == stock_of([:bagel])
}

test "confirming a twin of the hold in hand hands over another" {
  small = small_gym()
  var practice = PracticePile(Stock(small, small.holds), 2)
  expect practice.in_hand == named(small, "Chip 3")
  expect practice.crate(named(small, "Chip 1"), 1, 2)
  expect practice.in_hand == named(small, "Bucket")
}
