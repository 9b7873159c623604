test "any missing hold can be handed over, and no crated one" {
  var real = Ledger([:bagel, :wren, :tusk])
  _ = real.crate(:wren, 1)
  expect [0, 1, 2].map(draw => PracticePile(real, draw).in_hand)
    == [some(Hold.bagel), some(Hold.tusk), some(Hold.bagel)]
}

test "a used-up pile is refilled by undoing one of its holds, but not a stray" {
  var practice = PracticePile(Ledger([:bagel]), 0)
  for hold in [Hold.bagel, Hold.tusk] { expect practice.crate(hold, 1, 0) }
  practice.undo(:tusk)
  expect practice.in_hand is none
  practice.undo(:bagel)
  expect practice.in_hand == Hold.bagel and practice.ledger == Ledger([:bagel])
}
