import ./helpers { pieces }
import ./invented { invented_gym }

test "undoing an earlier confirmation returns that hold alone, and keeps the rest in order" {
  var ledger = Ledger(pieces([:bagel, :scone, :wren, :pip, :tusk]))
  expect ledger.mark_found("wren", 3)
    and ledger.mark_found("pip", 2)
    and ledger.mark_found("bagel", 1)
  expect ledger.pool(invented_gym()) == pieces([:scone, :tusk])

  ledger.undo("wren")
  expect ledger.pool(invented_gym()) == pieces([:scone, :wren, :tusk])
  expect ledger.finds.keys() == ["pip", "bagel"]
  expect ledger.tally(invented_gym().holds) == Tally { found: 2, missing: 3, off_the_wall: 5 }
}

test "a hold can't be marked as found twice, or if it never came off the wall" {
  var ledger = Ledger(pieces([:bagel, :bagel]))
  expect ledger.mark_found("bagel", 2)
  expect not ledger.mark_found("bagel", 1) and not ledger.mark_found("wren", 1)
  expect ledger.tally(invented_gym().holds) == Tally { found: 1, missing: 0, off_the_wall: 1 }
}

test "saved text that wouldn't add up isn't read" {
  expect json.try_decode<Ledger>(`{"stripped":["wren"],"finds":{"wren":2}}`) is not none
  expect json.try_decode<Ledger>(`{"stripped":["wren"],"finds":{"bagel":2}}`) is none
}

test "crating counts a hold from the pile, adds a stray, and ignores a hold that's crated" {
  var ledger = Ledger(pieces([:bagel, :wren]))
  expect ledger.crate("bagel", 2)
  expect ledger.tally(invented_gym().holds) == Tally { found: 1, missing: 1, off_the_wall: 2 }
  expect ledger.crate("tusk", 5)
  expect ledger.tally(invented_gym().holds) == Tally { found: 2, missing: 1, off_the_wall: 3 }
  expect not ledger.crate("bagel", 4)
  expect ledger.finds.keys() == ["bagel", "tusk"] and ledger.finds.values() == [2, 5]
  expect ledger.pool(invented_gym()) == pieces([:wren])
}

test "a new pile needs no yes only while nothing is crated or ticked by hand" {
  var ledger = Ledger([])
  gym = invented_gym()
  expect ledger.start_pile_without_loss(gym, gym.holds)
  expect ledger.start_pile_without_loss(gym, gym.holds_on("The Slab"))
  expect ledger.crate("wren", 1) and not ledger.start_pile_without_loss(gym, pieces([:tusk]))
  ledger.undo("wren")
  expect ledger.start_pile_without_loss(gym, pieces([:wren, :pip]))
  expect ledger.pool(gym) == pieces([:wren, :pip])
  expect not ledger.start_pile_without_loss(gym, pieces([:tusk]))
  expect ledger.crate("wren", 1)
  expect not ledger.start_pile_without_loss(gym, pieces([:tusk]))
  expect ledger.pool(gym) == pieces([:pip])
}

test "a stray that has since been listed goes to the pool when it's undone, and another doesn't" {
  var ledger = Ledger(pieces([:bagel]))
  expect ledger.crate("tusk", 1) and ledger.crate("wren", 1)
  ledger.set_stripped("tusk", true)
  for hold in ["tusk", "wren"] { ledger.undo(hold) }
  expect ledger.pool(invented_gym()) == pieces([:bagel, :tusk])
}
