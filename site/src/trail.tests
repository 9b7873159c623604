import ./helpers { felt, piece, pieces, saw, stock_of }
import ./invented { Piece }

const pile: Stock = stock_of([:cobble, :kettle])

fn trail_of(steps: [Step]) -> Trail {
  var trail = Trail(false)
  for step in steps { trail.add(step) }
  trail
}

test "each stage is reached" {
  expect Trail(false).stage(pile) == :asking(:feel(:grip))
  expect trail_of([:replied(felt(:pocket))]).stage(pile) == :identified(piece(:kettle))
  expect trail_of([:pointed(piece(:cobble))]).stage(pile) == :identified(piece(:cobble))
  expect trail_of([:replied(:cant_tell(:feel(:grip)))]).stage(pile) == :undecided
  expect trail_of([:replied(felt(:lip))]).stage(pile) == :nothing_fits
  expect Trail(false).stage(stock_of([])) == :empty_pool
}

test "searching the whole gym keeps the replies, and Back returns to the pile" {
  var trail = trail_of([
    :replied(felt(:wooden)), :replied(felt(:lip)), :replied(:not_this(piece(:newel))), :widened,
  ])
  expect trail.candidates(pile) == pieces([:cleat])
  trail.back()
  expect trail.stage(pile) == :nothing_fits
}

test "Back passes over a hold that was refused, and does nothing at the start" {
  var trail = trail_of([:pointed(piece(:cobble)), :replied(:not_this(piece(:cobble)))])
  expect trail.stage(pile) == :identified(piece(:kettle))
  for _ in 0..2 {
    trail.back()
    expect trail == Trail(false)
  }
}

test "true answers name each hold, and the unluckiest takes just the longest route" (
  rows: Set<Piece>,
  is_color_first: Bool,
) {
  stock = stock_of(rows.keys())
  var most = 0
  for hold in stock.pool() {
    var trail = Trail(is_color_first)
    while trail.stage(stock) is :asking(prompt) {
      trail.add(:replied(match prompt {
        :color => saw(hold.set.color)
        :feel(question) => felt(hold.answer(question))
      }))
    }

    expect trail.stage(stock) == :identified(hold)
    most = max(most, trail.steps.size)
  }

  expect most == key.longest_route(stock.pool(), is_color_first)
}
