expect Hold.all.size == 86
expect Hold.bagel.title() == "Bagel" and Hold.bagel.set.title() == "Bakery"
expect HoldSet.beaks.pieces() == [:pelican, :toucan, :puffin, :macaw, :finch, :wren]

test "a hold answers each question from its own row, and its set's" {
  answers = Question.all.map(question => Hold.bagel.answer(question))
  expect answers == [:four, :pinch, :bolt, :pocket, :medium, :round, :hollow, :gritty]
}

test "no two holds feel the same" {
  for hold in Hold.all {
    alike = Hold.all.filter(other => Question.all.all(question => other.has(hold.answer(question))))
    expect alike == [hold]
  }
}

test "every answer is true of some hold" {
  for feature in Feature.all { expect Hold.all.any(hold => hold.has(feature)) }
}
