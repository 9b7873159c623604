import ./features { Question }

expect invented_gym().holds.size == 86
expect Piece.bagel.hold().name == "Bagel" and Piece.bagel.hold().set.name == "Bakery"

expect invented_gym().pieces("beaks").map(hold => hold.name)
  == ["Pelican", "Toucan", "Puffin", "Macaw", "Finch", "Wren"]

expect invented_gym().walls() == ["The Cave", "The Prow", "The Slab"]
expect invented_gym().walls().map(wall => invented_gym().holds_on(wall).size) == [52, 22, 12]

test "a hold answers each question from its own row, and its set's" {
  answers = Question.all.map(question => Piece.bagel.hold().answer(question))
  expect answers == [:four, :pinch, :bolt, :pocket, :medium, :round, :hollow, :gritty]
}

test "no two holds feel the same" {
  for hold in invented_gym().holds {
    alike = invented_gym().holds
      .filter(other => Question.all.all(question => other.has(hold.answer(question))))
    expect alike == [hold]
  }
}

test "every answer is true of some hold" {
  for feature in Feature.all { expect invented_gym().holds.any(hold => hold.has(feature)) }
}
