test "an easy slip ranks ahead of a plain difference, in either direction" {
  expect nearest([:erratic, :cobble], [:felt(:small)]) == [:cobble, :erratic]
  expect nearest([:pebble, :cobble], [:felt(:large)]) == [:cobble, :pebble]
}

test "differences add up, can't tell adds nothing, and a refused hold isn't offered" {
  replies: List<Reply> = [:felt(:toe), :felt(:pocket), :cant_tell(:thumb), :not_this(:urchin)]
  pool: List<Hold> = [:erratic, :cobble, :pebble, :scree, :urchin, :waffle]
  expect pool.map(hold => distance(hold, replies)) == [4, 4, 3, 2, 1, 1]
  expect nearest(pool, replies) == [:waffle, :scree, :pebble]
  expect nearest([], replies) == []
}
