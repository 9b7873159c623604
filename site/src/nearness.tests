import ./collection { Color }
import ./helpers { felt, piece, pieces, saw }

test "an easy slip ranks ahead of a plain difference, in either direction" {
  expect nearest(pieces([:erratic, :cobble]), [felt(:small)]) == pieces([:cobble, :erratic])
  expect nearest(pieces([:pebble, :cobble]), [felt(:large)]) == pieces([:cobble, :pebble])
}

test "differences add up, can't tell adds nothing, and a refused hold isn't offered" {
  replies: List<Reply> = [
    felt(:toe), felt(:pocket), :cant_tell(:feel(:thumb)), :not_this(piece(:urchin)),
  ]
  pool = pieces([:erratic, :cobble, :pebble, :scree, :urchin, :waffle])
  expect pool.map(hold => distance(hold, replies)) == [4, 4, 3, 2, 1, 1]
  expect nearest(pool, replies) == pieces([:waffle, :scree, :pebble])
  expect nearest([], replies) == []
}

test "holds that are equally near keep the pool's order" {
  expect nearest(pieces([:wren, :erratic, :pip, :scree, :bung]), [felt(:two)])
    == pieces([:wren, :pip, :scree])
}

test "only neighbors on a scale count as an easy slip" {
  scales: List<List<Feature>> = [
    [:toe, :two, :four, :eight],
    [:pinch, :open],
    [:bolt, :both],
    [:lip, :edge, :slope],
    [:small, :medium, :large],
  ]
  for said in Feature.all {
    for actual in said.question.answers() {
      are_neighbors = scales.any(
        scale => scale.find(said) is some(a)
          and scale.find(actual) is some(b)
          and (a - b).abs() == 1
      )
      expected = if said == actual { 0 } else if are_neighbors { 1 } else { 2 }
      expect gap(:felt(said), :felt(actual)) == expected
    }
  }
}

test "any wrong color is a full difference, and never an easy slip" {
  (said, bagel) = (Color.all[each(0..10)], piece(:bagel))
  expect distance(bagel, [saw(said)]) == if said == :yellow { 0 } else { 2 }
  expect distance(bagel, [:cant_tell(:color)]) == 0
}
