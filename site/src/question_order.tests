import ./collection { Feel }
import ./helpers { piece, pieces }

test "a shorter route beats a more even split" {
  // The outline splits these 3, 1, 1, but no one question then settles Kettle, Bagel and Pan.
  field = pieces([:kettle, :bagel, :waffle, :phobos, :pan])
  expect unevenness(:outline, field) == 11 and unevenness(:fingers, field) == 13
  expect best([:outline, :fingers, :thumb], field) == Question.fingers
  expect longest_route(field) == 2
}

test "a tie goes to the most even split, wherever that question is listed" {
  // Either order takes two questions. Fingers splits these 1, 3, and the grip 2, 1, 1.
  field = pieces([:erratic, :cobble, :kettle, :horn])
  for question in [Question.fingers, Question.grip] {
    expect most_needed_after(question, [:fingers, :grip], field) == 1
  }

  expect best([:fingers, :grip], field) == Question.grip
  expect best([:grip, :fingers], field) == Question.grip
}

test "of two questions that are equally good, the earlier is asked" {
  field = pieces([:erratic, :drumlin, :esker, :cobble])
  expect best([:fingers, :thumb], field) == Question.fingers
  expect best([:thumb, :fingers], field) == Question.thumb
}

// Tries every order, with no shortcut and no memory.
fn plain_route(field: [Hold]) -> Int {
  Question.all
      .filter_map(question => {
        groups = field.group_by(hold => hold.answer(question)).values()
        if groups.size < 2 { return none }
        some(1 + (try groups.map(group => plain_route(group)).max()))
      })
      .min()
    else 0
}

test "with twins and near twins, the longest route is what a plain search finds" (masks: [u8; 12]) {
  base = piece(:bagel)
  field = masks.map(mask => {
    feel = Feel {
      ..base.feel,
      fingers: Question.fingers.answers()[mask % 2],
      thumb: Question.thumb.answers()[mask / 2 % 2],
      fixing: Question.fixing.answers()[mask / 4 % 2],
      grip: Question.grip.answers()[mask / 8 % 2],
      bulk: Question.bulk.answers()[mask / 16 % 3],
    }

    Hold { ..base, feel }
  })

  expect longest_route(field) == plain_route(field)
}
