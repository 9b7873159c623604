import ./helpers { pieces }
import ./invented { Piece, invented_gym }

fn follow(couplets: [Couplet], hold: Hold) -> List<Hold>? {
  var number = 1
  loop {
    couplet = try couplets.first_where(it => it.number == number)
    lead = try couplet.leads.first_where(it => it.feature == hold.answer(couplet.question))
    match lead.destination {
      :couplet(next) => number = next
      :holds(found) => return found
    }
  }
}

expect write_out([]) == [] and write_out(pieces([:bagel])) == []

test "the key to the whole gym leads each hold to itself" {
  couplets = write_out(invented_gym().holds)
  for hold in invented_gym().holds { expect follow(couplets, hold) == some([hold]) }
}

test "the key to any pile has one ending for each hold, and no idle question" (rows: Set<Piece>) {
  holds = pieces(rows.keys())
  if holds.size < 2 { return }
  couplets = write_out(holds)
  for hold in holds { expect follow(couplets, hold) == some([hold]) }
  expect couplets.sum(it => it.leads.count(lead => lead.destination is :holds(_))) == holds.size
  expect couplets.all(it => it.leads.size >= 2)
}
