// Writes the whole key out as a flora would, in numbered questions whose answers lead to another
// number or to holds. Botanists call each such question a couplet, and each answer a lead.
import ./collection { Hold }
import ./features { Feature, Question }
import ./key { Reply }

pub data Couplet { key number: Int, question: Question, leads: List<Lead> }
pub data Lead { key feature: Feature, destination: Destination }
pub type Destination = couplet(Int) | holds(List<Hold>)

pub fn write_out(pool: [Hold]) -> List<Couplet> {
  var couplets = List<Couplet>()
  _ = add_branch(edit couplets, pool, [])
  couplets
}

// Adds the couplets that follow these replies. Returns where they begin, or none if nothing fits.
fn add_branch(edit couplets: List<Couplet>, pool: [Hold], replies: [Reply]) -> Destination? {
  field = key.candidates(pool, replies)
  if field.is_empty() { return none }

  // The questions end only when the holds that are left feel the same.
  question = key.next_question(field, replies) else return :holds(field)
  number = couplets.size + 1
  couplets.push(Couplet { number, question, leads: [] })
  for feature in question.answers() {
    destination =
      add_branch(edit couplets, field, replies + [:answered(:felt(feature))]) else continue
    couplets[number - 1].leads.push(Lead { feature, destination })
  }

  :couplet(number)
}
