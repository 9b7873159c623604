// The steps that the setter has taken with one hold, and where they lead. The gym and the pile
// may change between one step and the next.
import ./collection { Color, Hold }
import ./features { Question }
import ./gym { Gym }
import ./key { Reply }
import ./nearness
import ./prompt { Answer, Prompt }
import ./stock { Stock }

// `widened` opens the search to the whole collection, and `pointed` picks a hold out by eye.
pub type Step = replied(Reply) | widened | pointed(Hold)

pub type Stage = asking(Prompt) | identified(Hold) | undecided | nothing_fits | empty_pool

pub type Trail { pub readonly is_color_first: Bool, pub readonly steps: List<Step> }
  // Only the latest step can point at a hold, so going back never lands on one that was passed
  // over.
  claim every at, step in @steps { step is not :pointed(_) or at == @steps.size - 1 }
  // Changing whether the color is asked takes a new trail, and so clears the answers.
  claim every method { @is_color_first == old @is_color_first }

pub fn Trail.new(is_color_first: Bool) -> Trail {
  claim result.is_color_first == is_color_first and result.steps.is_empty()

  Trail { is_color_first, steps: [] }
}

// The same steps, with each hold as the gym has it now. A step goes if its hold has gone.
pub fn Trail.as_of(self, gym: Gym) -> Trail {
  claim result.is_color_first == @is_color_first

  var current = Trail(@is_color_first)
  for step in @steps {
    current.add(match step {
      :pointed(hold) => :pointed(gym.hold(hold.id) else continue)
      :replied(:not_this(hold)) => :replied(:not_this(gym.hold(hold.id) else continue))
      else => step
    })
  }

  current
}

pub fn Trail.replies(self) -> List<Reply> {
  claim every reply: Reply { result.has(reply) == @steps.has(:replied(reply)) }

  @steps.filter_map(step => if step is :replied(given) { some(given) } else { none })
}

pub fn Trail.is_widened(self) -> Bool { @steps.has(:widened) }

pub fn Trail.pool(self, stock: Stock) -> List<Hold> {
  claim every hold: Hold {
    result.has(hold)
      == (stock.pool().has(hold) or (@steps.has(:widened) and stock.gym.holds.has(hold)))
  }

  claim result.all_distinct(it => it)

  if @is_widened() { stock.gym.holds } else { stock.pool() }
}

// Nothing that the setter has said is untrue of this hold.
spec fn fits(hold: Hold, trail: Trail) -> Bool {
  not key.is_refused(hold, trail.replies()) and key.fits_every_answer(hold, trail.replies())
}

pub fn Trail.candidates(self, stock: Stock) -> List<Hold> {
  claim every hold: Hold {
    result.has(hold)
      == ((stock.pool().has(hold) or (@steps.has(:widened) and stock.gym.holds.has(hold)))
        and fits(hold, self))
  }

  claim result.all_distinct(it => it)

  key.candidates(@pool(stock), @replies())
}

pub fn Trail.stage(self, stock: Stock) -> Stage {
  spec field = @candidates(stock)
  claim if @steps.last() is some(:pointed(hold)) {
    result == :identified(stock.named_by_picture(hold))
  } else {
    match result {
      :asking(prompt) =>
        key.can_narrow(prompt, field) and not @steps.has(:replied(:cant_tell(prompt)))
      :identified(hold) => field.has(hold)
        and hold == stock.twin_to_name(field[0])
        and every other in field { other.is_twin_of(hold) }
      :undecided => (any other in field { not other.is_twin_of(field[0]) })
        and every question: Question {
          if key.can_narrow(:feel(question), field) {
            @steps.has(:replied(:cant_tell(:feel(question))))
          }
        }
      :nothing_fits => field.is_empty() and not @pool(stock).is_empty()
      :empty_pool => @pool(stock).is_empty()
    }
  }

  // The color comes before any other question, whenever it's wanted and can narrow the field.
  claim (result == :asking(:color))
    == (@is_color_first
      and @steps.last() is not some(:pointed(_))
      and key.can_narrow(:color, field)
      and not @steps.has(:replied(:cant_tell(:color))))

  claim if result is :asking(:feel(question)) {
    key.next_question(@pool(stock), @replies()) == question
  }

  if @steps.last() is some(:pointed(hold)) { return :identified(stock.named_by_picture(hold)) }
  (pool, left, replies) = (@pool(stock), @candidates(stock), @replies())
  proof key.only_cant_tell_passes_over(:color, pool, replies)
  if @is_color_first and key.is_worth_asking(:color, left, replies) { return :asking(:color) }

  if key.next_question(pool, replies) is some(question) { return :asking(:feel(question)) }
  first = left.first() else return if pool.is_empty() { :empty_pool } else { :nothing_fits }
  if left.all(hold => hold.is_twin_of(first)) {
    proof named_twin_is_a_candidate(self, stock, first)
    :identified(stock.twin_to_name(first))
  } else {
    :undecided
  }
}

proof fn named_twin_is_a_candidate(trail: Trail, stock: Stock, hold: Hold) {
  require trail.candidates(stock).has(hold)
  claim trail.candidates(stock).has(stock.twin_to_name(hold))

  named = stock.twin_to_name(hold)
  prove every other: Hold { named.is_twin_of(other) == hold.is_twin_of(other) }
  prove fits(named, trail)
}

// Of any twins, only the one that the key would name is offered.
pub fn Trail.near_matches(self, stock: Stock) -> List<Hold> {
  claim every hold in result { @pool(stock).has(hold) and stock.twin_to_name(hold) == hold }
  claim result.all_distinct(it => it)

  pool = @pool(stock)
  offered = pool.filter(hold => stock.twin_to_name(hold) == hold)
  proof collection.filter_repeats_nothing(pool, hold => stock.twin_to_name(hold) == hold)
  nearness.nearest(offered, @replies())
}

pub fn Trail.add(edit self, step: Step) {
  claim @steps == (old @steps).filter(earlier => earlier is not :pointed(_)) + [step]

  // Going on from a hold that was pointed at means that it was the wrong one.
  @steps.retain(earlier => earlier is not :pointed(_))
  @steps.push(step)
}

// Takes back every step after the first `count`.
pub fn Trail.rewind(edit self, count: Size) {
  claim @steps == (old @steps)[..min(count, old @steps.size)]

  // Going back never rules out a hold of the pile.
  claim every stock: Stock {
    every hold in (old self).candidates(stock) {
      not stock.pool().has(hold) or @candidates(stock).has(hold)
    }
  }

  @steps.truncate(count)
}

pub fn Trail.back(edit self) {
  claim @steps == (old @steps)[..max(old @steps.size - 1, 0)]

  @rewind(max(@steps.size - 1, 0))
}

// A claim can't make a call that edits, so the lemmas below use these two.
fn after(trail: Trail, step: Step) -> Trail {
  var changed = copy trail
  changed.add(step)
  changed
}

fn after_back(trail: Trail) -> Trail {
  var changed = copy trail
  changed.back()
  changed
}

pub proof fn each_step_rules_out_just_what_it_should(
  trail: Trail,
  step: Step,
  stock: Stock,
  hold: Hold,
) {
  spec was_candidate = trail.candidates(stock).has(hold)
  claim after(trail, step).candidates(stock).has(hold) == match step {
    :replied(:cant_tell(_)) | :pointed(_) => was_candidate
    :replied(:answered(:saw(color))) => was_candidate and hold.set.color == color
    :replied(:answered(:felt(feature))) => was_candidate and hold.has(feature)
    :replied(:not_this(refused)) => was_candidate and not hold.is_twin_of(refused)
    :widened => was_candidate or (stock.gym.holds.has(hold) and fits(hold, trail))
  }

  (earlier, later) = (trail.replies(), after(trail, step).replies())
  prove every reply: Reply {
    later.has(reply) == (earlier.has(reply) or step == :replied(reply))
  }

  prove key.is_refused(hold, later)
    == (key.is_refused(hold, earlier)
      or (step is :replied(:not_this(twin)) and hold.is_twin_of(twin)))
  prove key.fits_every_answer(hold, later)
    == (key.fits_every_answer(hold, earlier)
      and if step is :replied(:answered(answer)) { answer.is_true_of(hold) })
}

pub proof fn every_answer_narrows(trail: Trail, answer: Answer, stock: Stock) {
  spec next = after(trail, :replied(:answered(answer)))

  require trail.stage(stock) == :asking(answer.prompt())

  claim next.candidates(stock).size < trail.candidates(stock).size

  (field, left) = (trail.candidates(stock), next.candidates(stock))
  prove every hold: Hold {
    left.has(hold) == (field.has(hold) and answer.is_true_of(hold))
  } by {
    each_step_rules_out_just_what_it_should(trail, :replied(:answered(answer)), stock, hold)
  }

  prove next.pool(stock) == trail.pool(stock)

  // Two candidates differ on the question, so this answer is untrue of at least one of them.
  prove any hold in field { not answer.is_true_of(hold) }
  collection.stricter_filter_keeps_fewer(
    trail.pool(stock),
    hold => field.has(hold),
    hold => left.has(hold),
  )
}

// If the step went on from a hold that was pointed at, Back takes back the pointing too.
pub proof fn back_reverses_a_step(trail: Trail, step: Step) {
  claim after_back(after(trail, step))
    == if trail.steps.last() is some(:pointed(_)) { after_back(trail) } else { trail }
}

spec fn is_picked_by_eye(named: Hold, trail: Trail) -> Bool {
  trail.steps.last() is some(:pointed(hold)) and named.is_twin_of(hold)
}

// The harm to rule out: a setter who says nothing untrue is sent to the wrong crate, or to none.
pub proof fn truth_never_misleads(trail: Trail, stock: Stock, held: Hold) {
  require (stock.pool().has(held) or (trail.is_widened() and stock.gym.holds.has(held)))
    and fits(held, trail)
  claim match trail.stage(stock) {
    :asking(_) | :undecided => trail.candidates(stock).has(held)
    :identified(named) => (named.is_twin_of(held)
        and (stock.pool().has(named) or not stock.pool().has(held)))
      or is_picked_by_eye(named, trail)
    :nothing_fits | :empty_pool => false
  }
}

// The harm to rule out among twins, however the verdict was reached: he's told to swap a hold while
// a twin isn't crated, or is offered a stray while one is missing.
pub proof fn no_verdict_miscounts_a_twin(trail: Trail, stock: Stock, named: Hold, twin: Hold) {
  require trail.stage(stock) == :identified(named)
  require stock.gym.holds.has(twin) and twin.is_twin_of(named)
  claim if stock.ledger.status(named.id) == :found { stock.ledger.status(twin.id) == :found }
  claim if stock.ledger.status(twin.id) == :missing { stock.ledger.status(named.id) == :missing }
}

// The harm that asking the color is for: a slip of the fingers sends a blue hold to a yellow crate.
pub proof fn no_slip_names_another_color(trail: Trail, stock: Stock, color: Color) {
  require trail.steps.has(:replied(:answered(:saw(color))))
  claim if trail.stage(stock) is :identified(named) {
    named.set.color == color or is_picked_by_eye(named, trail)
  }
}

// Apart from putting that one question, the box changes nothing that's asked or named.
pub proof fn the_box_only_adds_a_question(ticked: Trail, unticked: Trail, stock: Stock) {
  require ticked.steps == unticked.steps and not unticked.is_color_first
  claim unticked.stage(stock) != :asking(:color)
  claim ticked.stage(stock) == :asking(:color) or ticked.stage(stock) == unticked.stage(stock)
}

// Short of a "can't tell", he picks by eye only among holds of different sets that feel the same.
pub proof fn only_cant_tell_or_a_shared_feel_leaves_it_undecided(trail: Trail, stock: Stock) {
  spec field = trail.candidates(stock)

  require trail.stage(stock) == :undecided
  require every question: Question { not trail.steps.has(:replied(:cant_tell(:feel(question)))) }

  claim every hold in field { hold.feels_like(field[0]) }
  claim any hold in field { hold.set.id != field[0].set.id }
}
