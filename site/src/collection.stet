// What a gym owns: holds, and the sets that they belong to.
import json { Json }
import ./features { Feature, Question }
import ./limits { last_crate }

pub table Color | label: Str {
  blue          | "Blue"
  yellow        | "Yellow"
  red           | "Red"
  violet        | "Violet"
  green         | "Green"
  timber        | "Timber"
  black         | "Black"
  white         | "White"
  orange        | "Orange"
  pink          | "Pink"
}

pub Color is Json

// An id stays with its set or hold through every change to it.
pub type SetId = Text
pub type HoldId = Text

// This message, for a loaded file, has to spell the limit out.
pub type Crate = Int where 1 <= it <= last_crate, "must be from 1 to 999"

pub data HoldSet {
  key id: SetId,
  name: Text,
  crate: Crate,
  color: Color,
  surface: Feature,
  wall: Text?,
} where surface.question == :surface

pub HoldSet is Json

// A hold's own answers. Its surface is its set's.
pub data Feel {
  fingers: Feature,
  thumb: Feature,
  fixing: Feature,
  grip: Feature,
  bulk: Feature,
  outline: Feature,
  back: Feature,
}
  where fingers.question == :fingers
    and thumb.question == :thumb
    and fixing.question == :fixing
    and grip.question == :grip
    and bulk.question == :bulk
    and outline.question == :outline
    and back.question == :back

pub Feel is Json

pub fn Feel.of<E>(answer_to: fn(Question) -> Feature fails E) -> Feel fails E {
  Feel {
    fingers: answer_to(:fingers),
    thumb: answer_to(:thumb),
    fixing: answer_to(:fixing),
    grip: answer_to(:grip),
    bulk: answer_to(:bulk),
    outline: answer_to(:outline),
    back: answer_to(:back),
  }
}

// `seed` gives its picture lumps of its own, which are the same every time that it's drawn.
pub data Hold { key id: HoldId, name: Text, set: HoldSet, feel: Feel, seed: u16 }

// The true answer to a question about this hold.
pub fn Hold.answer(self, question: Question) -> Feature {
  claim result.question == question

  match question {
    :fingers => @feel.fingers
    :thumb => @feel.thumb
    :fixing => @feel.fixing
    :grip => @feel.grip
    :bulk => @feel.bulk
    :outline => @feel.outline
    :back => @feel.back
    :surface => @set.surface
  }
}

pub fn Hold.has(self, feature: Feature) -> Bool {
  claim result == any question: Question { @answer(question) == feature }

  @answer(feature.question) == feature
}

pub fn Hold.feels_like(self, other: Hold) -> Bool {
  claim result == every question: Question { @answer(question) == other.answer(question) }

  @feel == other.feel and @set.surface == other.set.surface
}

// Any twin will do for another. A hold counts as its own twin.
pub fn Hold.is_twin_of(self, other: Hold) -> Bool {
  claim result
    == (@set.id == other.set.id and every feature: Feature { @has(feature) == other.has(feature) })

  @set.id == other.set.id and @feels_like(other)
}

// The rest are lemmas for other modules' proofs.

pub proof fn filter_repeats_nothing(holds: [Hold], is_kept: fn(Hold) -> Bool) {
  require holds.all_distinct(it => it)
  claim holds.filter(is_kept).all_distinct(it => it)
}

pub proof fn stricter_filter_keeps_fewer(
  holds: [Hold],
  loose: fn(Hold) -> Bool,
  strict: fn(Hold) -> Bool,
) {
  require every hold in holds { loose(hold) or not strict(hold) }
  require any hold in holds { loose(hold) and not strict(hold) }
  claim holds.filter(strict).size < holds.filter(loose).size
}
