// Whatever Sort can ask about a hold, and its answers. The color is for the eyes, so it isn't a
// `Question`, which the key may choose. This is where the two are given one shape.
import ./collection { Color, Hold }
import ./features { Feature, Question }
import ./gym { Gym }

pub type Prompt = color | feel(Question)
pub type Answer = saw(Color) | felt(Feature)

// In the order that a hold is described.
pub fn Prompt.list(has_color: Bool) -> List<Prompt> {
  by_feel = Question.all.map(question => Prompt.feel(question))
  if has_color { [Prompt.color] + by_feel } else { by_feel }
}

pub fn Prompt.wording(self) -> Str {
  match self {
    :color => "What color is it?"
    :feel(question) => question.wording
  }
}

pub fn Prompt.topic(self) -> Str {
  match self {
    :color => "Color"
    :feel(question) => question.topic
  }
}

// The answers that are offered, in the order of their buttons and keys.
pub fn Prompt.answers(self, gym: Gym) -> List<Answer> {
  match self {
    :color => gym.colors().map(color => Answer.saw(color))
    :feel(question) => question.answers().map(feature => Answer.felt(feature))
  }
}

pub fn Prompt.true_answer(self, hold: Hold) -> Answer {
  match self {
    :color => :saw(hold.set.color)
    :feel(question) => :felt(hold.answer(question))
  }
}

pub fn Answer.prompt(self) -> Prompt {
  match self {
    :saw(_) => :color
    :felt(feature) => :feel(feature.question)
  }
}

pub fn Answer.is_true_of(self, hold: Hold) -> Bool {
  claim result == (@prompt().true_answer(hold) == self)

  match self {
    :saw(color) => hold.set.color == color
    :felt(feature) => hold.has(feature)
  }
}

// This goes on the answer's button.
pub fn Answer.label(self) -> Str {
  match self {
    :saw(color) => color.label
    :felt(feature) => feature.label
  }
}

// This makes sense without the question.
pub fn Answer.phrase(self) -> Str {
  match self {
    :saw(color) => color.name
    :felt(feature) => feature.phrase
  }
}
