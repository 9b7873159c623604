// What a pair of hands can find out about a hold: the questions, and the answers to each.
import json { Json }

// Where two questions are equally good, the key asks the earlier one.
pub table Question | topic: Str | wording: Str {
  fingers          | "Fingers"  | "How many fingers fit?"
  thumb            | "Thumb"    | "Does your thumb oppose?"
  fixing           | "Fixing"   | "A bolt, or screws?"
  grip             | "Grip"     | "What do your fingers find?"
  bulk             | "Size"     | "How big is it?"
  outline          | "Outline"  | "What shape is its rim?"
  back             | "Back"     | "A solid back, or hollow?"
  surface          | "Surface"  | "What is its surface like?"
}

// `label` and `hint` go on an answer's button. `phrase` has to make sense without the question.
pub table Feature | question: Question | label: Str      | hint: Str                         | phrase: Str {
  toe             | :fingers           | "None"          | "Room for a toe only"             | "toe only"
  two             | :fingers           | "One or two"    | "A third won't go"                | "one or two fingers"
  four            | :fingers           | "Three or four" | "One hand, no more"               | "three or four fingers"
  eight           | :fingers           | "Both hands"    | "Side by side"                    | "both hands"
  pinch           | :thumb             | "Yes"           | "It pinches against your fingers" | "thumb opposes"
  open            | :thumb             | "No"            | "Nothing to squeeze"              | "no thumb"
  bolt            | :fixing            | "A bolt"        | "One wide hole"                   | "a bolt"
  screws          | :fixing            | "Screws"        | "Only small holes"                | "screws"
  both            | :fixing            | "Both"          | "A bolt and a set screw"          | "bolt and screw"
  lip             | :grip              | "A lip"         | "They curl in behind"             | "a lip"
  edge            | :grip              | "A flat edge"   | "They sit on a shelf"             | "a flat edge"
  slope           | :grip              | "A slope"       | "They slide off"                  | "a slope"
  pocket          | :grip              | "A pocket"      | "They go inside"                  | "a pocket"
  small           | :bulk              | "Small"         | "Your fist hides it"              | "small"
  medium          | :bulk              | "Medium"        | "It fills your palm"              | "medium"
  large           | :bulk              | "Large"         | "Wider than your hand"            | "large"
  round           | :outline           | "Round"         | "No corners"                      | "round"
  long            | :outline           | "Long"          | "Twice its width"                 | "long"
  wedge           | :outline           | "Wedge"         | "Three corners"                   | "three corners"
  block           | :outline           | "Block"         | "Four corners"                    | "four corners"
  solid           | :back              | "Solid"         | "Flat right across"               | "solid back"
  hollow          | :back              | "Hollow"        | "Scooped out"                     | "hollow back"
  gritty          | :surface           | "Gritty"        | "Rough all over"                  | "gritty"
  slick           | :surface           | "Partly slick"  | "Glassy in places"                | "partly slick"
  wooden          | :surface           | "Wooden"        | "Warm, with a grain"              | "wooden"
}

pub Feature is Json

pub fn Question.answers(self) -> List<Feature> {
  claim every feature: Feature { result.has(feature) == (feature.question == self) }

  Feature.all.filter(feature => feature.question == self)
}
