// The gym's invented collection. Each color is shared by two sets, so color alone settles nothing.
import json { Json }
import ./features { Feature, Question }

pub table Color | label: Str {
  blue | "Blue"
  yellow | "Yellow"
  red | "Red"
  violet | "Violet"
  green | "Green"
  timber | "Timber"
}

pub table HoldSet | crate: Int | color: Color | surface: Feature {
  moraine         | 1          | :blue        | :gritty
  tidepool        | 2          | :blue        | :slick
  bakery          | 3          | :yellow      | :gritty
  beaks           | 4          | :yellow      | :slick
  orchard         | 5          | :red         | :gritty
  brickyard       | 6          | :red         | :gritty
  moons           | 7          | :violet      | :slick
  weather         | 8          | :violet      | :gritty
  desert          | 9          | :green       | :gritty
  dentist         | 10         | :green       | :slick
  joinery         | 11         | :timber      | :wooden
  boatyard        | 12         | :timber      | :wooden
}

pub table Hold | set: HoldSet | fingers: Feature | thumb: Feature | fixing: Feature | grip: Feature
    | bulk: Feature | outline: Feature | back: Feature {
  erratic  | :moraine   | :eight | :open  | :both   | :slope  | :large  | :round | :hollow
  drumlin  | :moraine   | :eight | :pinch | :both   | :slope  | :large  | :long  | :hollow
  esker    | :moraine   | :four  | :pinch | :bolt   | :edge   | :medium | :long  | :solid
  cobble   | :moraine   | :four  | :open  | :bolt   | :slope  | :medium | :round | :solid
  kettle   | :moraine   | :four  | :open  | :bolt   | :pocket | :medium | :round | :solid
  horn     | :moraine   | :four  | :pinch | :bolt   | :lip    | :medium | :wedge | :solid
  pebble   | :moraine   | :two   | :open  | :bolt   | :slope  | :small  | :round | :solid
  scree    | :moraine   | :toe   | :open  | :screws | :edge   | :small  | :wedge | :solid

  conch    | :tidepool  | :eight | :pinch | :both   | :lip    | :large  | :wedge | :hollow
  oyster   | :tidepool  | :four  | :open  | :both   | :lip    | :large  | :round | :hollow
  razor    | :tidepool  | :four  | :open  | :screws | :edge   | :medium | :long  | :solid
  urchin   | :tidepool  | :two   | :open  | :bolt   | :pocket | :medium | :round | :solid
  mussel   | :tidepool  | :four  | :pinch | :bolt   | :slope  | :medium | :long  | :solid
  whelk    | :tidepool  | :two   | :pinch | :bolt   | :lip    | :small  | :wedge | :solid
  limpet   | :tidepool  | :toe   | :open  | :screws | :slope  | :small  | :round | :solid

  bloomer  | :bakery    | :eight | :open  | :both   | :lip    | :large  | :long  | :hollow
  focaccia | :bakery    | :eight | :open  | :both   | :edge   | :large  | :block | :hollow
  bagel    | :bakery    | :four  | :pinch | :bolt   | :pocket | :medium | :round | :hollow
  scone    | :bakery    | :four  | :pinch | :bolt   | :slope  | :medium | :wedge | :solid
  waffle   | :bakery    | :two   | :open  | :bolt   | :pocket | :medium | :block | :solid
  eclair   | :bakery    | :four  | :pinch | :screws | :lip    | :medium | :long  | :solid
  crouton  | :bakery    | :two   | :open  | :screws | :edge   | :small  | :block | :solid
  crumb    | :bakery    | :toe   | :open  | :screws | :slope  | :small  | :wedge | :solid

  pelican  | :beaks     | :eight | :open  | :both   | :pocket | :large  | :long  | :hollow
  toucan   | :beaks     | :four  | :pinch | :both   | :edge   | :large  | :long  | :hollow
  puffin   | :beaks     | :four  | :pinch | :bolt   | :edge   | :medium | :wedge | :solid
  macaw    | :beaks     | :four  | :open  | :bolt   | :lip    | :medium | :wedge | :hollow
  finch    | :beaks     | :two   | :pinch | :screws | :edge   | :small  | :wedge | :solid
  wren     | :beaks     | :toe   | :open  | :screws | :edge   | :small  | :long  | :solid

  bramley  | :orchard   | :eight | :open  | :both   | :lip    | :large  | :round | :hollow
  quince   | :orchard   | :four  | :pinch | :both   | :slope  | :large  | :wedge | :hollow
  russet   | :orchard   | :four  | :open  | :bolt   | :lip    | :medium | :round | :solid
  medlar   | :orchard   | :two   | :pinch | :bolt   | :pocket | :medium | :round | :solid
  pippin   | :orchard   | :four  | :open  | :bolt   | :edge   | :medium | :round | :solid
  damson   | :orchard   | :two   | :pinch | :bolt   | :slope  | :small  | :long  | :solid
  cherry   | :orchard   | :two   | :open  | :screws | :lip    | :small  | :round | :solid
  pip      | :orchard   | :toe   | :open  | :bolt   | :slope  | :small  | :long  | :solid

  lintel   | :brickyard | :eight | :open  | :screws | :edge   | :large  | :long  | :hollow
  keystone | :brickyard | :eight | :pinch | :both   | :edge   | :large  | :wedge | :hollow
  corbel   | :brickyard | :four  | :open  | :bolt   | :lip    | :medium | :block | :solid
  quoin    | :brickyard | :four  | :pinch | :bolt   | :edge   | :medium | :block | :solid
  frog     | :brickyard | :four  | :open  | :bolt   | :pocket | :medium | :block | :hollow
  coping   | :brickyard | :four  | :open  | :screws | :slope  | :medium | :block | :solid
  shard    | :brickyard | :two   | :open  | :screws | :lip    | :small  | :long  | :solid
  tile     | :brickyard | :toe   | :open  | :bolt   | :edge   | :small  | :block | :solid

  titan    | :moons     | :eight | :pinch | :both   | :slope  | :large  | :round | :hollow
  mimas    | :moons     | :four  | :open  | :both   | :pocket | :large  | :round | :hollow
  europa   | :moons     | :four  | :open  | :screws | :slope  | :medium | :round | :hollow
  miranda  | :moons     | :four  | :pinch | :bolt   | :lip    | :medium | :round | :solid
  phobos   | :moons     | :two   | :open  | :bolt   | :pocket | :medium | :long  | :solid
  pan      | :moons     | :two   | :pinch | :screws | :edge   | :small  | :round | :solid
  deimos   | :moons     | :toe   | :open  | :bolt   | :slope  | :small  | :block | :solid

  anvil    | :weather   | :eight | :open  | :both   | :lip    | :large  | :wedge | :hollow
  cumulus  | :weather   | :eight | :open  | :both   | :slope  | :large  | :block | :hollow
  nimbus   | :weather   | :four  | :pinch | :both   | :pocket | :large  | :block | :hollow
  stratus  | :weather   | :four  | :open  | :bolt   | :edge   | :medium | :long  | :solid
  squall   | :weather   | :two   | :open  | :bolt   | :pocket | :medium | :wedge | :solid
  cirrus   | :weather   | :four  | :open  | :screws | :lip    | :small  | :long  | :solid
  hail     | :weather   | :toe   | :open  | :bolt   | :edge   | :small  | :round | :solid

  saguaro  | :desert    | :eight | :pinch | :both   | :lip    | :large  | :long  | :hollow
  barrel   | :desert    | :eight | :open  | :both   | :pocket | :large  | :round | :hollow
  agave    | :desert    | :four  | :open  | :bolt   | :edge   | :medium | :wedge | :solid
  yucca    | :desert    | :four  | :open  | :bolt   | :pocket | :medium | :long  | :solid
  aloe     | :desert    | :two   | :pinch | :bolt   | :slope  | :medium | :wedge | :solid
  cholla   | :desert    | :two   | :pinch | :bolt   | :lip    | :small  | :block | :solid
  lithops  | :desert    | :two   | :open  | :screws | :pocket | :small  | :round | :solid
  prickle  | :desert    | :toe   | :open  | :bolt   | :slope  | :small  | :wedge | :solid

  wisdom   | :dentist   | :eight | :pinch | :both   | :lip    | :large  | :block | :hollow
  tusk     | :dentist   | :eight | :open  | :screws | :slope  | :large  | :wedge | :hollow
  molar    | :dentist   | :four  | :pinch | :bolt   | :slope  | :medium | :block | :hollow
  cavity   | :dentist   | :four  | :open  | :bolt   | :pocket | :medium | :wedge | :solid
  incisor  | :dentist   | :two   | :open  | :bolt   | :edge   | :medium | :block | :solid
  canine   | :dentist   | :two   | :open  | :screws | :lip    | :small  | :wedge | :solid
  filling  | :dentist   | :toe   | :open  | :screws | :edge   | :small  | :block | :solid

  newel    | :joinery   | :four  | :pinch | :bolt   | :lip    | :large  | :block | :solid
  batten   | :joinery   | :eight | :open  | :screws | :edge   | :large  | :long  | :solid
  mortise  | :joinery   | :two   | :open  | :screws | :pocket | :medium | :block | :solid
  dovetail | :joinery   | :four  | :pinch | :screws | :edge   | :medium | :wedge | :solid
  tenon    | :joinery   | :two   | :pinch | :screws | :edge   | :small  | :block | :solid
  dowel    | :joinery   | :two   | :open  | :screws | :slope  | :small  | :long  | :solid

  hull     | :boatyard  | :eight | :open  | :screws | :slope  | :large  | :long  | :hollow
  rudder   | :boatyard  | :four  | :pinch | :screws | :edge   | :large  | :wedge | :solid
  cleat    | :boatyard  | :four  | :open  | :bolt   | :lip    | :medium | :long  | :solid
  porthole | :boatyard  | :four  | :open  | :screws | :pocket | :medium | :round | :solid
  buoy     | :boatyard  | :four  | :pinch | :bolt   | :slope  | :medium | :round | :solid
  bung     | :boatyard  | :toe   | :open  | :screws | :edge   | :small  | :round | :solid
}

pub Hold is Json

// The true answer to a question about this hold.
pub fn Hold.answer(self, question: Question) -> Feature {
  // No feature is in the wrong column of the tables above.
  claim result.question == question

  match question {
    :fingers => @fingers
    :thumb => @thumb
    :fixing => @fixing
    :grip => @grip
    :bulk => @bulk
    :outline => @outline
    :back => @back
    :surface => @set.surface
  }
}

pub fn Hold.has(self, feature: Feature) -> Bool {
  claim result == any question: Question { @answer(question) == feature }

  @answer(feature.question) == feature
}

pub fn Hold.title(self) -> Text { capitalized(@name) }

pub fn HoldSet.title(self) -> Text { capitalized(@name) }

pub fn HoldSet.pieces(self) -> List<Hold> {
  claim every hold: Hold { result.has(hold) == (hold.set == self) }
  claim result.all_distinct(it => it)

  proof no_hold_is_repeated()
  Hold.all.filter(hold => hold.set == self)
}

fn capitalized(word: Str) -> Text { "{word[..1].upper_ascii()}{word[1..]}" }

// The rest are lemmas for other modules' proofs.

pub proof fn listed_once(hold: Hold) {
  claim Hold.all[Int(hold)] == hold
  claim every index, listed in Hold.all { index == Int(hold) or listed != hold }
}

pub proof fn filter_repeats_nothing(holds: [Hold], is_kept: fn(Hold) -> Bool) {
  require holds.all_distinct(it => it)
  claim holds.filter(is_kept).all_distinct(it => it)
}

pub proof fn no_hold_is_repeated() { claim Hold.all.all_distinct(it => it) }

pub proof fn count_in_collection(holds: [Hold], is_listed: fn(Hold) -> Bool) {
  require holds.all_distinct(it => it)
  require every hold: Hold { is_listed(hold) == holds.has(hold) }
  claim Hold.all.count(is_listed) == holds.size

  filter_repeats_nothing(Hold.all, is_listed)
  prove every hold: Hold { Hold.all.has(hold) }
  pigeonhole(Hold.all.filter(is_listed), it => it, holds)
  pigeonhole(holds, it => it, Hold.all.filter(is_listed))
}

pub proof fn no_two_feel_the_same(a: Hold, b: Hold) {
  claim a == b or any question: Question { a.answer(question) != b.answer(question) }
}

pub proof fn stricter_filter_keeps_fewer(
  holds: [Hold],
  loose: fn(Hold) -> Bool,
  strict: fn(Hold) -> Bool,
) {
  require every hold in holds { loose(hold) or not strict(hold) }
  require any hold in holds { loose(hold) and not strict(hold) }
  claim holds.filter(strict).size < holds.filter(loose).size
}
