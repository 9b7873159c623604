// The gym that the page starts with. Each color is shared by two sets, so color alone settles
// nothing. A row's name is its id, by which earlier versions of the page saved their piles too.
import ./collection { Color, Crate, Feel, Hold, HoldSet }
import ./features { Feature }
import ./gym { Gym }

pub table InventedSet | crate: Crate | color: Color | surface: Feature | wall: Str {
  moraine             | 1            | :blue        | :gritty          | "The Cave"
  tidepool            | 2            | :blue        | :slick           | "The Cave"
  bakery              | 3            | :yellow      | :gritty          | "The Cave"
  beaks               | 4            | :yellow      | :slick           | "The Slab"
  orchard             | 5            | :red         | :gritty          | "The Cave"
  brickyard           | 6            | :red         | :gritty          | "The Prow"
  moons               | 7            | :violet      | :slick           | "The Cave"
  weather             | 8            | :violet      | :gritty          | "The Prow"
  desert              | 9            | :green       | :gritty          | "The Cave"
  dentist             | 10           | :green       | :slick           | "The Prow"
  joinery             | 11           | :timber      | :wooden          | "The Cave"
  boatyard            | 12           | :timber      | :wooden          | "The Slab"
}

pub table Piece | set: InventedSet | fingers: Feature | thumb: Feature | fixing: Feature
    | grip: Feature | bulk: Feature | outline: Feature | back: Feature {
  erratic  | :moraine   | :eight | :open  | :both   | :slope  | :large  | :round | :hollow
  drumlin  | :moraine   | :eight | :pinch | :both   | :slope  | :large  | :long  | :hollow
  esker    | :moraine   | :four  | :pinch | :bolt   | :edge   | :medium | :long  | :solid
  cobble   | :moraine   | :four  | :open  | :bolt   | :slope  | :medium | :round | :solid
  kettle   | :moraine   | :four  | :open  | :bolt   | :pocket | :medium | :round | :solid
  horn     | :moraine   | :four  | :pinch | :bolt   | :lip    | :medium | :wedge | :solid
  pebble   | :moraine   | :two   | :open  | :bolt   | :slope  | :small  | :round | :solid
  scree    | :moraine   | :toe   | :open  | :screws | :edge   | :small  | :wedge | :solid

  conch    | :tidepool  | :eight | :pinch | :both   | :lip    | :large  | :wedge | :hollow
  oyster   | :tidepool  | :four  | :open  | :both   | :lip    | :large  | :round | :hollow
  razor    | :tidepool  | :four  | :open  | :screws | :edge   | :medium | :long  | :solid
  urchin   | :tidepool  | :two   | :open  | :bolt   | :pocket | :medium | :round | :solid
  mussel   | :tidepool  | :four  | :pinch | :bolt   | :slope  | :medium | :long  | :solid
  whelk    | :tidepool  | :two   | :pinch | :bolt   | :lip    | :small  | :wedge | :solid
  limpet   | :tidepool  | :toe   | :open  | :screws | :slope  | :small  | :round | :solid

  bloomer  | :bakery    | :eight | :open  | :both   | :lip    | :large  | :long  | :hollow
  focaccia | :bakery    | :eight | :open  | :both   | :edge   | :large  | :block | :hollow
  bagel    | :bakery    | :four  | :pinch | :bolt   | :pocket | :medium | :round | :hollow
  scone    | :bakery    | :four  | :pinch | :bolt   | :slope  | :medium | :wedge | :solid
  waffle   | :bakery    | :two   | :open  | :bolt   | :pocket | :medium | :block | :solid
  eclair   | :bakery    | :four  | :pinch | :screws | :lip    | :medium | :long  | :solid
  crouton  | :bakery    | :two   | :open  | :screws | :edge   | :small  | :block | :solid
  crumb    | :bakery    | :toe   | :open  | :screws | :slope  | :small  | :wedge | :solid

  pelican  | :beaks     | :eight | :open  | :both   | :pocket | :large  | :long  | :hollow
  toucan   | :beaks     | :four  | :pinch | :both   | :edge   | :large  | :long  | :hollow
  puffin   | :beaks     | :four  | :pinch | :bolt   | :edge   | :medium | :wedge | :solid
  macaw    | :beaks     | :four  | :open  | :bolt   | :lip    | :medium | :wedge | :hollow
  finch    | :beaks     | :two   | :pinch | :screws | :edge   | :small  | :wedge | :solid
  wren     | :beaks     | :toe   | :open  | :screws | :edge   | :small  | :long  | :solid

  bramley  | :orchard   | :eight | :open  | :both   | :lip    | :large  | :round | :hollow
  quince   | :orchard   | :four  | :pinch | :both   | :slope  | :large  | :wedge | :hollow
  russet   | :orchard   | :four  | :open  | :bolt   | :lip    | :medium | :round | :solid
  medlar   | :orchard   | :two   | :pinch | :bolt   | :pocket | :medium | :round | :solid
  pippin   | :orchard   | :four  | :open  | :bolt   | :edge   | :medium | :round | :solid
  damson   | :orchard   | :two   | :pinch | :bolt   | :slope  | :small  | :long  | :solid
  cherry   | :orchard   | :two   | :open  | :screws | :lip    | :small  | :round | :solid
  pip      | :orchard   | :toe   | :open  | :bolt   | :slope  | :small  | :long  | :solid

  lintel   | :brickyard | :eight | :open  | :screws | :edge   | :large  | :long  | :hollow
  keystone | :brickyard | :eight | :pinch | :both   | :edge   | :large  | :wedge | :hollow
  corbel   | :brickyard | :four  | :open  | :bolt   | :lip    | :medium | :block | :solid
  quoin    | :brickyard | :four  | :pinch | :bolt   | :edge   | :medium | :block | :solid
  frog     | :brickyard | :four  | :open  | :bolt   | :pocket | :medium | :block | :hollow
  coping   | :brickyard | :four  | :open  | :screws | :slope  | :medium | :block | :solid
  shard    | :brickyard | :two   | :open  | :screws | :lip    | :small  | :long  | :solid
  tile     | :brickyard | :toe   | :open  | :bolt   | :edge   | :small  | :block | :solid

  titan    | :moons     | :eight | :pinch | :both   | :slope  | :large  | :round | :hollow
  mimas    | :moons     | :four  | :open  | :both   | :pocket | :large  | :round | :hollow
  europa   | :moons     | :four  | :open  | :screws | :slope  | :medium | :round | :hollow
  miranda  | :moons     | :four  | :pinch | :bolt   | :lip    | :medium | :round | :solid
  phobos   | :moons     | :two   | :open  | :bolt   | :pocket | :medium | :long  | :solid
  pan      | :moons     | :two   | :pinch | :screws | :edge   | :small  | :round | :solid
  deimos   | :moons     | :toe   | :open  | :bolt   | :slope  | :small  | :block | :solid

  anvil    | :weather   | :eight | :open  | :both   | :lip    | :large  | :wedge | :hollow
  cumulus  | :weather   | :eight | :open  | :both   | :slope  | :large  | :block | :hollow
  nimbus   | :weather   | :four  | :pinch | :both   | :pocket | :large  | :block | :hollow
  stratus  | :weather   | :four  | :open  | :bolt   | :edge   | :medium | :long  | :solid
  squall   | :weather   | :two   | :open  | :bolt   | :pocket | :medium | :wedge | :solid
  cirrus   | :weather   | :four  | :open  | :screws | :lip    | :small  | :long  | :solid
  hail     | :weather   | :toe   | :open  | :bolt   | :edge   | :small  | :round | :solid

  saguaro  | :desert    | :eight | :pinch | :both   | :lip    | :large  | :long  | :hollow
  barrel   | :desert    | :eight | :open  | :both   | :pocket | :large  | :round | :hollow
  agave    | :desert    | :four  | :open  | :bolt   | :edge   | :medium | :wedge | :solid
  yucca    | :desert    | :four  | :open  | :bolt   | :pocket | :medium | :long  | :solid
  aloe     | :desert    | :two   | :pinch | :bolt   | :slope  | :medium | :wedge | :solid
  cholla   | :desert    | :two   | :pinch | :bolt   | :lip    | :small  | :block | :solid
  lithops  | :desert    | :two   | :open  | :screws | :pocket | :small  | :round | :solid
  prickle  | :desert    | :toe   | :open  | :bolt   | :slope  | :small  | :wedge | :solid

  wisdom   | :dentist   | :eight | :pinch | :both   | :lip    | :large  | :block | :hollow
  tusk     | :dentist   | :eight | :open  | :screws | :slope  | :large  | :wedge | :hollow
  molar    | :dentist   | :four  | :pinch | :bolt   | :slope  | :medium | :block | :hollow
  cavity   | :dentist   | :four  | :open  | :bolt   | :pocket | :medium | :wedge | :solid
  incisor  | :dentist   | :two   | :open  | :bolt   | :edge   | :medium | :block | :solid
  canine   | :dentist   | :two   | :open  | :screws | :lip    | :small  | :wedge | :solid
  filling  | :dentist   | :toe   | :open  | :screws | :edge   | :small  | :block | :solid

  newel    | :joinery   | :four  | :pinch | :bolt   | :lip    | :large  | :block | :solid
  batten   | :joinery   | :eight | :open  | :screws | :edge   | :large  | :long  | :solid
  mortise  | :joinery   | :two   | :open  | :screws | :pocket | :medium | :block | :solid
  dovetail | :joinery   | :four  | :pinch | :screws | :edge   | :medium | :wedge | :solid
  tenon    | :joinery   | :two   | :pinch | :screws | :edge   | :small  | :block | :solid
  dowel    | :joinery   | :two   | :open  | :screws | :slope  | :small  | :long  | :solid

  hull     | :boatyard  | :eight | :open  | :screws | :slope  | :large  | :long  | :hollow
  rudder   | :boatyard  | :four  | :pinch | :screws | :edge   | :large  | :wedge | :solid
  cleat    | :boatyard  | :four  | :open  | :bolt   | :lip    | :medium | :long  | :solid
  porthole | :boatyard  | :four  | :open  | :screws | :pocket | :medium | :round | :solid
  buoy     | :boatyard  | :four  | :pinch | :bolt   | :slope  | :medium | :round | :solid
  bung     | :boatyard  | :toe   | :open  | :screws | :edge   | :small  | :round | :solid
}

pub const first_wall = "The Cave"

pub fn invented_gym() -> Gym {
  Gym.of(InventedSet.all.map(row => row.hold_set()), Piece.all.map(piece => piece.hold()), [
    first_wall,
    "The Prow",
    "The Slab",
  ]) catch _ {
    panic("the invented gym keeps the rules")
  }
}

pub fn InventedSet.hold_set(self) -> HoldSet {
  HoldSet {
    id: @name,
    name: capitalized(@name),
    crate: @crate,
    color: @color,
    surface: @surface,
    wall: @wall,
  }
}

pub fn Piece.hold(self) -> Hold {
  feel = Feel {
    fingers: @fingers,
    thumb: @thumb,
    fixing: @fixing,
    grip: @grip,
    bulk: @bulk,
    outline: @outline,
    back: @back,
  }

  Hold { id: @name, name: capitalized(@name), set: @set.hold_set(), feel, seed: u16(Int(self)) }
}

fn capitalized(word: Str) -> Text { "{word[..1].upper_ascii()}{word[1..]}" }
