// The gym's walls, and the sets that hang on each.
import ./collection { Hold, HoldSet }

pub table Wall | title: Str {
  cave         | "The Cave"
  prow         | "The Prow"
  slab         | "The Slab"
}

table wall_of(set: HoldSet) -> Wall {
  :moraine or :tidepool or :bakery or :orchard or :moons or :desert or :joinery => :cave
  :brickyard or :weather or :dentist => :prow
  :beaks or :boatyard                => :slab
}

pub fn Wall.holds(self) -> List<Hold> { Hold.all.filter(hold => wall_of(hold.set) == self) }

expect Wall.all.map(wall => wall.holds().size) == [52, 22, 12]
