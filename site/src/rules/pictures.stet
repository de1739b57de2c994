// The pictures that are printed on cartons, and the symmetry of each.

// Angles are counted in hours of a clock face, which suits squares and triangles alike. They go
// counterclockwise.
pub const full_turn = 12

pub type Turn = Int where 0 <= it < full_turn

// A picture looks the same again after it's turned by its period.
pub table Picture | noun: Str      | period: Int | color: Literal {
  pear            | "pear"         | 12          | "#ffb9d2"
  carrot          | "carrot"       | 12          | "#a5e3f5"
  fish            | "fish"         | 12          | "#ffe066"
  ice_cream       | "ice cream"    | 12          | "#5fd0b5"
  strawberry      | "strawberry"   | 12          | "#fff8e6"
  mushroom        | "mushroom"     | 12          | "#8fb2ff"
  cherries        | "cherries"     | 12          | "#cdee8a"
  watermelon      | "watermelon"   | 12          | "#d3b8fa"
  cupcake         | "cupcake"      | 12          | "#ffab5e"
  pizza           | "pizza"        | 12          | "#4fa3dc"
  toffee          | "toffee"       | 6           | "#ff8577"
  blueberries     | "blueberries"  | 4           | "#ffd9b3"
  waffle          | "waffle"       | 3           | "#e58ad8"
  orange          | "orange slice" | 1           | "#6cc06f"
}

// A picture on a face. With no turn, it stands on the face's first side.
pub data Print { picture: Picture, turn: Turn }

pub fn Print.turned_by(self, hours: Int) -> Print {
  Print { ..self, turn: (@turn + hours).floor_mod(full_turn) }
}

// Two prints on one face can't be told apart if they differ by a whole number of periods.
pub fn Print.looks_like(self, other: Print) -> Bool {
  // Nobody is faulted for a print that's right, or let off for the wrong picture.
  claim if self == other { result }
  claim if result { @picture == other.picture }

  // A picture with no symmetry has to be exactly the right way round.
  claim if @picture.period == full_turn { result == (self == other) }

  @picture == other.picture and (@turn - other.turn) % @picture.period == 0
}

// The smallest turn that makes this print look like the other, which has the same picture. It's
// negative if that's clockwise.
pub fn Print.turn_to(self, other: Print) -> Int {
  hours = (other.turn - @turn).floor_mod(@picture.period)
  if hours * 2 > @picture.period { hours - @picture.period } else { hours }
}
