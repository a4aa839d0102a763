// The story's versions, and what a resident can make of them.

// The newspaper prints the first version, and each embellishment starts the next. Players name a
// version by its number of geese.
pub table Version | geese: Int | tale: Str {
  three_geese     | 3          | "three geese"
  four_geese      | 4          | "FOUR geese, in a stolen overcoat"
  five_geese      | 5          | "FIVE geese, and one is wanted in France"
  dozen_geese     | 12         | "TWELVE geese, working in shifts"
}

pub type Belief = unconvinced | believes(Version) | denies(Version)
