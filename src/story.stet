// The story's versions, and what a resident can make of them.

// The newspaper prints the first version, and each embellishment starts the next.
pub table Version | tale: Str                                 | retraction: Str {
  three_geese     | "three geese"                             | "three geese"
  four_geese      | "FOUR geese, in a stolen overcoat"        | "four geese, and has a receipt for the coat"
  five_geese      | "FIVE geese, and one is wanted in France" | "five geese, and France doesn't want her"
  dozen_geese     | "a DOZEN geese, working in shifts"        | "a dozen geese, and just keeps long hours"
}

pub fn Version.number(self) -> Int { Int(self) + 1 }

pub type Belief = unconvinced | believes(Version) | denies(Version)
