// Draws the town, with a line for each friendship.
import ./game { Game }
import ./town { Resident, resident_at, side }

const house_width = 8
const gap_width = 8

pub const legend = """
  Lines join friends. Agnes:2 would need two believing friends to convince her,
  and a * marks those who trust the Clerk. "3 GEESE" believes that version, and
  "(not 3)" has had its correction.
  """

pub fn draw(game: Game) -> Text {
  var lines = List<Text>()
  for row in 0..side {
    var strips: [Text; 3] = ["  ", "  ", "  "]
    for column in 0..side {
      house_strips = house(game, row, column)
      gap_strips = gap(game, row, column)
      for at, edit strip in strips {
        strip.add(house_strips[at].pad_end(house_width) + gap_strips[at].pad_end(gap_width))
      }
    }

    for strip in strips { lines.push(strip.trim_end()) }
  }

  lines.join("\n").trim_end()
}

// A resident's name, their belief, and the line to the house below.
fn house(game: Game, row: Int, column: Int) -> [Text; 3] {
  who = resident_at(row, column)
  character = game.town.character(who)
  star = if character.trusts_clerk { "*" } else { "" }
  down = if are_joined(game, (row, column), (row + 1, column)) { "   |" } else { "" }
  belief: Text = match game.belief(who) {
    :unconvinced => down
    :believes(version) => "{version.geese} GEESE"
    :denies(version) => "(not {version.geese})"
  }

  ["{who.title}:{character.need}{star}", belief, down]
}

// The lines that cross the space to the right of a house.
fn gap(game: Game, row: Int, column: Int) -> [Text; 3] {
  across = if are_joined(game, (row, column), (row, column + 1)) { " ------" } else { "" }
  if are_joined(game, (row, column), (row + 1, column + 1)) {
    [across, " `-.", "    `-."]
  } else if are_joined(game, (row, column + 1), (row + 1, column)) {
    [across, "    .-'", " .-'"]
  } else {
    [across, "", ""]
  }
}

// A place is a row and a column, and may be just past the edge of town.
fn are_joined(game: Game, a: (Int, Int), b: (Int, Int)) -> Bool {
  [a.0, a.1, b.0, b.1].all(position => position < side)
    and game.town.are_friends(resident_at(a.0, a.1), resident_at(b.0, b.1))
}
