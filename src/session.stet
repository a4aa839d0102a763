// Runs a game at the terminal.
import ./election
import ./game { Game }
import ./narration
import ./opponent { Level }
import ./town_map

pub fn play(take game: Game, level: Level) {
  while not game.is_over() {
    if game.turn == :gossip { Console.print(narration.daybreak(game)) }
    if not game.is_election_day() { computer_turn(edit game, level) }
    news = game.end_turn()
    for line in narration.bulletin(game, news) { Console.print(line) }
  }

  Console.print("\n{town_map.draw(game)}")
  Console.print(election.report(game))
}

fn computer_turn(edit game: Game, level: Level) {
  visits = opponent.plan(game, level)
  errand = if visits.is_empty() { "stays at home" } else { "goes visiting" }
  Console.print("\nThe {game.turn.title} {errand}.")
  for visit in visits {
    game.visit(visit) catch _ {
      panic("the computer has tried its plan on a copy of this game")
    }

    Console.print(narration.visit(game, visit))
  }
}
