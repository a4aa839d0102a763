// Asks the player for a command, and works out its steps. The real game and rehearsals share this.
import io
import ./commands { Action, Command }
import ./game { Game }
import ./refusals
import ./rehearsal { Step }

// The player typed quit, or their input ended.
pub data Left {}

// A command was turned down, and nothing has changed. Whoever catches this prints its words.
pub data Objection { words: Text }

pub fn prompt(game: Game) -> Text {
  if game.is_over() { return "The votes are in. What now?" }
  visits = game.visits_left().with_noun("visit", "visits")
  "Day {game.day}, {visits} left. What now, {game.turn.title}?"
}

// Repeats the question until the answer is a command.
pub fn ask_command(edit input: io.Reader, question: Str) -> Command {
  loop {
    line = ask(edit input, question)
    return commands.parse(line) catch mistake {
      Console.print(mistake.message)
      continue
    }
  }
}

// Repeats the question until the answer isn't blank.
pub fn ask(edit input: io.Reader, question: Str) -> Text {
  loop {
    Console.print("\n{question}")
    line = (input.read_line() else fail Left {}).utf8_lossy()
    if not line.is_blank() { return line.trim() }
  }
}

// Returns steps that can all be taken in this game, in order, or else fails with an Objection.
pub fn plan_steps(game: Game, action: Action) -> List<Step> {
  match action {
    :visits(request) => {
      visits = request.plan(game) catch refused {
        fail Objection { words: refusals.explain_request(game, request, refused) }
      }

      visits.map(visit => Step.visit(visit))
    }
    :end => [:end]
  }
}
