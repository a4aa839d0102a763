// Runs a rehearsal at the terminal, from `try` until `keep` or `drop`. It only reads the real game.
import io
import ./advice
import ./commands { Action, Query }
import ./dialog { Left, Objection }
import ./game { Game }
import ./help
import ./rehearsal { Rehearsal, Step }

const votes_are_in = "The votes are in. Type back, keep or drop."

// Returns the steps to take for real, which are all that can leave a rehearsal. If the first action
// is turned down, no rehearsal starts, and the caller gets the Objection.
pub fn run(real: Game, first: Action?, edit input: io.Reader) -> List<Step> {
  var rehearsal = start(real, first)
  loop {
    command = dialog.ask_command(edit input, "Rehearsal. {dialog.prompt(rehearsal.game)}")
    {
      match command {
        :act(action) => act(edit rehearsal, action)
        :query(query) => Console.print(answer(real, rehearsal.game, query))
        :rehearse(action) => rehearsal = start(real, action)
        :back => back(edit rehearsal)
        :keep if rehearsal.step_count() > 0 => return keep(rehearsal)
        :keep | :drop => {
          Console.print(advice.situation(real))
          return []
        }
        :quit => fail Left {}
      }
    } catch Objection(objection) {
      Console.print(objection.words)
    }
  }
}

fn start(real: Game, first: Action?) -> Rehearsal {
  var rehearsal = Rehearsal.new(real)
  if first is some(action) { act(edit rehearsal, action) }
  rehearsal
}

// Takes all of the action's steps, or else none of them.
fn act(edit rehearsal: Rehearsal, action: Action) {
  if rehearsal.game.is_over() { fail Objection { words: votes_are_in } }
  steps = dialog.plan_steps(rehearsal.game, action)
  for step in steps {
    lines = rehearsal.take_step(step) catch _ {
      panic("each visit has been tried on a copy of this rehearsal's game")
    }

    for line in lines { Console.print(line) }
    Console.print(advice.outlook(copy rehearsal.game))
  }
}

// Once the rehearsal's votes are in, there's no side to move.
fn answer(real: Game, rehearsed: Game, query: Query) -> Text {
  match query {
    :moves | :hint if rehearsed.is_over() => votes_are_in
    :help if rehearsed.is_over() => help.for_role(real.turn)
    else => advice.answer(rehearsed, query)
  }
}

fn back(edit rehearsal: Rehearsal) {
  if rehearsal.take_back() {
    Console.print(advice.outlook(copy rehearsal.game))
  } else {
    Console.print("Nothing to take back.")
  }
}

fn keep(rehearsal: Rehearsal) -> List<Step> {
  kept = rehearsal.first_turn()
  if kept.size < rehearsal.step_count() { Console.print("Only this turn's steps are kept.") }
  kept
}
