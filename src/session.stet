// Runs the real game at the terminal.
import io
import ./advice
import ./commands { Command }
import ./dialog { Left, Objection }
import ./election
import ./game { Game, Role, Visit }
import ./help
import ./narration
import ./opponent { Level }
import ./rehearsal { Step }
import ./rehearsal_loop
import ./town_map

pub table Seat | role: Role? {
  gossip       | :gossip
  clerk        | :clerk
  watch        | none
}

pub fn ask_seat(edit input: io.Reader) -> Seat {
  loop {
    answer = dialog.ask(edit input, "Who are you? Type gossip, clerk or watch.").lower_ascii()
    if answer == "quit" { fail Left {} }
    if Seat.all.first_where(seat => seat.name.starts_with(answer)) is some(seat) { return seat }
  }
}

pub fn play(take game: Game, seat: Seat, level: Level, edit input: io.Reader) {
  Console.print(
    if seat.role is some(role) { "\n{help.for_role(role)}" } else { "\n{town_map.legend}" }
  )
  while not game.is_over() {
    if game.turn == :gossip { Console.print(narration.daybreak(game)) }
    if not game.is_election_day() {
      if seat == :watch and game.turn == :gossip { Console.print(advice.situation(game)) }
      if seat.role == game.turn {
        player_turn(edit game, edit input)
      } else {
        computer_turn(edit game, level)
      }
    }

    news = game.end_turn()
    for line in narration.bulletin(game, news) { Console.print(line) }
  }

  Console.print("\n{town_map.draw(game)}")
  Console.print(election.report(game))
}

fn player_turn(edit game: Game, edit input: io.Reader) {
  Console.print(advice.situation(game))
  while game.visits_left() > 0 {
    command = dialog.ask_command(edit input, dialog.prompt(game))
    steps = respond(game, command, edit input) catch Objection(objection) {
      Console.print(objection.words)
      continue
    }

    for step in steps {
      match step {
        :visit(visit) => pay(edit game, visit)
        :end => return
      }
    }
  }
}

// Answers the command, and returns any steps to take for real.
fn respond(game: Game, command: Command, edit input: io.Reader) -> List<Step> {
  match command {
    :act(action) => return dialog.plan_steps(game, action)
    :rehearse(first) => return rehearsal_loop.run(game, first, edit input)
    :query(query) => Console.print(advice.answer(game, query))
    :back | :keep | :drop => Console.print("You aren't rehearsing. Type try to start.")
    :quit => fail Left {}
  }

  []
}

fn computer_turn(edit game: Game, level: Level) {
  // The computer can't get at another day's visits, or the other role's.
  claim game.day == (old game).day and game.turn == (old game).turn

  visits = opponent.plan(game, level)
  errand = if visits.is_empty() { "stays at home" } else { "goes visiting" }
  Console.print("\nThe {game.turn.title} {errand}.")
  for visit in visits { pay(edit game, visit) }
}

fn pay(edit game: Game, visit: Visit) {
  game.visit(visit) catch _ { panic("each visit has been tried on a copy of this game") }
  Console.print(narration.visit(game, visit))
}
