// Runs a game at the terminal.
import io
import ./advice
import ./commands { Action, Command }
import ./election
import ./game { Game, Role, Visit }
import ./help
import ./narration
import ./opponent { Level }
import ./refusals
import ./rehearsal { Rehearsal, Step }
import ./request { VisitRequest }
import ./town_map

const votes_are_in = "The votes are in. Type back, keep or drop."

// The player typed quit, or their input ended.
pub data Left {}

pub table Seat | role: Role? {
  gossip       | :gossip
  clerk        | :clerk
  watch        | none
}

pub fn ask_seat(edit input: io.Reader) -> Seat {
  loop {
    answer = ask(edit input, "Who are you? Type gossip, clerk or watch.").lower_ascii()
    if answer == "quit" { fail Left {} }
    if Seat.all.first_where(seat => seat.name.starts_with(answer)) is some(seat) { return seat }
  }
}

pub fn play(take game: Game, seat: Seat, level: Level, edit input: io.Reader) {
  Console.print(
    if seat.role is some(role) { "\n{help.for_role(role)}" } else { "\n{town_map.legend}" }
  )
  while not game.is_over() {
    if game.turn == :gossip { Console.print(narration.daybreak(game)) }
    if not game.is_election_day() {
      if seat == :watch and game.turn == :gossip { Console.print(advice.situation(game)) }
      if seat.role == game.turn {
        player_turn(edit game, edit input)
      } else {
        computer_turn(edit game, level)
      }
    }

    news = game.end_turn()
    for line in narration.bulletin(game, news) { Console.print(line) }
  }

  Console.print("\n{town_map.draw(game)}")
  Console.print(election.report(game))
}

fn player_turn(edit game: Game, edit input: io.Reader) {
  Console.print(advice.situation(game))
  while game.visits_left() > 0 {
    match ask_command(edit input, prompt(game)) {
      :act(:visits(request)) => {
        visits = plan_request(game, request) else continue
        for visit in visits { pay(edit game, visit) }
      }
      :act(:end) => return
      :query(query) => Console.print(advice.answer(game, query))
      :rehearse(first) => {
        rehearsal = start_rehearsal(game, first) else continue
        kept = rehearse(game, rehearsal, edit input)
        for step in kept {
          match step {
            :visit(visit) => pay(edit game, visit)
            :end => return
          }
        }
      }
      :back | :keep | :drop => Console.print("You aren't rehearsing. Type try to start.")
      :quit => fail Left {}
    }
  }
}

fn prompt(game: Game) -> Text {
  if game.is_over() { return "The votes are in. What now?" }
  visits = game.visits_left().with_noun("visit", "visits")
  "Day {game.day}, {visits} left. What now, {game.turn.title}?"
}

// Says why, and returns none, if any of the visits can't be made.
fn plan_request(game: Game, request: VisitRequest) -> List<Visit>? {
  visits = request.plan(game) catch refused {
    Console.print(refusals.explain_request(game, request, refused))
    return none
  }

  visits
}

fn pay(edit game: Game, visit: Visit) {
  game.visit(visit) catch _ { panic("each visit has been tried on a copy of this game") }
  Console.print(narration.visit(game, visit))
}

// Says why, and returns none, if the first action is refused.
fn start_rehearsal(real: Game, first: Action?) -> Rehearsal? {
  var rehearsal = Rehearsal.new(real)
  action = first else return rehearsal
  if rehearse_action(edit rehearsal, action) { rehearsal } else { none }
}

// Returns the steps to take for real, which are all that can leave a rehearsal.
fn rehearse(real: Game, take rehearsal: Rehearsal, edit input: io.Reader) -> List<Step> {
  loop {
    match ask_command(edit input, "Rehearsal. {prompt(rehearsal.game)}") {
      :act(action) => _ = rehearse_action(edit rehearsal, action)
      :query(:moves | :hint) if rehearsal.game.is_over() => Console.print(votes_are_in)
      :query(:help) if rehearsal.game.is_over() => Console.print(help.for_role(real.turn))
      :query(query) => Console.print(advice.answer(rehearsal.game, query))
      :rehearse(first) => rehearsal = start_rehearsal(real, first) else continue
      :back => Console.print(
        if rehearsal.take_back() {
          advice.outlook(copy rehearsal.game)
        } else {
          "Nothing to take back."
        }
      )
      :keep if rehearsal.step_count() > 0 => {
        kept = rehearsal.first_turn()
        if kept.size < rehearsal.step_count() { Console.print("Only this turn's steps are kept.") }
        return kept
      }
      :keep | :drop => {
        Console.print(advice.situation(real))
        return []
      }
      :quit => fail Left {}
    }
  }
}

// Says why, and returns false, if any of the action's steps can't be taken. Then none of them is.
fn rehearse_action(edit rehearsal: Rehearsal, action: Action) -> Bool {
  if rehearsal.game.is_over() {
    Console.print(votes_are_in)
    return false
  }

  match action {
    :visits(request) => {
      visits = plan_request(rehearsal.game, request) else return false
      for visit in visits { rehearse_step(edit rehearsal, :visit(visit)) }
    }
    :end => rehearse_step(edit rehearsal, :end)
  }

  true
}

fn rehearse_step(edit rehearsal: Rehearsal, step: Step) {
  lines = rehearsal.take_step(step) catch _ {
    panic("each visit has been tried on a copy of this rehearsal's game")
  }

  for line in lines { Console.print(line) }
  Console.print(advice.outlook(copy rehearsal.game))
}

fn computer_turn(edit game: Game, level: Level) {
  // The computer can't get at another day's visits, or the other role's.
  claim game.day == (old game).day and game.turn == (old game).turn

  visits = opponent.plan(game, level)
  errand = if visits.is_empty() { "stays at home" } else { "goes visiting" }
  Console.print("\nThe {game.turn.title} {errand}.")
  for visit in visits { pay(edit game, visit) }
}

// Repeats the question until the answer is a command.
fn ask_command(edit input: io.Reader, question: Str) -> Command {
  loop {
    line = ask(edit input, question)
    return commands.parse(line) catch mistake {
      Console.print(mistake.message)
      continue
    }
  }
}

// Repeats the question until the answer isn't blank.
fn ask(edit input: io.Reader, question: Str) -> Text {
  loop {
    Console.print("\n{question}")
    line = (input.read_line() else fail Left {}).utf8_lossy()
    if not line.is_blank() { return line.trim() }
  }
}
