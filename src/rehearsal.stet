// A plan that the player tries out, for both sides, on a copy of the real game.
import ./game { Game, Visit }
import ./narration

pub type Step = visit(Visit) | end

data TakenStep { step: Step, before: Game }

pub type Rehearsal { pub readonly game: Game, history: List<TakenStep> = [] }

pub fn Rehearsal.new(take real: Game) -> Rehearsal { Rehearsal { game: real } }

// Returns the step's words and bulletins, or fails if the game refuses it.
pub fn Rehearsal.take_step(edit self, step: Step) -> List<Text> {
  require not @game.is_over()

  var next = copy @game
  lines = advance(edit next, step)
  @history.push(TakenStep { step, before: replace(edit @game, next) })
  lines
}

// Returns false if there's no step to take back.
pub fn Rehearsal.take_back(edit self) -> Bool {
  last = @history.pop() else return false
  @game = last.before
  true
}

pub fn Rehearsal.step_count(self) -> Size { @history.size }

// The steps that belong to the turn in which the rehearsal started.
pub fn Rehearsal.first_turn(self) -> List<Step> {
  first = @history.first() else return []
  count =
    @history.find_where(taken => not is_same_turn(taken.before, first.before)) else @history.size
  @history[..count].map(taken => taken.step)
}

fn is_same_turn(a: Game, b: Game) -> Bool { a.day == b.day and a.turn == b.turn }

fn advance(edit game: Game, step: Step) -> List<Text> {
  var lines = List<Text>()
  if step is :visit(visit) {
    game.visit(visit)
    lines.push(narration.visit(game, visit))
    if game.visits_left() > 0 { return lines }
  }

  lines += end_turn(edit game)

  // Nobody has a turn on election day, so its noon follows the last night.
  if game.is_election_day() { lines += end_turn(edit game) }
  lines
}

fn end_turn(edit game: Game) -> List<Text> {
  news = game.end_turn()
  narration.bulletin(game, news)
}
