// A plan that the player tries out, for both sides, on a copy of the real game.
import ./game { Game, Visit, spent }
import ./narration

pub type Step = visit(Visit) | end

data TakenStep { step: Step, before: Game }

pub type Rehearsal { pub readonly game: Game, history: List<TakenStep> = [] }
  // Each step led just where it would have if it had really been taken.
  claim every at in 1..@history.size {
    after_step(@history[at - 1].before, @history[at - 1].step) == @history[at].before
  }

  claim if @history.last() is some(last) { after_step(last.before, last.step) == @game }

  // However many steps are taken or taken back, they lead from the same real game.
  claim every method { identical(@start(), (old self).start()) }

  // The first turn's steps come before any others, and stop when it runs out of visits or is ended.
  claim every at, taken in @history { follows(taken.before, @start(), @history[..at]) }
  claim follows(@game, @start(), @history)

// The game is at a later turn than the start, or else each step since then has cost a visit and
// there's one to spare.
spec fn follows(game: Game, start: Game, since: [TakenStep]) -> Bool {
  if game.day != start.day { return game.day > start.day }
  if game.turn != start.turn { return game.turn == :clerk }
  visits = spent(game.diary, game.day, game.turn)
  visits == spent(start.diary, start.day, start.turn) + since.size
    and (since.is_empty() or visits < game.turn.visits_per_day)
    and every taken in since { taken.step != :end }
}

spec fn Rehearsal.start(self) -> Game {
  if @history.first() is some(first) { first.before } else { @game }
}

// The game once a step has really been taken, or none if it can't be. It's the model that the
// claims hold `advance` to, so keep the two apart. Only claims call it, but it isn't a spec
// function because it calls methods that edit the game, and the prover won't let a spec function
// assume that such a call returns.
fn after_step(take game: Game, step: Step) -> Game? {
  if game.is_over() { return none }
  if step is :visit(visit) {
    game.visit(visit) catch _ { return none }
  }

  if step == :end or game.visits_left() == 0 { _ = game.end_turn() }
  if game.day == 8 and not game.is_over() { _ = game.end_turn() }
  game
}

pub fn Rehearsal.new(take real: Game) -> Rehearsal {
  claim identical(result.game, real) and result.history.is_empty()

  Rehearsal { game: real }
}

// Returns the step's words and bulletins, or fails if the game refuses it.
pub fn Rehearsal.take_step(edit self, step: Step) -> List<Text> {
  require not @game.is_election_day()
  claim fails == (step is :visit(visit) and (old @game).refusal(visit) is not none)
  claim if fails { identical(self, old self) }
  claim if succeeds {
    @history == old @history + [TakenStep { step, before: old @game }]
  }

  var next = copy @game
  lines = advance(edit next, step)
  @history.push(TakenStep { step, before: replace(edit @game, next) })
  lines
}

// Returns false if there's no step to take back.
pub fn Rehearsal.take_back(edit self) -> Bool {
  claim match (old @history).last() {
    some(last) => result and identical(@game, last.before) and @history + [last] == old @history
    none => not result and identical(self, old self)
  }

  last = @history.pop() else return false
  @game = last.before
  true
}

pub fn Rehearsal.step_count(self) -> Size { @history.size }

// The steps that belong to the turn in which the rehearsal started.
pub fn Rehearsal.first_turn(self) -> List<Step> {
  claim result.size <= @history.size
  claim every at, step in result { step == @history[at].step }
  claim every at, taken in @history {
    (at < result.size) == (taken.before.day == @start().day and taken.before.turn == @start().turn)
  }

  // Keeping them never spends visits that the player hasn't got, or goes on past an `end`.
  claim if @start().visits_left() > 0 { result.size <= @start().visits_left() }
  claim every at in 0..result.size - 1 { result[at] != :end }

  first = @history.first() else return []
  count =
    @history.find_where(taken => not is_same_turn(taken.before, first.before)) else @history.size
  @history[..count].map(taken => taken.step)
}

fn is_same_turn(a: Game, b: Game) -> Bool { a.day == b.day and a.turn == b.turn }

fn advance(edit game: Game, step: Step) -> List<Text> {
  var lines = List<Text>()
  if step is :visit(visit) {
    game.visit(visit)
    lines.push(narration.visit(game, visit))
    if game.visits_left() > 0 { return lines }
  }

  lines += end_turn(edit game)

  // Nobody has a turn on election day, so its noon follows the last night.
  if game.is_election_day() { lines += end_turn(edit game) }
  lines
}

fn end_turn(edit game: Game) -> List<Text> {
  news = game.end_turn()
  narration.bulletin(game, news)
}
