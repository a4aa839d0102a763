// The computer player. It tries each visit on a copy of the game, and lets the cascade run.
import ./game { Game, Role, Visit, campaign_days }
import ./town { Resident }

pub table Level | days_ahead: Int | expects_reply: Bool {
  easy          | 0               | false
  normal        | campaign_days   | false
  hard          | campaign_days   | true
}

// A forecast is scored in points for the Gossip. Believers count on every day and not just the
// last, or all visits would look alike when the story is going to reach everyone anyway.
const points_per_final_believer = 12
const points_per_believer_day = 4
const points_per_unused_embellishment_day = 4
const points_per_corrected = -1

// Returns the visits to make with the rest of this turn, in order.
pub fn plan(game: Game, level: Level) -> List<Visit> {
  claim result.size <= game.turn.visits_per_day

  var trial = copy game
  play(edit trial, level)
}

// Makes the best visit again and again, until there are none left or none of them helps.
fn play(edit game: Game, level: Level) -> List<Visit> {
  claim result.size <= (old game).turn.visits_per_day

  var made = List<Visit>()
  for _ in 0..game.visits_left() {
    visit = best_visit(game, level) else break
    game = with_visit(game, visit)
    made.push(visit)
  }

  made
}

fn best_visit(game: Game, level: Level) -> Visit? {
  var best: Visit? = none, best_worth = worth(game, level)
  for visit in game.legal_visits() {
    visit_worth = worth(with_visit(copy game, visit), level)
    if visit_worth > best_worth {
      best = visit
      best_worth = visit_worth
    }
  }

  best
}

fn with_visit(take game: Game, visit: Visit) -> Game {
  game.visit(visit) catch _ { panic("the computer only tries legal visits") }
  game
}

// How good it would be, for the side whose turn it is, to end the turn here.
fn worth(take game: Game, level: Level) -> Int {
  role = game.turn
  if level.expects_reply {
    _ = game.end_turn()
    _ = play(edit game, :normal)
  }

  points = forecast_points(game, level.days_ahead)
  match role {
    :gossip => points
    :clerk => -points
  }
}

// Runs to the next noon, and for this many days more, with no visits from either side.
fn forecast_points(take game: Game, days_ahead: Int) -> Int {
  var points = points_per_unused_embellishment_day * game.embellishments_left()
    * max(campaign_days - game.day, 0)
  for _ in 0..=days_ahead {
    if game.is_over() { break }
    game = game.at_next_noon()
    points += points_per_believer_day * game.believer_count()
  }

  corrected = Resident.all.count(who => game.belief(who) is :denies(_))
  points + points_per_final_believer * game.believer_count() + points_per_corrected * corrected
}
