// Towns and games for the other tests.
import random { Rng }
import ./commands
import ./game { Game, Visit }
import ./narration
import ./post { Correction, Messenger }
import ./record { Conversation, Record, Speaker }
import ./story { Belief, Version }
import ./town { Need, Resident, Town }

pub const geese: Belief = :believes(:three_geese)
pub const no_geese: Belief = :denies(:three_geese)
pub const more_geese: Belief = :believes(:four_geese)

// Each of these residents is friends with the next. Everyone else is a stranger, though they can
// still read the paper or trust the Clerk.
pub fn lane(
  residents: [Resident],
  need: Need,
  readers: [Resident] = [:agnes],
  clerk_trusters: [Resident] = [],
) -> Town {
  var town = Town.of_strangers()
  for at, who in residents {
    town.character(who).need = need
    if at > 0 { town.befriend(residents[at - 1], who) }
  }

  for who in readers { town.character(who).reads_paper = true }
  for who in clerk_trusters { town.character(who).trusts_clerk = true }
  town
}

// Once Basil is convinced, the story runs on down the lane.
pub fn basil_holds_out() -> Game {
  var town = lane([:agnes, :basil, :clara, :digby], 1, clerk_trusters: [:basil])
  town.character(:basil).need = 2
  Game.new(town)
}

// Two lanes lead from Agnes, who reads the paper, and it takes a nudge to start the story down
// either. Basil's is longer, but the Clerk can block it at Digby. Irene's is out of the Clerk's
// reach.
pub fn forked_town() -> Town {
  long: List<Resident> = [:henry, :greta, :felix, :edith, :digby, :clara, :basil]
  var town =
    lane(long + [:agnes, :irene, :jonah, :kitty, :lloyd, :mabel], 1, clerk_trusters: [:digby])
  for who in [Resident.basil, :irene] { town.character(who).need = 2 }
  town
}

// Gives the beliefs to Agnes, Basil, Clara and so on, straight from a source.
pub fn record_of(beliefs: [Belief]) -> Record {
  var record = Record.new()
  for at, belief in beliefs {
    speaker: Speaker = match belief {
      :unconvinced => continue
      :believes(_) => :gossip
      :denies(_) => :clerk
    }

    record.add(Conversation { day: 1, hour: :morning, speaker, listener: Resident.all[at], belief })
  }

  record
}

pub fn correction(
  listener: Resident,
  version: Version = :three_geese,
  via: Messenger = :clerk,
) -> Correction {
  Correction { listener, version, messenger: via }
}

// Returns the game as each turn ends, and last as it's over. Both sides visit at random.
pub fn random_campaign(number: Int) -> List<Game> {
  var game = Game.new(Town.numbered(number)), rng = random.new(number), stages = List<Game>()
  while not game.is_over() {
    while rng.choice(game.legal_visits()) is some(visit) {
      game.visit(visit) catch _ { panic("the game refused a visit that it offered") }
    }

    stages.push(game)
    _ = game.end_turn()
  }

  stages + [game]
}

// Returns the game as each turn but the first starts in a random campaign, and as it's over.
pub fn turn_starts(number: Int) -> List<Game> {
  var games = random_campaign(number)
  for edit game in games {
    if not game.is_over() { _ = game.end_turn() }
  }

  games
}

// Returns the game just before each of the Clerk's visits in a random campaign.
pub fn clerk_decisions(number: Int) -> List<Game> {
  stages = random_campaign(number)
  var decisions = List<Game>()
  for at, dusk in stages {
    if dusk.turn != :clerk { continue }
    var game = (copy stages[at - 1]).at_next_noon()
    for sent in dusk.on_the_road {
      decisions.push(game)
      game.visit(:correct(sent)) catch _ { panic("the campaign made this very visit") }
    }
  }

  decisions
}

// The one visit that this line asks for, whether or not the game would allow it.
pub fn visit_for(line: Str, game: Game) -> Visit {
  :act(:visits(request)) = commands.parse(line) else panic("that isn't a visit")
  [who] = request.residents else panic("that's several visits")
  request.errand.visit_to(who, game)
}

// Types a correction, pays no more visits, and returns what the next noon's bulletin says of it.
pub fn noon_report(take game: Game, line: Str) -> Text {
  visit = visit_for(line, game)
  game.visit(visit)
  _ = game.end_turn()
  news = game.end_turn()
  unwrapped(narration.bulletin(game, news).last() else panic("a correction was due"))
}

// A visit command without its names.
pub data CommandForm { verb: Text, ending: Text }

pub fn CommandForm.line(self, names: Str) -> Text { "{@verb} {names} {@ending}" }

// Draws the form of some legal visit, with or without its version or messenger. Returns none if
// nobody can be visited.
pub fn draw_form(game: Game, edit rng: Rng) -> CommandForm? {
  example = commands.spell(try rng.choice(game.legal_visits()))
  words = example.words().list()
  required = if words[0] == "correct" { 3 } else { 2 }
  ending = if rng.below(2) == 0 { words[2..required] } else { words[2..] }
  CommandForm { verb: words[0], ending: ending.join(" ") }
}

// Puts the text on one line, so that wrapping doesn't matter.
pub fn unwrapped(text: Str) -> Text { text.words().list().join(" ") }
