// Towns and games for the other tests.
import random
import ./game { Game }
import ./record { Conversation, Record, Speaker }
import ./story { Belief }
import ./town { Need, Resident, Town }

pub const geese: Belief = :believes(:three_geese)
pub const no_geese: Belief = :denies(:three_geese)
pub const more_geese: Belief = :believes(:four_geese)

// Each of these residents is friends with the next.
pub fn lane(residents: [Resident], need: Need) -> Town {
  var town = Town.of_strangers()
  for at, who in residents {
    town.character(who).need = need
    if at > 0 { town.befriend(residents[at - 1], who) }
  }

  town
}

// Gives the beliefs to Agnes, Basil, Clara and so on, straight from a source.
pub fn record_of(beliefs: [Belief]) -> Record {
  var record = Record.new()
  for at, belief in beliefs {
    speaker: Speaker = match belief {
      :unconvinced => continue
      :believes(_) => :gossip
      :denies(_) => :clerk
    }

    record.add(Conversation { day: 1, hour: :morning, speaker, listener: Resident.all[at], belief })
  }

  record
}

// Returns the game as each turn ends, and last as it's over. Both sides visit at random.
pub fn random_campaign(number: Int) -> List<Game> {
  var game = Game.new(Town.numbered(number)), rng = random.new(number), stages = List<Game>()
  while not game.is_over() {
    while rng.choice(game.legal_visits()) is some(visit) {
      game.visit(visit) catch _ { panic("the game refused a visit that it offered") }
    }

    stages.push(game)
    _ = game.end_turn()
  }

  stages + [game]
}

// Puts the text on one line, so that wrapping doesn't matter.
pub fn unwrapped(text: Str) -> Text { text.words().list().join(" ") }
