// Tells what has just happened.
import ./game { Game, News, Visit, campaign_days }
import ./post { Correction, Delivery, Messenger }
import ./prose { bullet, heading, names, series, wrap }
import ./record { Conversation, Speaker }
import ./story { Version }
import ./town { Resident, majority, population }

const evidence: [Str; 12] = [
  "She has never once eaten an omelet.",
  "Her coat argues with itself.",
  "Her signature is a footprint.",
  "Her motorcade travels in a V.",
  "She called my pillow an outrage.",
  "Nobody has said boo to her in years.",
  "She's always out of town at Christmas.",
  "Have you ever seen her knees?",
  "She buys an awful lot of bread.",
  "She hissed at the planning committee.",
  "And where does she go every winter?",
  "Ask yourself who paid for the new pond.",
]

const second_thoughts: [Str; 9] = [
  "I had already told my mother.",
  "It would have explained so much.",
  "Not even one?",
  "I was warming to the middle one.",
  "Then who bit the vicar?",
  "I never really believed it.",
  "Oh. What a pity.",
  "Then I must stop throwing her crusts.",
  "So it's just the way she walks.",
]

pub fn speaker_name(speaker: Speaker) -> Str {
  match speaker {
    :paper => "the Bugle"
    :gossip => "the Gossip"
    :clerk => "the Clerk"
    :friend(who, _) => who.title
  }
}

pub fn messenger_name(messenger: Messenger) -> Str {
  match messenger {
    :clerk => "the Clerk"
    :friend(who) => who.title
  }
}

pub fn opening(town_number: Int) -> Text {
  story = wrap("""
    She isn't. But Little Wadding (town {town_number}) votes in {campaign_days} days, and if
    {majority} of its {population} residents believe she is any number of geese, Mayor Longcoat
    is out. The Gossip means to help the story along. The Clerk has a correction,
    and a bad knee.
    """)

  "{heading("THE WADDING BUGLE")}\n\n{" ".repeat(29)}MAYOR IS THREE GEESE\n\n{story}"
}

pub fn daybreak(game: Game) -> Text {
  if game.is_election_day() {
    heading("ELECTION DAY")
  } else {
    heading("DAY {game.day} OF {campaign_days}")
  }
}

// The visit has to be the last thing that happened in the game.
pub fn visit(game: Game, made: Visit) -> Text {
  bullet(match made {
    :tell(listener, version) => {
      teller = speaker_name(game.record.trail(listener)[0].speaker)
      remark = evidence[game.diary.count(entry => entry.visit is :tell(_, _)) % evidence.size]
      "The Gossip steers {teller} toward {listener.title} the {listener.trade}. \"{remark}\" "
        + "{listener.title} now believes in {version.geese} geese."
    }
    :embellish(believer) =>
      "The Gossip takes {believer.title} aside. \"It's worse than they printed. "
        + "The mayor is {game.newest.tale}!\""
    :correct(sent) =>
      "A correction sets out for {sent.listener.title} the {sent.listener.trade}, carried by "
        + "{messenger_name(sent.messenger)}: \"The mayor is not {sent.version.geese} geese.\""
  })
}

// The game is the one whose turn has just ended with this news.
pub fn bulletin(game: Game, news: News) -> List<Text> {
  match game.turn {
    :gossip if news.overnight.is_empty() => ["\nThe night passes without a honk."]
    :gossip => ["\nOvernight, the story travels by itself."] + converts(news.overnight)
    :clerk if news.deliveries.is_empty() => []
    :clerk => ["\nAt noon, yesterday's corrections limp in."]
      + news.deliveries.map(delivery => bullet(arrival(delivery)))
  }
}

// One item for each version that anyone took up.
pub fn converts(talks: [Conversation]) -> List<Text> {
  Version.all.filter_map(version => {
    told = talks
      .filter(talk => talk.belief == :believes(version))
      .map(talk => "{talk.listener.title} (from {speaker_name(talk.speaker)})")

    if told.is_empty() { none } else { bullet("{version.geese} geese: {series(told)}.") }
  })
}

fn arrival(delivery: Delivery) -> Text {
  Correction { listener, version, messenger } = delivery.correction
  hears = "{listener.title} hears \"not {version.geese}\" from {messenger_name(messenger)}"
  match delivery.outcome {
    :recanted => "{hears} and recants. \"{second_thoughts[Int(listener) % second_thoughts.size]}\""
    :forewarned => "{hears}, and is forewarned."
    :replaced(forgotten) => "{hears}, and forgets \"not {forgotten.geese}\"."
    :knew_already => "{hears}, but knew that already."
    :missed(believed) => "{hears}, and is unmoved. \"Of course not. She's {believed.geese} geese.\""
    :messenger_turned =>
      "{listener.title} never hears \"not {version.geese}\": {messenger_name(messenger)} "
        + "had a change of mind on the way."
  }
}
