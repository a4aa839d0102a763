// The final report: who believes what, who told them, and how the vote went.
import ./game { Game, campaign_days }
import ./narration { speaker_name }
import ./prose { heading, wrap }
import ./record { Conversation }
import ./story { Belief, Version }
import ./town { Resident, population }

pub fn report(game: Game) -> Text {
  var lines: List<Text> = [heading("WHO BELIEVES WHAT, AND WHO TOLD THEM")]
  beliefs = Version.all.map(version => Belief.believes(version))
    + Version.all.map(version => Belief.denies(version))
    + [Belief.unconvinced]

  for belief in beliefs {
    holders = Resident.all.filter(who => game.belief(who) == belief)
    if holders.is_empty() { continue }
    lines.push("\n{statement(belief)} ({holders.size})")
    for who in holders { lines.push(provenance(game, who)) }
  }

  (lines + [heading("THE RESULT"), "", verdict(game)]).join("\n")
}

pub fn statement(belief: Belief) -> Text {
  match belief {
    :believes(version) => "\"The mayor is {version.tale}.\""
    :denies(version) => "\"The mayor is not {version.geese} geese.\""
    :unconvinced => "\"The mayor is presumably a person.\""
  }
}

// The chain of tellers from a resident back to the source of their belief.
pub fn provenance(game: Game, who: Resident) -> Text {
  trail = game.record.trail(who)
  if trail.is_empty() { return "  {who.title} has been persuaded by nobody" }
  wrap(trail.map(link).join(", "), "  {who.title} ")
}

fn link(talk: Conversation) -> Text {
  time: Text = match talk.hour {
    :night => "night {talk.day}"
    :noon if talk.day > campaign_days => "election day"
    :morning | :noon => "day {talk.day}"
  }

  "from {speaker_name(talk.speaker)} ({time})"
}

fn verdict(game: Game) -> Text {
  against = game.believer_count()
  ending = match game.leader() {
    :gossip => """
      THE GOSSIP WINS. The chain of office passes to Mr. Reynard, who has a fine red
      tail and has never been accused of anything. The Bugle regrets the error on page 31.
      """
    :clerk => """
      THE CLERK WINS. Mayor Longcoat thanks the town for its good sense, and retires to
      her office with a celebratory loaf. The Clerk sits down at last.
      """
  }

  "Votes for the mayor: {population - against}. Votes against her: {against}.\n\n{wrap(ending)}"
}
