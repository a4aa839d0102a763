import server/scenarios
import ./fixtures { correction, lane, no_geese, random_campaign, unwrapped }
import ./playing { Opening }
import ./town { Town }

test "the report follows each belief back to the Bugle, the Gossip or the Clerk" {
  var game = Game.new(lane([:agnes, :basil, :clara], 1, clerk_trusters: [:digby]))
  game.visit(:tell(:basil, :three_geese))
  _ = game.end_turn()
  game.visit(:correct(correction(:digby)))
  _ = game.end_turn()
  game.visit(:embellish(:agnes))

  lines = report(game.at_next_noon())
    .lines()
    .filter_map(line => if line.is_empty() { none } else { "{line}" })
  expect lines[1..10] == [
    `"The mayor is three geese." (2)`,
    "  Basil from Agnes (day 1), from the Bugle (day 1)",
    "  Clara from Basil (night 1), from Agnes (day 1), from the Bugle (day 1)",
    `"The mayor is FOUR geese, in a stolen overcoat." (1)`,
    "  Agnes from the Gossip (day 2)",
    `"The mayor is not 3 geese." (1)`,
    "  Digby from the Clerk (day 2)",
    `"The mayor is presumably a person." (21)`,
    "  Edith has been persuaded by nobody",
  ]

  expect lines.has("Votes for the mayor: 22. Votes against her: 3.")
  expect lines.any(line => line.starts_with("THE CLERK WINS"))
}

test "each resident is listed exactly once" (number: Int) {
  var game = Game.new(Town.numbered(number))
  while not game.is_over() { game = game.at_next_noon() }
  text = report(game)
  for who in Resident.all { expect text.count("\n  {who.title} ") == 1 }
  expect text.contains("THE GOSSIP WINS") == (game.believer_count() > 12)
}

test "the day after the campaign is called election day" {
  talk = Conversation { day: 8, hour: :noon, speaker: :clerk, listener: :agnes, belief: no_geese }
  expect link(talk) == "from the Clerk (election day)"
}

const sections: List<(Belief, Text)> = [
  (:believes(:three_geese), "three geese"),
  (:believes(:four_geese), "FOUR geese, in a stolen overcoat"),
  (:believes(:five_geese), "FIVE geese, and one is wanted in France"),
  (:believes(:dozen_geese), "TWELVE geese, working in shifts"),
  (:denies(:three_geese), "not 3 geese"),
  (:denies(:four_geese), "not 4 geese"),
  (:denies(:five_geese), "not 5 geese"),
  (:denies(:dozen_geese), "not 12 geese"),
  (:unconvinced, "presumably a person"),
]

fn expected_chain(talks: [Conversation], talk: Conversation) -> Text {
  time: Text = match (talk.day, talk.hour) {
    (8, _) => "election day"
    (day, :night) => "night {day}"
    (day, _) => "day {day}"
  }

  match talk.speaker {
    :paper => "from the Bugle ({time})"
    :gossip => "from the Gossip ({time})"
    :clerk => "from the Clerk ({time})"
    :friend(who, heard_in) => "from {who.title} ({time}), {expected_chain(talks, talks[heard_in])}"
  }
}

// Works the report out from the conversations alone, and checks every word up to the winner.
fn check_report(game: Game) {
  talks = game.record.conversations
  var expected: List<Text> = ["WHO BELIEVES WHAT, AND WHO TOLD THEM"], against = 0
  for (belief, wording) in sections {
    holders: List<Text> = Resident.all.filter_map(who => {
      match talks.last_where(talk => talk.listener == who) {
        some(talk) if talk.belief == belief => "{who.title} {expected_chain(talks, talk)}"
        none if belief == :unconvinced => "{who.title} has been persuaded by nobody"
        else => none
      }
    })

    if holders.is_empty() { continue }
    expected += ["\"The mayor is {wording}.\" ({holders.size})"] + holders
    if belief is :believes(_) { against += holders.size }
  }

  expected.push("THE RESULT Votes for the mayor: {25 - against}. Votes against her: {against}.")
  expected.push(if against >= 13 { "THE GOSSIP" } else { "THE CLERK" })
  expect unwrapped(report(game).replace("=", "")).cut_text(" WINS.").0 == expected.join(" ")
}

test "the report gives each resident's belief and chain, and the vote" (number: Int) {
  for game in random_campaign(number) { check_report(game) }
}

test "the report has a section for each of the nine beliefs" {
  games = List.filled_by(8, number => number).flat_map(number => random_campaign(number))
  for (belief, _) in sections {
    showing = games.last_where(game => Resident.all.any(who => game.belief(who) == belief))
    check_report(showing else panic("nobody in these campaigns holds {belief}"))
  }

  expect sections.size == 2 * Version.all.size + 1
}

test "one vote decides which winner is announced" {
  var town = Town.of_strangers()
  for who in Resident.all[..each(12, 13)] { town.character(who).reads_paper = true }
  check_report(Game.new(town))
}

test "the result counts the votes for the mayor, and those against her" with scenarios {
  (number, ending) = each(
    (7, "Votes for the mayor: 12. Votes against her: 13.\n\nTHE GOSSIP WINS."),
    (1, "Votes for the mayor: 13. Votes against her: 12.\n\nTHE CLERK WINS."),
  )

  expect Opening { arguments: "watch --town {number}" }.transcript([]).contains(ending)
}
