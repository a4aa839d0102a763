import ./fixtures { lane, no_geese }
import ./post { Correction }
import ./town { Town }

test "the report follows each belief back to the Bugle, the Gossip or the Clerk" {
  var town = lane([:agnes, :basil, :clara], 1)
  town.character(:agnes).reads_paper = true
  town.character(:digby).trusts_clerk = true
  var game = Game.new(town)
  game.visit(:tell(:basil, :three_geese))
  _ = game.end_turn()
  game.visit(:correct(Correction { listener: :digby, version: :three_geese, messenger: :clerk }))
  _ = game.end_turn()
  game.visit(:embellish(:agnes))

  lines = report(game.at_next_noon())
    .lines()
    .filter_map(line => if line.is_empty() { none } else { "{line}" })
  expect lines[1..10] == [
    `"The mayor is three geese." (2)`,
    "  Basil from Agnes (day 1), from the Bugle (day 1)",
    "  Clara from Basil (night 1), from Agnes (day 1), from the Bugle (day 1)",
    `"The mayor is FOUR geese, in a stolen overcoat." (1)`,
    "  Agnes from the Gossip (day 2)",
    `"The mayor is not 3 geese." (1)`,
    "  Digby from the Clerk (day 2)",
    `"The mayor is presumably a person." (21)`,
    "  Edith has been persuaded by nobody",
  ]

  expect lines.has("Votes for the mayor: 22. Votes against the geese: 3.")
  expect lines.any(line => line.starts_with("THE CLERK WINS"))
}

test "each resident is listed exactly once" (number: Int) {
  var game = Game.new(Town.numbered(number))
  while not game.is_over() { game = game.at_next_noon() }
  text = report(game)
  for who in Resident.all { expect text.count("\n  {who.title} ") == 1 }
  expect text.contains("THE GOSSIP WINS") == (game.believer_count() > 12)
}

test "the day after the campaign is called election day" {
  talk = Conversation { day: 8, hour: :noon, speaker: :clerk, listener: :agnes, belief: no_geese }
  expect link(talk) == "from the Clerk (election day)"
}
