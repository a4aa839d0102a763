import ./fixtures { lane, unwrapped }

fn end_turn(edit game: Game) -> Text {
  news = game.end_turn()
  unwrapped(bulletin(game, news).join("\n"))
}

test "a day is told as it happened" {
  var town = lane([:agnes, :basil, :clara], 1)
  town.character(:agnes).reads_paper = true
  for who in [Resident.agnes, :basil, :digby] { town.character(who).trusts_clerk = true }
  var game = Game.new(town)
  game.visit(:tell(:basil, :three_geese))
  expect visit(game, :tell(:basil, :three_geese)).contains("steers Agnes toward Basil")
  expect end_turn(edit game) == ""

  for listener in [Resident.agnes, :basil, :digby] {
    game.visit(:correct(Correction { listener, version: :three_geese, messenger: :clerk }))
  }

  expect end_turn(edit game)
    == "Overnight, the story travels by itself. - 3 geese: Clara (from Basil)."

  game.visit(:embellish(:agnes))
  expect unwrapped(visit(game, :embellish(:agnes))).contains("The mayor is FOUR geese")
  noon = end_turn(edit game)
  expect noon.contains(
    `Agnes hears "not 3" from the Clerk, and is unmoved. "Of course not. She's 4 geese."`
  )
  expect noon.contains(`Basil hears "not 3" from the Clerk and recants.`)
  expect noon.contains(`Digby hears "not 3" from the Clerk, and is forewarned.`)
}
