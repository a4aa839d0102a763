import ./fixtures { lane }
import ./town { Town }

// Once Basil is convinced, the story runs on down the lane.
fn small_game() -> Game {
  var town = lane([:agnes, :basil, :clara, :digby], 1)
  town.character(:agnes).reads_paper = true
  town.character(:basil).need = 2
  town.character(:basil).trusts_clerk = true
  Game.new(town)
}

expect moves(small_game()) == "  embellish NAME   Agnes\n  tell NAME 3      Basil"
expect moves(small_game().at_next_noon()) == "  correct NAME 3 (forewarns)   Basil"
expect moves(Game.new(Town.of_strangers())) == "There's nobody to visit. Type end."
expect hint(small_game()) == "Try: tell basil 3"
expect hint(Game.new(Town.of_strangers())) == "Try: end"

test "the list of moves warns of a correction to the wrong version" {
  var game = small_game()
  game.visit(:tell(:basil, :three_geese))
  game.visit(:embellish(:basil))
  expect moves(game.at_next_noon()).lines()
    == ["  correct NAME 3 (misses)   Basil", "  correct NAME 4 (cures)    Basil"]
}

test "the forecast follows the cascade to the vote" {
  var game = small_game()
  game.visit(:tell(:basil, :three_geese))
  expect forecast(game) == """
    If nobody paid another visit:
    Night 1
      - 3 geese: Clara (from Basil).
    Night 2
      - 3 geese: Digby (from Clara).
    Believers at the vote: 4. The Clerk would win.
    """
}

test "a profile says what it would take to convince someone" {
  expect profile(small_game(), :basil) == """
    Basil the bell ringer trusts Agnes and Clara, and the Clerk too.
    "The mayor is presumably a person."
      Basil has been persuaded by nobody
    Friends on 3 geese: 1 for, 0 against, and it takes a lead of 2.
    """
}
