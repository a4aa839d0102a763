import ./fixtures { lane }

// Agnes reads the paper, and it takes a nudge to move the story to each next house.
fn first_morning() -> Game {
  var town = lane([:agnes, :basil, :clara, :digby], 2)
  town.character(:agnes).reads_paper = true
  Game.new(town)
}

fn tell(residents: [Resident]) -> List<Visit> {
  Round { residents, errand: :tell(none) }.plan(first_morning())
}

test "someone who has just been told can tell the next person, but not the one before" {
  expect tell([:basil, :clara]) == [:tell(:basil, :three_geese), :tell(:clara, :three_geese)]
  expect tell([:clara, :basil]) fails Refused { who: :clara, reason: :too_few_voices(_, _), .. }
}

test "a round is refused for the first visit that can't be made" {
  expect tell([:basil, :basil, :clara]) fails Refused { who: :basil, reason: :not_open(_), .. }
  expect tell([:basil, :clara, :digby]) fails Refused { who: :digby, reason: :no_visits_left, .. }
}

test "a default version depends on the visits before it" {
  var town = lane([:agnes, :basil, :clara, :digby], 2)
  for who in [Resident.agnes, :digby] { town.character(who).reads_paper = true }
  var game = Game.new(town)
  game.visit(:embellish(:agnes))
  game = game.at_next_noon()
  _ = game.end_turn()

  errand: Errand = :tell(none)
  expect Round { residents: [:clara], errand }.plan(game) == [:tell(:clara, :three_geese)]
  expect Round { residents: [:basil, :clara], errand }.plan(game)
    == [:tell(:basil, :four_geese), :tell(:clara, :four_geese)]
}
