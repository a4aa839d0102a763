import server/scenarios
import ./fixtures { correction, lane, unwrapped, visit_for }
import ./playing { clerk_day_2, gossip_day_1, same_as_lines }

// Agnes reads the paper, and it takes a nudge to move the story to each next house.
fn first_morning() -> Game { Game.new(lane([:agnes, :basil, :clara, :digby], 2)) }

fn tell(residents: [Resident]) -> List<Visit> {
  VisitRequest { residents, errand: :tell(none) }.plan(first_morning())
}

test "someone who has just been told can tell the next person, but not the one before" {
  expect tell([:basil, :clara]) == [:tell(:basil, :three_geese), :tell(:clara, :three_geese)]
  expect tell([:clara, :basil]) fails Refused { who: :clara, reason: :too_few_voices(_, _), .. }
}

test "a request is refused for the first visit that can't be made" {
  expect tell([:basil, :basil, :clara]) fails Refused { who: :basil, reason: :not_open(_), .. }
  expect tell([:basil, :clara, :digby]) fails Refused { who: :digby, reason: :no_visits_left, .. }
}

test "tell picks the juiciest version that would work" {
  var game = Game.new(lane([:agnes, :basil, :clara, :digby], 2, readers: [:agnes, :clara]))
  game.visit(:embellish(:agnes))
  expect visit_for("tell basil", game) == :tell(:basil, :four_geese)
  expect visit_for("tell digby", game) == :tell(:digby, :three_geese)
}

test "a tell that can't work is about a version that a friend believes, or else the newest" {
  var game = Game.new(lane([:agnes, :basil], 3, readers: [:agnes, :clara]))
  game.visit(:embellish(:clara))
  expect visit_for("tell basil", game) == :tell(:basil, :three_geese)
  expect visit_for("tell digby", game) == :tell(:digby, :four_geese)
}

test "a default version depends on the visits before it" {
  var game = Game.new(lane([:agnes, :basil, :clara, :digby], 2, readers: [:agnes, :digby]))
  game.visit(:embellish(:agnes))
  game = game.at_next_noon()
  _ = game.end_turn()

  errand: Errand = :tell(none)
  expect VisitRequest { residents: [:clara], errand }.plan(game) == [:tell(:clara, :three_geese)]
  expect VisitRequest { residents: [:basil, :clara], errand }.plan(game)
    == [:tell(:basil, :four_geese), :tell(:clara, :four_geese)]
}

test "with no via, the messenger is the Clerk if trusted, or else the first suitable friend" {
  var town =
    lane([:agnes, :basil, :clara], 2, readers: [], clerk_trusters: [:clara, :digby, :edith])
  for friend in [Resident.digby, :edith] { town.befriend(:basil, friend) }
  (is_clerk_trusted, messenger) = each((true, Messenger.clerk), (false, Messenger.friend(:clara)))
  town.character(:basil).trusts_clerk = is_clerk_trusted
  var game = Game.new(town).at_next_noon()
  for listener in [Resident.edith, :clara, :digby] { game.visit(:correct(correction(listener))) }

  expect visit_for("correct basil 3", game.at_next_noon())
    == :correct(correction(:basil, via: messenger))
}

test "with no via, a friend who's about to drop the correction is passed over" {
  is_turned_overnight = each(true, false)
  var town = lane([:agnes, :clara, :basil, :digby], 3, clerk_trusters: [:clara, :digby])
  if is_turned_overnight { town.character(:clara).need = 1 }
  var game = Game.new(town).at_next_noon()
  for listener in [Resident.clara, :digby] { game.visit(:correct(correction(listener))) }

  // Clara will either catch four geese from Agnes, or swap her "not 3" for the Clerk's "not 4".
  _ = game.end_turn()
  game.visit(:embellish(:agnes))
  _ = game.end_turn()
  if not is_turned_overnight { game.visit(:correct(correction(:clara, :four_geese))) }

  expect visit_for("correct basil 3", game) == visit_for("correct basil 3 via digby", game)
}

test "one command corrects two people, and one prompt follows" with scenarios {
  seen = same_as_lines(clerk_day_2, "correct olive jonah 4", ["c o 4 via clerk", "c j 4 via clerk"])
  expect seen.prompt == "Day 2, 1 visit left. What now, Clerk?"
  expect clerk_day_2.play(["correct olive jonah 4", "forecast"])[1].believers() == 7
}

test "each name gets its own messenger, and the last visit ends the turn" with scenarios {
  lines: List<Str> = ["c b 3 via agnes", "c w 3 via clerk", "c k 3 via lloyd"]
  reply = same_as_lines(clerk_day_2, "c b w k 3", lines).reply
  expect reply.contains("takes Kitty aside") and reply.contains("toward Edith")
  expect reply.contains(`Basil hears "not 3" from Agnes and recants.`)
  expect reply.contains(`Wilma hears "not 3" from the Clerk and recants.`)
  expect reply.contains(`Kitty hears "not 3" from Lloyd, and is unmoved.`)
  expect reply.contains("Believers: 8 ")
}

test "a via applies to every name" with scenarios {
  seen = clerk_day_2.play(["correct felix kitty 3 via lloyd", "map"])
  expect seen[1].reply.lines().last()
    == `On the road: "not 3" to Felix via Lloyd and "not 3" to Kitty via Lloyd.`
}

test "the first person told can tell the second" with scenarios {
  expect not gossip_day_1.play(["moves"])[0].reply.contains("Kitty")
  seen = same_as_lines(gossip_day_1, "tell felix kitty", ["t f", "t k"])
  expect seen.reply.contains("Basil toward Felix") and seen.reply.contains("Felix toward Kitty")
  expect seen.reply.contains("Believers: 9 ") and seen.prompt.starts_with("Day 2,")
}

test "each name in an embellishment gets the next version" with scenarios {
  seen = gossip_day_1.play(["em basil sybil"])[0]
  words = unwrapped(seen.reply)
  expect words.contains(`takes Basil aside. "It's worse than they printed. The mayor is FOUR`)
  expect words.contains(`takes Sybil aside. "It's worse than they printed. The mayor is FIVE`)
  expect words.contains("Believers: 4 ") and words.contains("Embellishments left: 1.")
  expect seen.prompt.starts_with("Day 2,")
  _ = same_as_lines(gossip_day_1, "em basil basil", ["em b", "em b"])
}

test "each listener gets their own version, unless one is named" with scenarios {
  day_2 = gossip_day_1.then(["embellish sybil", "end"])
  own = same_as_lines(day_2, "tell agnes jonah", ["t a 3", "t j 4"])
  expect own.reply.contains("Believers: 4 ") and own.prompt.starts_with("Day 3,")

  named = same_as_lines(day_2, "t j t 4", ["t j 4", "t t 4"])
  expect named.reply.contains("Olive toward Jonah") and named.reply.contains("Olive toward Tilda")
  expect named.reply.contains("Believers: 6 ") and named.prompt.starts_with("Day 3,")
}
