import server/scenarios
import ./advice
import ./fixtures { unwrapped }
import ./playing {
  clerk_day_1, clerk_day_2, easy_town_1, gossip_day_1, no_such_name, not_rehearsing, same_as_lines,
  votes_are_in,
}
import ./town { Town }

const three_turn_plan: List<Str> = [
  "try", "correct olive 4", "correct jonah 4", "correct basil 3",
  "embellish olive", "end", "correct olive 5",
]

test "try compares visits, and drop leaves the real game as it was" with scenarios {
  seen =
    clerk_day_2.play(["map", "try correct lloyd 4", "try c o 4", "map", "drop", "forecast", "drop"])
  expect seen[1].reply.ends_with("\nBelievers at the vote: 14. The Gossip would win.")
  expect seen[2].reply.ends_with("\nBelievers at the vote: 8. The Clerk would win.")
  expect seen[2].prompt == "Rehearsal. Day 2, 2 visits left. What now, Clerk?"
  expect seen[3].reply.ends_with(`On the road: "not 4" to Olive via the Clerk.`)
  expect seen[4] == seen[0] and not seen[4].reply.contains("On the road")
  expect seen[4].prompt == "Day 2, 3 visits left. What now, Clerk?"
  expect seen[5].believers() == 10 and seen[6].reply == not_rehearsing
}

test "the player takes both sides of a rehearsal, through night and noon" with scenarios {
  seen = clerk_day_2.play(three_turn_plan + ["who olive"])
  expect seen[0].reply == ""
  expect seen.filter_map(exchange => exchange.believers()) == [8, 7, 6, 9, 9, 7]
  expect seen[3].reply.contains("4 geese: Jonah (from Olive) and Sybil (from Olive).")
  expect seen[3].prompt == "Rehearsal. Day 3, 2 visits left. What now, Gossip?"
  expect seen[5].reply.contains(`Olive hears "not 4" from the Clerk, and is unmoved.`)
  expect seen[5].reply.contains(`Jonah hears "not 4" from the Clerk and recants.`)
  expect seen[5].reply.contains(`Basil hears "not 3" from Agnes and recants.`)
  expect seen[7].reply.contains("Olive from the Gossip (day 3)")
}

test "a try that's mistyped, refused or not a step says why, and changes nothing" with scenarios {
  (line, reason) = each(
    ("try correct olive 5", "Nobody has said anything about 5 geese. Yet."),
    ("try correct zelda 3", no_such_name),
    ("try map", "Only a visit or end can follow try."),
    ("try quit", "Only a visit or end can follow try."),
  )

  seen = clerk_day_2.play([line] + three_turn_plan + [line])
  expect seen[0].reply == reason and seen[8].reply == reason
  expect seen[0].prompt == "Day 2, 3 visits left. What now, Clerk?"
  expect seen[8].prompt == "Rehearsal. Day 3, 2 visits left. What now, Clerk?"
}

test "a try during a rehearsal takes its default version from the real game" with scenarios {
  seen = gossip_day_1.play([
    "try tell agnes",
    "try embellish basil",
    "try tell agnes",
    "try embellish basil",
    "tell agnes",
  ])
  expect seen[2] == seen[0] and unwrapped(seen[2].reply).contains("Agnes now believes in 3 geese")
  expect unwrapped(seen[4].reply).contains("Agnes now believes in 4 geese")
}

test "a rehearsal starts with the visits that are left" with scenarios {
  seen = gossip_day_1.then(["tell agnes"])
    .play(["try embellish sybil", "tell felix", "drop", "who agnes", "who sybil"])
  expect seen[0].believers() == 8
  expect seen[0].prompt == "Rehearsal. Day 1, 3 visits left. What now, Clerk?"
  expect seen[1].reply == "That's not a job for the Clerk."
  expect seen[2].reply.contains("Embellishments left: 3.")
  expect seen[2].prompt == "Day 1, 1 visit left. What now, Gossip?"
  expect seen[3..].all(profile => profile.reply.contains("The mayor is three geese."))
}

test "each name in a rehearsal is a step of its own" with scenarios {
  tried = same_as_lines(clerk_day_2, "try correct olive jonah 4", ["try c o 4", "c j 4"])
  expect tried.reply.contains("vote: 8. The Clerk would win. - A correction sets out for Jonah")
  expect tried.reply.ends_with("Believers at the vote: 7. The Clerk would win.")
  expect tried.prompt == "Rehearsal. Day 2, 1 visit left. What now, Clerk?"

  seen = clerk_day_2.play(["try correct olive jonah 4", "back", "keep"])
  expect seen[1].reply == "Believers at the vote: 8. The Clerk would win."
  expect seen[2] == clerk_day_2.play(["correct olive 4"])[0]
  expect seen[2].prompt == "Day 2, 2 visits left. What now, Clerk?"
}

test "a hint in a rehearsal is for the side to move" with scenarios {
  noon = Game.new(Town.numbered(8)).at_next_noon()
  expect gossip_day_1.then(["try end"]).play(["hint"])[0].reply == advice.hint(noon)
}

test "a rehearsal stops at the vote, with no report" with scenarios {
  lines: List<Str> = List.filled(14, "end") + ["end", "correct olive 3", "moves", "hint", "help"]
  seen = gossip_day_1.then(["try"]).play(lines)
  expect seen[..14].all(step => step.believers() == 6 and not step.reply.contains("=="))
  expect seen[13..].all(exchange => exchange.prompt == "Rehearsal. The votes are in. What now?")
  expect seen[14..18].all(exchange => exchange.reply == votes_are_in)
  expect seen[18].reply.contains("You are the Gossip")
}

test "back undoes steps, with their noons and nights, as far as the real game" with scenarios {
  lines: List<Str> = ["back", "back", "back", "back", "who olive", "map", "back", "back", "back"]
  seen = clerk_day_2.play(three_turn_plan + lines)[three_turn_plan.size..]
  expect seen[0].reply == "Believers at the vote: 9. The Clerk would win."
  expect seen.filter_map(exchange => exchange.believers()) == [9, 9, 6, 7, 8, 10]
  expect seen[3].prompt == "Rehearsal. Day 2, 1 visit left. What now, Clerk?"
  expect seen[4].reply.contains("Olive from the Gossip (day 2)")
  expect seen[5].reply.contains("Embellishments left: 2.")
  expect seen[8].reply == "Nothing to take back."
  expect seen[8].prompt == "Rehearsal. Day 2, 3 visits left. What now, Clerk?"
}

test "back never takes back a real visit" with scenarios {
  seen = gossip_day_1.then(["tell agnes"]).play(["back", "try", "back"])
  expect seen[0].reply == not_rehearsing and seen[2].reply == "Nothing to take back."
  expect seen[2].prompt == "Rehearsal. Day 1, 1 visit left. What now, Gossip?"
}

test "back returns from the vote to the Clerk's last turn" with scenarios {
  seen = gossip_day_1.then(["try"]).play(List.filled(14, "end") + ["back"])
  expect seen[14].prompt == "Rehearsal. Day 7, 3 visits left. What now, Clerk?"
}

test "keep takes only this turn's steps, and the computer chooses its own reply" with scenarios {
  kept = clerk_day_2.play(three_turn_plan + ["keep"])[three_turn_plan.size]
  typed = clerk_day_2.play(["correct olive 4", "correct jonah 4", "correct basil 3"])
  expect kept.reply
    == "Only this turn's steps are kept.\n" + typed.map(exchange => exchange.reply).join("\n")

  words = unwrapped(kept.reply)
  expect words.count("A correction sets out") == 3
  expect words.contains(`takes Basil aside. "It's worse than they printed. The mayor is FIVE`)
  expect words.contains(`takes Olive aside. "It's worse than they printed. The mayor is TWELVE`)
  expect words.contains("Believers: 8 ") and not words.contains("On the road")
  expect kept.prompt == "Day 3, 3 visits left. What now, Clerk?"
}

test "keep can take part of a turn, or just end it" with scenarios {
  seen = clerk_day_2.play(["try correct olive 4", "keep", "map", "keep", "back", "try end", "keep"])
  expect seen[1].prompt == "Day 2, 2 visits left. What now, Clerk?"
  expect seen[2].reply.ends_with(`On the road: "not 4" to Olive via the Clerk.`)
  expect seen[3].reply == not_rehearsing and seen[4].reply == not_rehearsing

  day_3 = unwrapped(seen[6].reply)
  expect not day_3.contains("are kept")
  expect day_3.contains("takes Felix aside") and day_3.contains("toward Edith")
  expect day_3.contains("Believers: 9 ")
  expect seen[6].prompt == "Day 3, 3 visits left. What now, Clerk?"
}

test "the last turn can be rehearsed to the vote, and keeping it ends the game" with scenarios {
  last_turn = clerk_day_1.then(List.filled(6, "end"))
  lines: List<Str> = ["try end", "try correct edith 3", "end", "forecast", "map", "tell zelda"]
  seen = last_turn.play(lines)
  expect seen[1].prompt == "Rehearsal. Day 7, 2 visits left. What now, Clerk?"
  expect seen[2].reply.contains(`Edith hears "not 3" from the Clerk`)
  expect seen[3].believers() is some(count) and seen[4].reply.contains("Believers: {count} ")
  expect seen[5].reply == no_such_name

  kept = last_turn.transcript(["try correct edith 3", "end", "keep"])
  typed = last_turn.transcript(["correct edith 3", "end"])
  expect kept.cut_text("ELECTION DAY").1 is some(ending) and typed.ends_with(ending)
}

test "with no steps, keep does what drop does" with scenarios {
  seen = clerk_day_2.play(["try", "drop", "try", "keep", "try end", "back", "keep"])
  expect seen[3] == seen[1] and seen[6] == seen[1]
}

test "quit or the end of input leaves the program from a rehearsal" with scenarios {
  rehearsing = easy_town_1("gossip").then(["try"]).then(List.filled(each(0, 14), "end"))
  lines: List<Str> = each([], ["quit", "honk"])
  output = rehearsing.transcript(lines)
  expect output.ends_with("Something honks.\n") and not output.contains("isn't a command")
}
