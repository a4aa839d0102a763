import server/scenarios
import ./fixtures { unwrapped }
import ./playing { Opening, clerk_day_1, clerk_day_2, easy_town_1, gossip_day_1, not_all_names }

test "a mistake is explained, and costs nothing" with scenarios {
  (seat, line, reply) = each(
    ("gossip", "honk", "That isn't a command."),
    ("gossip", "correct agnes 3", "That's not a job for the Gossip."),
    ("gossip", "tell edith", "Friends on 3 geese: 0 for, 0 against, and it takes a lead of 2."),
    ("gossip", "tell agnes", "Agnes already believes in 3 geese"),
    ("gossip", "embellish edith", "Edith doesn't believe in any geese."),
    ("clerk", "correct clara 12", "Nobody has said anything about 12 geese."),
    ("clerk", "correct agnes 3", `trust the Clerk. First get "not 3" to one of Basil and Felix.`),
    ("clerk", "correct clara 3 via basil", "Basil doesn't hold that correction. Try the Clerk."),
  )

  output = unwrapped(easy_town_1(seat).transcript([line]))
  allowance = if seat == "gossip" { 2 } else { 3 }
  expect output.contains(reply) and output.count("Day 1, {allowance} visits left") == 2
}

test "if any name is mistyped, refused or one too many, the command costs nothing" with scenarios {
  (line, reply) = each(
    ("correct jonah zelda 4", not_all_names),
    (
      "correct jonah felix wilma digby 4",
      "You have only 3 visits left today, so none of these was made.",
    ),
    (
      "correct jonah felix jonah 4",
      """
        Suppose you had just visited Jonah and Felix.
        That correction is already on its way to Jonah.
        That rules out the visit to Jonah, so none of these was made.
        """,
    ),
  )

  seen =
    clerk_day_2.play(["map", line, "try {line}", "map", "try", line, "back", "end", "try {line}"])
  for at in [1, 2, 5, 8] {
    expect seen[at].reply == reply and seen[at].prompt == seen[at - 1].prompt
  }

  expect seen[3] == seen[0] and seen[6].reply == "Nothing to take back."
}

test "a command can't use more visits than are left" with scenarios {
  seen = gossip_day_1.then(["em basil sybil", "em b"]).play(["tell agnes felix"])[0]
  expect seen.reply == "You have only 1 visit left today, so none of these was made."
  expect seen.prompt == "Day 2, 1 visit left. What now, Gossip?"
}

test "a command can't use two embellishments when one is left, or hide that one" with scenarios {
  (day_1, first, second) = each(("em basil sybil", "Basil", "Sybil"), ("em b b", "Sybil", "Xenia"))
  seen = gossip_day_1.then([day_1]).play(["em {first} {second}", "em {first}"])
  expect seen[0].reply.lines() == [
    "Suppose you had just visited {first}.",
    "No more geese will fit in the coat.",
    "That rules out the visit to {second}, so none of these was made.",
  ]

  expect unwrapped(seen[1].reply)
    .contains("takes {first} aside. \"It's worse than they printed. The mayor is TWELVE")
}

test "a refused visit is reported ahead of a name too many" with scenarios {
  seen = gossip_day_1.play(["tell greta", "tell agnes greta felix"])
  expect seen[1].reply
    == "{seen[0].reply}\nThat rules out the visit to Greta, so none of these was made."
  expect not seen[1].reply.contains("left")
}

test "the other role's command with several names is refused at the first" with scenarios {
  expect gossip_day_1.play(["correct olive agnes 3"])[0].reply.lines() == [
    "That's not a job for the Gossip.",
    "That rules out the visit to Olive, so none of these was made.",
  ]
}

test "a via that only suits the first name sends no correction" with scenarios {
  day_2 = clerk_day_1.then(["correct lloyd olive agnes 3"])
  seen = day_2.play(["correct felix basil 3 via lloyd", "map"])
  expect seen[0].reply.lines() == [
    "Basil doesn't trust Lloyd. Try Agnes.",
    "That rules out the visit to Basil, so none of these was made.",
  ]

  expect seen[0].prompt == "Day 2, 3 visits left. What now, Clerk?"
  expect seen[1].reply.contains("Believers: ") and not seen[1].reply.contains("On the road")
}

test "a refusal doesn't recommend a messenger who'll be turned in the night" with scenarios {
  lines: List<Str> = [
    "correct clara 3 via clerk",
    "correct clara 3 via basil",
    "correct henry 3 via irene",
    "correct clara 3",
  ]

  seen = Opening { arguments: "clerk --town 5", lines: ["correct digby 3", "end"] }.play(lines)
  expect seen[0].reply
    == "Clara doesn't trust the Clerk. Digby could carry it, but it would get lost."
  expect seen[1].reply
    == "Basil doesn't hold that correction. Digby could carry it, but it would get\nlost."
  expect seen[2].reply.ends_with("Try the Clerk.")
  expect seen[2].prompt == "Day 2, 3 visits left. What now, Clerk?"
  expect unwrapped(seen[3].reply)
    == "- A correction sets out for Clara the chemist, carried by Digby: "
      + `"The mayor is not 3 geese."`
}

test "a messenger is recommended or not for the game that the command is played on" with scenarios {
  line = "correct kitty 3 via clerk"
  seen = clerk_day_2.play([line, "try correct lloyd 4", line, "try {line}", "drop", line])
  for at in [0, 3, 5] {
    expect seen[at].reply == "Kitty doesn't trust the Clerk. Try Lloyd."
  }

  expect seen[2].reply
    == "Kitty doesn't trust the Clerk. Lloyd could carry it, but it would get lost."
}

test "a reason that needs the command's earlier visits begins by supposing them" with scenarios {
  (opening, line, reply) = each(
    (
      gossip_day_1,
      "t a a",
      """
        Suppose you had just visited Agnes.
        Agnes already believes in 3 geese, and will only listen to more.
        That rules out the visit to Agnes, so none of these was made.
        """,
    ),
    (
      clerk_day_1,
      "correct olive agnes olive 3",
      """
        Suppose you had just visited Olive and Agnes.
        That correction is already on its way to Olive.
        That rules out the visit to Olive, so none of these was made.
        """,
    ),
  )

  seen = opening.play([line, "try {line}", "try", line])
  for at in [0, 1, 3] { expect seen[at].reply == reply }
}

test "a visit that would be refused alone, but in other words, supposes too" with scenarios {
  seen = Opening { arguments: "gossip --town 1" }.play(["tell clara", "tell basil clara"])
  expect seen[0].reply.starts_with("A nudge isn't enough") and seen[0].reply.contains(" 0 for")
  expect seen[1].reply.starts_with("Suppose you had just visited Basil.\nA nudge isn't enough")
  expect seen[1].reply.contains(" 1 for")
}

test "a reason that's true as things stand supposes nothing" with scenarios {
  seen = gossip_day_1.play(["tell greta", "tell agnes greta", "tell agnes felix kitty"])
  expect seen[1].reply
    == "{seen[0].reply}\nThat rules out the visit to Greta, so none of these was made."
  expect seen[2].reply == "You have only 2 visits left today, so none of these was made."
}

test "in a rehearsal, what a refusal supposes depends on the game that it's for" with scenarios {
  line = "correct agnes olive 3"
  seen = clerk_day_1.then(["try c o 3"]).play([line, "try c o a o 3"])
  expect seen[0].reply.starts_with("That correction is already on its way to Olive.\n")
  expect seen[1].reply.starts_with("Suppose you had just visited Olive and Agnes.\n")
}
