// These tests run the real main on a simulated machine.
import server/scenarios { CommandResult, run_command }
import ./fixtures { unwrapped }
import ./playing {
  Opening, clerk_day_1, clerk_day_2, easy_town_1, gossip_day_1, no_such_name, not_all_names,
  same_as_lines,
}

// Only this file can name `main`. To play a game, see playing.tests.
pub fn run_main(arguments: Str, input: Str = "") -> CommandResult {
  var ran = CommandResult {}
  scenarios.run(main, autostart: false, () => { ran = run_command(arguments, input: input) })
  ran
}

test "a player who stays at home loses, in either role" with scenarios {
  expect easy_town_1("gossip").transcript(List.filled(7, "end")).contains("THE CLERK WINS")
  expect easy_town_1("clerk").transcript(List.filled(7, "end")).contains("THE GOSSIP WINS")
}

test "the game asks for a role until it gets one" with scenarios {
  output = easy_town_1("").transcript(["goose", "", " Clerk\r"])
  expect output.count("Who are you?") == 3 and output.contains("What now, Clerk?")
  expect easy_town_1("").transcript(["sip", "g"]).count("Who are you?") == 2
  expect easy_town_1("").transcript(["w"]).contains("WHO BELIEVES WHAT")
}

test "the turn ends when the visits are spent" with scenarios {
  output = easy_town_1("gossip").transcript(["tell basil", "embellish basil"])
  expect output.contains("Day 1, 1 visit left") and output.contains("Day 2, 2 visits left")
}

test "quit or the end of input leaves with no election" with scenarios {
  opening = easy_town_1(each("", "clerk"))
  expect opening.transcript([]).ends_with("Something honks.\n")
  expect opening.transcript(["quit"]).ends_with("Something honks.\n")
}

test "a wrong argument exits with 2" with scenarios {
  for arguments in ["mayor", "--town geese", "--level fowl"] {
    expect run_main(arguments).exit_code == 2
  }
}

test "asking for advice costs nothing" with scenarios {
  output = easy_town_1("gossip").transcript(["map", "moves", "forecast", "who a", "hint", "help"])
  expect output.count("Day 1, 2 visits left") == 7 and not output.contains("isn't a command")
}

test "the bulletin tells a forewarning from a correction that pushes out another" with scenarios {
  day_2 = clerk_day_1.play(["correct lloyd 3", "correct olive 3", "correct agnes 3"])[2].reply
  expect day_2.contains(`Lloyd hears "not 3" from the Clerk, and is forewarned.`)

  day_3 = clerk_day_2.play(["correct lloyd 4", "end"])[1].reply
  expect day_3.contains(`Lloyd hears "not 4" from the Clerk, and forgets "not 3".`)
  expect day_3.contains("Believers: 11 ")
  expect day_3.contains(
    "  Kitty:2  ------ Lloyd:2* ------ Mabel:2* ------ Nigel:3         Olive:1*\n"
      + "  3 GEESE     .-' (not 4) "
  )
}

test "moves lists the corrections that replace another apart from forewarnings" with scenarios {
  expect clerk_day_2.play(["moves"])[0].reply.lines() == [
    "  correct NAME 3 (cures)            Basil, Felix, Kitty and Wilma",
    "  correct NAME 3 (forewarns)        Digby, Edith, Henry, Mabel, Percy and",
    "                                    Quinn",
    "  correct NAME 3 (misses)           Jonah and Olive",
    "  correct NAME 4 (cures)            Jonah and Olive",
    "  correct NAME 4 (forewarns)        Digby, Edith, Henry and Mabel",
    "  correct NAME 4 (misses)           Felix and Wilma",
    "  correct NAME 4 (replaces not 3)   Agnes and Lloyd",
  ]
}

test "a correction replaces one that arrives earlier the same noon" with scenarios {
  listed = clerk_day_2.play(["correct felix 3", "moves"])[1].reply
  expect listed.lines().has("  correct NAME 4 (replaces not 3)   Agnes, Felix and Lloyd")
  expect listed.lines().has("  correct NAME 4 (misses)           Wilma")
}

test "a correction doesn't replace one that's lost in the night" with scenarios {
  listed = clerk_day_2.play(["correct lloyd 4", "end", "moves"])[2].reply
  expect listed.lines().has("  correct NAME 3 (cures)            Basil, Felix and Lloyd")
  expect listed.lines().has("  correct NAME 4 (replaces not 3)   Agnes")
  expect not listed.contains("replaces not 4")
}

test "both roles are told what pushes a correction out, at the start and by help" with scenarios {
  seat = each("gossip", "clerk")
  output = unwrapped(easy_town_1(seat).transcript(["help"]))
  rule = "People hold one thing at a time, so a new correction or a new version pushes out "
    + "the old correction."
  expect output.count(rule) == 2
  expect output.count(`"not 3" won't cure a believer in 4`) == 2
  expect not output.contains("does nothing")
}

test "the result counts the votes for the mayor, and those against her" with scenarios {
  (number, ending) = each(
    (7, "Votes for the mayor: 12. Votes against her: 13.\n\nTHE GOSSIP WINS."),
    (1, "Votes for the mayor: 13. Votes against her: 12.\n\nTHE CLERK WINS."),
  )

  expect Opening { arguments: "watch --town {number}" }.transcript([]).contains(ending)
}

test "one command corrects two people, and one prompt follows" with scenarios {
  seen = same_as_lines(clerk_day_2, "correct olive jonah 4", ["c o 4 via clerk", "c j 4 via clerk"])
  expect seen.prompt == "Day 2, 1 visit left. What now, Clerk?"
  expect clerk_day_2.play(["correct olive jonah 4", "forecast"])[1].believers() == 7
}

test "each name gets its own messenger, and the last visit ends the turn" with scenarios {
  lines: List<Str> = ["c b 3 via agnes", "c w 3 via clerk", "c k 3 via lloyd"]
  reply = same_as_lines(clerk_day_2, "c b w k 3", lines).reply
  expect reply.contains("takes Kitty aside") and reply.contains("toward Edith")
  expect reply.contains(`Basil hears "not 3" from Agnes and recants.`)
  expect reply.contains(`Wilma hears "not 3" from the Clerk and recants.`)
  expect reply.contains(`Kitty hears "not 3" from Lloyd, and is unmoved.`)
  expect reply.contains("Believers: 8 ")
}

test "a via applies to every name" with scenarios {
  seen = clerk_day_2.play(["correct felix kitty 3 via lloyd", "map"])
  expect seen[1].reply.lines().last()
    == `On the road: "not 3" to Felix via Lloyd and "not 3" to Kitty via Lloyd.`
}

test "the first person told can tell the second" with scenarios {
  expect not gossip_day_1.play(["moves"])[0].reply.contains("Kitty")
  seen = same_as_lines(gossip_day_1, "tell felix kitty", ["t f", "t k"])
  expect seen.reply.contains("Basil toward Felix") and seen.reply.contains("Felix toward Kitty")
  expect seen.reply.contains("Believers: 9 ") and seen.prompt.starts_with("Day 2,")
}

test "each name in an embellishment gets the next version" with scenarios {
  seen = gossip_day_1.play(["em basil sybil"])[0]
  words = unwrapped(seen.reply)
  expect words.contains(`takes Basil aside. "It's worse than they printed. The mayor is FOUR`)
  expect words.contains(`takes Sybil aside. "It's worse than they printed. The mayor is FIVE`)
  expect words.contains("Believers: 4 ") and words.contains("Embellishments left: 1.")
  expect seen.prompt.starts_with("Day 2,")
  _ = same_as_lines(gossip_day_1, "em basil basil", ["em b", "em b"])
}

test "each listener gets their own version, unless one is named" with scenarios {
  day_2 = gossip_day_1.then(["embellish sybil", "end"])
  own = same_as_lines(day_2, "tell agnes jonah", ["t a 3", "t j 4"])
  expect own.reply.contains("Believers: 4 ") and own.prompt.starts_with("Day 3,")

  named = same_as_lines(day_2, "t j t 4", ["t j 4", "t t 4"])
  expect named.reply.contains("Olive toward Jonah") and named.reply.contains("Olive toward Tilda")
  expect named.reply.contains("Believers: 6 ") and named.prompt.starts_with("Day 3,")
}

test "the help and the reminders show that a command takes several names" with scenarios {
  (opening, form) = each(
    (gossip_day_1, "tell NAME... [GEESE]"),
    (gossip_day_1, "embellish NAME..."),
    (clerk_day_1, "correct NAME... GEESE [via NAME]"),
  )

  seen = opening.play(["help", form.cut(' ').0])
  expect seen[0].reply.contains("\n  {form}") and seen[1].reply.starts_with("Type: {form}, as in")
}

test "a word that isn't a name is explained by where it stands, and costs nothing" with scenarios {
  cases: List<(Str, Str)> = [
    ("tell agnes four", not_all_names),
    ("embellish basil, sybil", not_all_names),
    ("correct olive and jonah 3", not_all_names),
    ("correct olive, jonah 3", not_all_names),
    ("try correct olive zed 3", not_all_names),
    ("tell zed", no_such_name),
    ("who zed", no_such_name),
    ("correct olive jonah 3 via zed", no_such_name),
    ("correct olive jonah three", "Name a version by its number of geese, such as 3."),
  ]

  opening = each(gossip_day_1, clerk_day_1)
  for start in ["map", "try"] {
    seen = opening.play([start] + cases.map(((line, _)) => line))
    for at, (_, reply) in cases {
      expect seen[at + 1].reply == reply and seen[at + 1].prompt == seen[0].prompt
    }
  }
}
