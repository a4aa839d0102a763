import random
import server/scenarios
import ./commands
import ./fixtures {
  basil_holds_out, clerk_decisions, correction, draw_form, noon_report, turn_starts, unwrapped,
  visit_for,
}
import ./playing { Opening, clerk_day_1, clerk_day_2, easy_town_1, gossip_day_1, not_all_names }
import ./post { Messenger }
import ./story { Version }
import ./town { Resident }

// What the player is told if this command is refused.
fn refusal_of(game: Game, line: Str) -> Text? {
  :act(:visits(request)) = commands.parse(line) else panic("that isn't a visit")
  _ = request.plan(game) catch refused { return explain_request(game, request, refused) }
  none
}

// The reason for one visit.

test "a refusal gives the real reason" {
  var game = basil_holds_out().at_next_noon()
  expect refusal_of(game, "correct basil 3 via digby")
    == "Basil doesn't trust Digby. Try the Clerk."
  game.visit(:correct(correction(:basil)))
  expect refusal_of(game, "correct basil 3") == "That correction is already on its way to Basil."

  game = game.at_next_noon()
  expect refusal_of(game, "correct basil 3") == "Basil already holds that correction."
  expect refusal_of(game, "correct clara 3 via clerk")
    == "Clara doesn't trust the Clerk. Try Basil."

  _ = game.end_turn()
  expect refusal_of(game, "tell basil 3")
    == "Basil has had the correction to that version. Another one might work."
  for _ in 0..2 { game.visit(:embellish(:agnes)) }
  expect refusal_of(game, "embellish agnes") == "You have no visits left today."

  game = game.at_next_noon()
  _ = game.end_turn()
  game.visit(:embellish(:agnes))
  expect refusal_of(game, "embellish agnes") == "No more geese will fit in the coat."
}

test "a mistake is explained, and costs nothing" with scenarios {
  (seat, line, reply) = each(
    ("gossip", "honk", "That isn't a command."),
    ("gossip", "correct agnes 3", "That's not a job for the Gossip."),
    ("gossip", "tell edith", "Friends on 3 geese: 0 for, 0 against, and it takes a lead of 2."),
    ("gossip", "tell agnes", "Agnes already believes in 3 geese"),
    ("gossip", "embellish edith", "Edith doesn't believe in any geese."),
    ("clerk", "correct clara 12", "Nobody has said anything about 12 geese."),
    ("clerk", "correct agnes 3", `trust the Clerk. First get "not 3" to one of Basil and Felix.`),
    ("clerk", "correct clara 3 via basil", "Basil doesn't hold that correction. Try the Clerk."),
  )

  output = unwrapped(easy_town_1(seat).transcript([line]))
  allowance = if seat == "gossip" { 2 } else { 3 }
  expect output.contains(reply) and output.count("Day 1, {allowance} visits left") == 2
}

// Advice about messengers.

test "a refusal doesn't recommend a messenger who'll be turned in the night" with scenarios {
  lines: List<Str> = [
    "correct clara 3 via clerk",
    "correct clara 3 via basil",
    "correct henry 3 via irene",
    "correct clara 3",
  ]

  seen = Opening { arguments: "clerk --town 5", lines: ["correct digby 3", "end"] }.play(lines)
  expect seen[0].reply
    == "Clara doesn't trust the Clerk. Digby could carry it, but it would get lost."
  expect seen[1].reply
    == "Basil doesn't hold that correction. Digby could carry it, but it would get\nlost."
  expect seen[2].reply.ends_with("Try the Clerk.")
  expect seen[2].prompt == "Day 2, 3 visits left. What now, Clerk?"
  expect unwrapped(seen[3].reply)
    == "- A correction sets out for Clara the chemist, carried by Digby: "
      + `"The mayor is not 3 geese."`
}

test "a messenger is recommended or not for the game that the command is played on" with scenarios {
  line = "correct kitty 3 via clerk"
  seen = clerk_day_2.play([line, "try correct lloyd 4", line, "try {line}", "drop", line])
  for at in [0, 3, 5] {
    expect seen[at].reply == "Kitty doesn't trust the Clerk. Try Lloyd."
  }

  expect seen[2].reply
    == "Kitty doesn't trust the Clerk. Lloyd could carry it, but it would get lost."
}

test "if any messenger would get through, so does the one that the game picks or suggests" (
  number: Int,
) {
  for game in clerk_decisions(number) {
    for visit in game.legal_visits() {
      :correct(sent) = visit else panic("the Clerk only sends corrections")
      if noon_report(game, commands.spell(visit)).contains("never hears") { continue }
      line = "correct {sent.listener.name} {sent.version.geese}"
      report = noon_report(game, line)
      expect not report.contains("never hears")

      // Nobody can be their own messenger, so this is refused with a suggestion.
      expect refusal_of(game, "{line} via {sent.listener.name}") is some(refusal)
        and unwrapped(refusal).cut_text("Try ").1 is some(suggested)
        and report.contains("from {suggested.trim_suffix(".")}")
    }
  }
}

test "a refusal says to try a messenger just when they'd get through, and else warns of them" (
  number: Int,
) {
  var rng = random.new(number)
  for game in clerk_decisions(number) {
    sendable = game.legal_visits().filter_map(visit => if visit is :correct(sent) {
      (sent.listener, sent.version)
    } else {
      none
    })

    for (listener, version) in Set.of(sendable) {
      // A friend may not hold the correction, the Clerk may not be trusted, and nobody can be their
      // own messenger.
      friends = game.town.character(listener).friends.map(friend => "{friend.name}")
      vias: List<Text> = friends + ["clerk", listener.name]
      line = "correct {listener.name} {version.geese}"
      refusal = refusal_of(game, "{line} via {vias[rng.below(vias.size)]}") else continue

      :correct(sent) = visit_for(line, game) else panic("that's a correction")
      name = messenger_name(sent.messenger)
      is_lost = noon_report(game, "{line} via {name}").contains("never hears")
      advice = if is_lost { "{name} could carry it, but it would get lost." } else { "Try {name}." }
      expect unwrapped(refusal).cut_text(". ").1 == advice
    }
  }
}

// Commands with several names.

test "if any name is mistyped, refused or one too many, the command costs nothing" with scenarios {
  (line, reply) = each(
    ("correct jonah zelda 4", not_all_names),
    (
      "correct jonah felix wilma digby 4",
      "You have only 3 visits left today, so none of these was made.",
    ),
    (
      "correct jonah felix jonah 4",
      """
        Suppose you had just visited Jonah and Felix.
        That correction is already on its way to Jonah.
        That rules out the visit to Jonah, so none of these was made.
        """,
    ),
  )

  seen =
    clerk_day_2.play(["map", line, "try {line}", "map", "try", line, "back", "end", "try {line}"])
  for at in [1, 2, 5, 8] {
    expect seen[at].reply == reply and seen[at].prompt == seen[at - 1].prompt
  }

  expect seen[3] == seen[0] and seen[6].reply == "Nothing to take back."
}

test "a command can't use more visits than are left" with scenarios {
  seen = gossip_day_1.then(["em basil sybil", "em b"]).play(["tell agnes felix"])[0]
  expect seen.reply == "You have only 1 visit left today, so none of these was made."
  expect seen.prompt == "Day 2, 1 visit left. What now, Gossip?"
}

test "a command can't use two embellishments when one is left, or hide that one" with scenarios {
  (day_1, first, second) = each(("em basil sybil", "Basil", "Sybil"), ("em b b", "Sybil", "Xenia"))
  seen = gossip_day_1.then([day_1]).play(["em {first} {second}", "em {first}"])
  expect seen[0].reply.lines() == [
    "Suppose you had just visited {first}.",
    "No more geese will fit in the coat.",
    "That rules out the visit to {second}, so none of these was made.",
  ]

  expect unwrapped(seen[1].reply)
    .contains("takes {first} aside. \"It's worse than they printed. The mayor is TWELVE")
}

test "a refused visit is reported ahead of a name too many" with scenarios {
  seen = gossip_day_1.play(["tell greta", "tell agnes greta felix"])
  expect seen[1].reply
    == "{seen[0].reply}\nThat rules out the visit to Greta, so none of these was made."
  expect not seen[1].reply.contains("left")
}

test "the other role's command with several names is refused at the first" with scenarios {
  expect gossip_day_1.play(["correct olive agnes 3"])[0].reply.lines() == [
    "That's not a job for the Gossip.",
    "That rules out the visit to Olive, so none of these was made.",
  ]
}

test "a via that only suits the first name sends no correction" with scenarios {
  day_2 = clerk_day_1.then(["correct lloyd olive agnes 3"])
  seen = day_2.play(["correct felix basil 3 via lloyd", "map"])
  expect seen[0].reply.lines() == [
    "Basil doesn't trust Lloyd. Try Agnes.",
    "That rules out the visit to Basil, so none of these was made.",
  ]

  expect seen[0].prompt == "Day 2, 3 visits left. What now, Clerk?"
  expect seen[1].reply.contains("Believers: ") and not seen[1].reply.contains("On the road")
}

// What a refusal supposes.

test "a reason that needs the command's earlier visits begins by supposing them" with scenarios {
  (opening, line, reply) = each(
    (
      gossip_day_1,
      "t a a",
      """
        Suppose you had just visited Agnes.
        Agnes already believes in 3 geese, and will only listen to more.
        That rules out the visit to Agnes, so none of these was made.
        """,
    ),
    (
      clerk_day_1,
      "correct olive agnes olive 3",
      """
        Suppose you had just visited Olive and Agnes.
        That correction is already on its way to Olive.
        That rules out the visit to Olive, so none of these was made.
        """,
    ),
  )

  seen = opening.play([line, "try {line}", "try", line])
  for at in [0, 1, 3] { expect seen[at].reply == reply }
}

test "a visit that would be refused alone, but in other words, supposes too" with scenarios {
  seen = Opening { arguments: "gossip --town 1" }.play(["tell clara", "tell basil clara"])
  expect seen[0].reply.starts_with("A nudge isn't enough") and seen[0].reply.contains(" 0 for")
  expect seen[1].reply.starts_with("Suppose you had just visited Basil.\nA nudge isn't enough")
  expect seen[1].reply.contains(" 1 for")
}

test "a reason that's true as things stand supposes nothing" with scenarios {
  seen = gossip_day_1.play(["tell greta", "tell agnes greta", "tell agnes felix kitty"])
  expect seen[1].reply
    == "{seen[0].reply}\nThat rules out the visit to Greta, so none of these was made."
  expect seen[2].reply == "You have only 2 visits left today, so none of these was made."
}

test "in a rehearsal, what a refusal supposes depends on the game that it's for" with scenarios {
  line = "correct agnes olive 3"
  seen = clerk_day_1.then(["try c o 3"]).play([line, "try c o a o 3"])
  expect seen[0].reply.starts_with("That correction is already on its way to Olive.\n")
  expect seen[1].reply.starts_with("Suppose you had just visited Olive and Agnes.\n")
}

// The start of each reason that could truly be given for not visiting this resident.
fn true_reasons(game: Game, who: Resident, version: Version?, via: Messenger) -> List<Text> {
  name = who.title
  belief = game.belief(who)
  friends = game.town.character(who).friends
  embellished = game.diary.count(entry => entry.visit is :embellish(_))
  var facts: List<(Bool, Text)> = [
    (embellished == 3, "No more geese will fit"),
    (belief is not :believes(_), "{name} doesn't believe in any geese."),
    (not post.is_trusted(game.town, who, via), "{name} doesn't trust {messenger_name(via)}."),
  ]

  for meant in Version.all.filter(any_version => version is none or version == any_version) {
    is_sent = game.on_the_road.any(sent => sent.listener == who and sent.version == meant)
    believing = friends.count(friend => game.belief(friend) == :believes(meant))
    denying = friends.count(friend => game.belief(friend) == :denies(meant))
    facts += [
      (belief == :denies(meant), "{name} has had the correction to that version."),
      (belief == :denies(meant), "{name} already holds that correction."),
      (is_sent, "That correction is already on its way to {name}."),
      (
        via is :friend(carrier) and game.belief(carrier) != :denies(meant),
        "{messenger_name(via)} doesn't hold that correction.",
      ),
      (
        game.refusal(:tell(who, meant)) is not none,
        "A nudge isn't enough for {name}. "
          + "Friends on {meant.geese} geese: {believing} for, {denying} against,",
      ),
    ]
  }

  if belief is :believes(held) {
    facts.push((true, "{name} already believes in {held.geese} geese,"))
  }

  facts.filter_map(((is_true, words)) => if is_true { words } else { none })
}

test "a refusal's reason is true as things stand, or after just the visits that it supposes" (
  number: Int,
) {
  var rng = random.new(number)
  for game in turn_starts(number) {
    form = draw_form(game, edit rng) else continue
    :act(:visits(request)) = commands.parse(form.line("agnes")) else panic("that's a visit")
    (version, via): (Version?, Messenger) = match request.errand {
      :tell(named) => (named, :clerk)
      :embellish => (none, :clerk)
      :correct(named, messenger) => (named, messenger else :clerk)
    }

    var after = copy game, earlier = List<Resident>()
    while after.visits_left() > 0 {
      var open = List<Resident>()
      for who in Resident.all {
        alone = form.line(who.name)
        reason = refusal_of(after, alone) else {
          open.push(who)
          continue
        }

        expect true_reasons(after, who, version, via)
          .any(start => unwrapped(reason).starts_with(start))
        if earlier.is_empty() { continue }

        typed = earlier.map(visited => "{visited.name}").join(" ")
        supposition: Text = if refusal_of(game, alone) == reason {
          ""
        } else {
          "Suppose you had just visited {names(earlier)}.\n"
        }

        expect refusal_of(game, form.line("{typed} {who.name}"))
          == "{supposition}{reason}\nThat rules out the visit to {who.title}, so none of these was made."
      }

      next = rng.choice(open) else break
      after.visit(visit_for(form.line(next.name), after))
      earlier.push(next)
    }
  }
}
