import random
import server/scenarios
import ./fixtures {
  basil_holds_out, clerk_decisions, correction, draw_form, forked_town, random_campaign, unwrapped,
  visit_for,
}
import ./game { Visit }
import ./playing { clerk_day_2, easy_town_1 }
import ./post { Messenger }
import ./town { Town }

expect moves(basil_holds_out()) == "  embellish NAME   Agnes\n  tell NAME 3      Basil"
expect moves(basil_holds_out().at_next_noon()) == "  correct NAME 3 (forewarns)   Basil"
expect moves(Game.new(Town.of_strangers())) == "There's nobody to visit. Type end."
expect hint(basil_holds_out()) == "Try: tell basil 3"
expect hint(Game.new(forked_town())) == "Try: tell irene 3"  // Only the hard level finds this.
expect hint(Game.new(Town.of_strangers())) == "Try: end"

test "the list of moves warns of a correction to the wrong version" {
  var game = basil_holds_out()
  game.visit(:tell(:basil, :three_geese))
  game.visit(:embellish(:basil))
  expect moves(game.at_next_noon()).lines()
    == ["  correct NAME 3 (misses)   Basil", "  correct NAME 4 (cures)    Basil"]
}

test "the list of moves allows for the night that a correction spends on the road" {
  var game = basil_holds_out()
  game.visit(:tell(:basil, :three_geese))
  game.visit(:embellish(:agnes))

  // Basil believes in three geese now, but will have four from Agnes by morning.
  expect moves(game.at_next_noon()).lines()
    == ["  correct NAME 3 (misses)   Basil", "  correct NAME 4 (cures)    Basil"]
}

test "moves lists the corrections that replace another apart from forewarnings" with scenarios {
  expect clerk_day_2.play(["moves"])[0].reply.lines() == [
    "  correct NAME 3 (cures)            Basil, Felix, Kitty and Wilma",
    "  correct NAME 3 (forewarns)        Digby, Edith, Henry, Mabel, Percy and",
    "                                    Quinn",
    "  correct NAME 3 (misses)           Jonah and Olive",
    "  correct NAME 4 (cures)            Jonah and Olive",
    "  correct NAME 4 (forewarns)        Digby, Edith, Henry and Mabel",
    "  correct NAME 4 (misses)           Felix and Wilma",
    "  correct NAME 4 (replaces not 3)   Agnes and Lloyd",
  ]
}

test "a correction replaces one that arrives earlier the same noon" with scenarios {
  listed = clerk_day_2.play(["correct felix 3", "moves"])[1].reply
  expect listed.lines().has("  correct NAME 4 (replaces not 3)   Agnes, Felix and Lloyd")
  expect listed.lines().has("  correct NAME 4 (misses)           Wilma")
}

test "a correction doesn't replace one that's lost in the night" with scenarios {
  listed = clerk_day_2.play(["correct lloyd 4", "end", "moves"])[2].reply
  expect listed.lines().has("  correct NAME 3 (cures)            Basil, Felix and Lloyd")
  expect listed.lines().has("  correct NAME 4 (replaces not 3)   Agnes")
  expect not listed.contains("replaces not 4")
}

test "the forecast follows the cascade to the vote" {
  var game = basil_holds_out()
  game.visit(:tell(:basil, :three_geese))
  expect forecast(game) == """
    If nobody paid another visit:
    Night 1
      - 3 geese: Clara (from Basil).
    Night 2
      - 3 geese: Digby (from Clara).
    Believers at the vote: 4. The Clerk would win.
    """
}

test "a profile says what it would take to convince someone" {
  expect profile(basil_holds_out(), :basil) == """
    Basil the bell ringer trusts Agnes and Clara, and the Clerk too.
    "The mayor is presumably a person."
      Basil has been persuaded by nobody
    Friends on 3 geese: 1 for, 0 against, and it takes a lead of 2.
    """
}

test "both sides are shown the map, the count and every correction on the road" (number: Int) {
  for game in random_campaign(number) {
    believers = Resident.all.count(who => game.belief(who) is :believes(_))
    unused = 3 - game.diary.count(entry => entry.visit is :embellish(_))
    travelers = game.on_the_road.map(sent => {
      carrier: Str = if sent.messenger is :friend(who) { who.title } else { "the Clerk" }
      "\"not {sent.version.geese}\" to {sent.listener.title} via {carrier}"
    })

    road: Text = if travelers.is_empty() { "" } else { " On the road: {series(travelers)}." }
    expect unwrapped(situation(game))
      == "{unwrapped(town_map.draw(game))} "
        + "Believers: {believers} (13 would unseat the mayor). Embellishments left: {unused}.{road}"
  }
}

test "a refusal gives the real reason" {
  var game = basil_holds_out().at_next_noon()
  expect refusal_of(game, "correct basil 3 via digby")
    == "Basil doesn't trust Digby. Try the Clerk."
  game.visit(:correct(correction(:basil)))
  expect refusal_of(game, "correct basil 3") == "That correction is already on its way to Basil."

  game = game.at_next_noon()
  expect refusal_of(game, "correct basil 3") == "Basil already holds that correction."
  expect refusal_of(game, "correct clara 3 via clerk")
    == "Clara doesn't trust the Clerk. Try Basil."

  _ = game.end_turn()
  expect refusal_of(game, "tell basil 3")
    == "Basil has had the correction to that version. Another one might work."
  for _ in 0..2 { game.visit(:embellish(:agnes)) }
  expect refusal_of(game, "embellish agnes") == "You have no visits left today."

  game = game.at_next_noon()
  _ = game.end_turn()
  game.visit(:embellish(:agnes))
  expect refusal_of(game, "embellish agnes") == "No more geese will fit in the coat."
}

test "a profile follows a belief to its source, and tallies the versions that could replace it" {
  var game = basil_holds_out()
  game.visit(:tell(:basil, :three_geese))
  game.visit(:embellish(:agnes))
  expect profile(game, :basil).lines()[1..] == [
    `"The mayor is three geese."`,
    "  Basil from Agnes (day 1), from the Bugle (day 1)",
    "Friends on 4 geese: 1 for, 0 against, and it takes a lead of 1.",
  ]
}

test "the forecast counts the corrections on the road, and comes true" (number: Int) {
  for game in random_campaign(number) {
    var left_alone = copy game
    while not left_alone.is_over() { left_alone = left_alone.at_next_noon() }
    believers = left_alone.believer_count()
    winner = if believers >= 13 { "Gossip" } else { "Clerk" }
    expect forecast(game).ends_with("Believers at the vote: {believers}. The {winner} would win.")
  }
}

// What the noon bulletin says of a correction, and how the list of moves should have labeled it.
const labels: List<(Text, Text)> = [
  ("recants", "cures"),
  ("is forewarned", "forewarns"),
  (`forgets "not 3"`, "replaces not 3"),
  (`forgets "not 4"`, "replaces not 4"),
  (`forgets "not 5"`, "replaces not 5"),
  (`forgets "not 12"`, "replaces not 12"),
  ("is unmoved", "misses"),
  ("never hears", "gets lost"),
]

// The row of the list of moves that a visit belongs in, and the name that it puts there.
fn listing(game: Game, visit: Visit) -> (Text, Text) {
  match visit {
    :tell(listener, version) => ("tell NAME {version.geese}", listener.title)
    :embellish(believer) => ("embellish NAME", believer.title)
    :correct(sent) => {
      report = noon_report(game, "correct {sent.listener.name} {sent.version.geese}")
      (_, label) = labels.first_where(((wording, _)) => report.contains(wording))
        else panic("no label describes {report}")

      ("correct NAME {sent.version.geese} ({label})", sent.listener.title)
    }
  }
}

fn turn_starts(number: Int) -> List<Game> {
  var games = random_campaign(number)
  for edit game in games {
    if not game.is_over() { _ = game.end_turn() }
  }

  games
}

test "the list of moves has each legal visit in its row, and no others" (number: Int) {
  for game in turn_starts(number) + clerk_decisions(number) {
    var listed = Set<(Text, Text)>(), name_columns = Set<Int>(), form = ""
    for line in moves(game).lines() {
      expect line.size < 80
      (start, some(rest)) = line.cut_text("   ") else continue
      name_columns.add(line.size - rest.trim_start().size)
      if not start.is_empty() { form = start.trim() }
      for word in rest.replace(",", "").words() {
        if word != "and" { listed.add((form, word)) }
      }
    }

    expect listed == Set.of(game.legal_visits().map(visit => listing(game, visit)))
    expect name_columns.size <= 1
  }
}

test "a profile counts the friends who hold the correction" {
  var game = basil_holds_out().at_next_noon()
  game.visit(:correct(correction(:basil)))
  expect profile(game.at_next_noon(), :clara) == """
    Clara the chemist trusts Basil and Digby.
    "The mayor is presumably a person."
      Clara has been persuaded by nobody
    Friends on 3 geese: 0 for, 1 against, and it takes a lead of 1.
    """
}

// Types a correction, pays no more visits, and returns what the next noon's bulletin says of it.
fn noon_report(take game: Game, line: Str) -> Text {
  visit = visit_for(line, game)
  game.visit(visit)
  _ = game.end_turn()
  news = game.end_turn()
  unwrapped(narration.bulletin(game, news).last() else panic("a correction was due"))
}

test "if any messenger would get through, so does the one that the game picks or suggests" (
  number: Int,
) {
  for game in clerk_decisions(number) {
    for visit in game.legal_visits() {
      :correct(sent) = visit else panic("the Clerk only sends corrections")
      if noon_report(game, commands.spell(visit)).contains("never hears") { continue }
      line = "correct {sent.listener.name} {sent.version.geese}"
      report = noon_report(game, line)
      expect not report.contains("never hears")

      // Nobody can be their own messenger, so this is refused with a suggestion.
      expect refusal_of(game, "{line} via {sent.listener.name}") is some(refusal)
        and unwrapped(refusal).cut_text("Try ").1 is some(suggested)
        and report.contains("from {suggested.trim_suffix(".")}")
    }
  }
}

// What the player is told if this command is refused.
fn refusal_of(game: Game, line: Str) -> Text? {
  :act(:visits(round)) = commands.parse(line) else panic("that isn't a visit")
  _ = round.plan(game) catch refused { return explain_round(game, round, refused) }
  none
}

test "a refusal says to try a messenger just when they'd get through, and else warns of them" (
  number: Int,
) {
  var rng = random.new(number)
  for game in clerk_decisions(number) {
    sendable = game.legal_visits().filter_map(visit => if visit is :correct(sent) {
      (sent.listener, sent.version)
    } else {
      none
    })

    for (listener, version) in Set.of(sendable) {
      // A friend may not hold the correction, the Clerk may not be trusted, and nobody can be their
      // own messenger.
      friends = game.town.character(listener).friends.map(friend => "{friend.name}")
      vias: List<Text> = friends + ["clerk", listener.name]
      line = "correct {listener.name} {version.geese}"
      refusal = refusal_of(game, "{line} via {vias[rng.below(vias.size)]}") else continue

      :correct(sent) = visit_for(line, game) else panic("that's a correction")
      name = messenger_name(sent.messenger)
      is_lost = noon_report(game, "{line} via {name}").contains("never hears")
      advice = if is_lost { "{name} could carry it, but it would get lost." } else { "Try {name}." }
      expect unwrapped(refusal).cut_text(". ").1 == advice
    }
  }
}

// The start of each reason that could truly be given for not visiting this resident.
fn true_reasons(game: Game, who: Resident, version: Version?, via: Messenger) -> List<Text> {
  name = who.title
  belief = game.belief(who)
  friends = game.town.character(who).friends
  embellished = game.diary.count(entry => entry.visit is :embellish(_))
  var facts: List<(Bool, Text)> = [
    (embellished == 3, "No more geese will fit"),
    (belief is not :believes(_), "{name} doesn't believe in any geese."),
    (not post.is_trusted(game.town, who, via), "{name} doesn't trust {messenger_name(via)}."),
  ]

  for meant in Version.all.filter(any_version => version is none or version == any_version) {
    is_sent = game.on_the_road.any(sent => sent.listener == who and sent.version == meant)
    believing = friends.count(friend => game.belief(friend) == :believes(meant))
    denying = friends.count(friend => game.belief(friend) == :denies(meant))
    facts += [
      (belief == :denies(meant), "{name} has had the correction to that version."),
      (belief == :denies(meant), "{name} already holds that correction."),
      (is_sent, "That correction is already on its way to {name}."),
      (
        via is :friend(carrier) and game.belief(carrier) != :denies(meant),
        "{messenger_name(via)} doesn't hold that correction.",
      ),
      (
        game.refusal(:tell(who, meant)) is not none,
        "A nudge isn't enough for {name}. "
          + "Friends on {meant.geese} geese: {believing} for, {denying} against,",
      ),
    ]
  }

  if belief is :believes(held) {
    facts.push((true, "{name} already believes in {held.geese} geese,"))
  }

  facts.filter_map(((is_true, words)) => if is_true { words } else { none })
}

test "a refusal's reason is true as things stand, or after just the visits that it supposes" (
  number: Int,
) {
  var rng = random.new(number)
  for game in turn_starts(number) {
    form = draw_form(game, edit rng) else continue
    :act(:visits(round)) = commands.parse(form.line("agnes")) else panic("that's a visit")
    (version, via): (Version?, Messenger) = match round.errand {
      :tell(named) => (named, :clerk)
      :embellish => (none, :clerk)
      :correct(named, messenger) => (named, messenger else :clerk)
    }

    var after = copy game, earlier = List<Resident>()
    while after.visits_left() > 0 {
      var open = List<Resident>()
      for who in Resident.all {
        alone = form.line(who.name)
        reason = refusal_of(after, alone) else {
          open.push(who)
          continue
        }

        expect true_reasons(after, who, version, via)
          .any(start => unwrapped(reason).starts_with(start))
        if earlier.is_empty() { continue }

        typed = earlier.map(visited => "{visited.name}").join(" ")
        supposition: Text = if refusal_of(game, alone) == reason {
          ""
        } else {
          "Suppose you had just visited {names(earlier)}.\n"
        }

        expect refusal_of(game, form.line("{typed} {who.name}"))
          == "{supposition}{reason}\nThat rules out the visit to {who.title}, so none of these was made."
      }

      next = rng.choice(open) else break
      after.visit(visit_for(form.line(next.name), after))
      earlier.push(next)
    }
  }
}

test "asking for advice costs nothing" with scenarios {
  output = easy_town_1("gossip").transcript(["map", "moves", "forecast", "who a", "hint", "help"])
  expect output.count("Day 1, 2 visits left") == 7 and not output.contains("isn't a command")
}
