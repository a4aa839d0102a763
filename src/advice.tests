import server/scenarios
import ./fixtures {
  basil_holds_out, clerk_decisions, correction, forked_town, noon_report, random_campaign,
  turn_starts, unwrapped,
}
import ./game { Visit }
import ./playing { clerk_day_2, easy_town_1 }
import ./town { Town }

test "asking for advice costs nothing" with scenarios {
  output = easy_town_1("gossip").transcript(["map", "moves", "forecast", "who a", "hint", "help"])
  expect output.count("Day 1, 2 visits left") == 7 and not output.contains("isn't a command")
}

// The map.

test "both sides are shown the map, the count and every correction on the road" (number: Int) {
  for game in random_campaign(number) {
    believers = Resident.all.count(who => game.belief(who) is :believes(_))
    unused = 3 - game.diary.count(entry => entry.visit is :embellish(_))
    travelers = game.on_the_road.map(sent => {
      carrier: Str = if sent.messenger is :friend(who) { who.title } else { "the Clerk" }
      "\"not {sent.version.geese}\" to {sent.listener.title} via {carrier}"
    })

    road: Text = if travelers.is_empty() { "" } else { " On the road: {series(travelers)}." }
    expect unwrapped(situation(game))
      == "{unwrapped(town_map.draw(game))} "
        + "Believers: {believers} (13 would unseat the mayor). Embellishments left: {unused}.{road}"
  }
}

// The list of moves.

expect moves(basil_holds_out()) == "  embellish NAME   Agnes\n  tell NAME 3      Basil"
expect moves(basil_holds_out().at_next_noon()) == "  correct NAME 3 (forewarns)   Basil"
expect moves(Game.new(Town.of_strangers())) == "There's nobody to visit. Type end."

test "the list of moves warns of a correction to the wrong version" {
  var game = basil_holds_out()
  game.visit(:tell(:basil, :three_geese))
  game.visit(:embellish(:basil))
  expect moves(game.at_next_noon()).lines()
    == ["  correct NAME 3 (misses)   Basil", "  correct NAME 4 (cures)    Basil"]
}

test "the list of moves allows for the night that a correction spends on the road" {
  var game = basil_holds_out()
  game.visit(:tell(:basil, :three_geese))
  game.visit(:embellish(:agnes))

  // Basil believes in three geese now, but will have four from Agnes by morning.
  expect moves(game.at_next_noon()).lines()
    == ["  correct NAME 3 (misses)   Basil", "  correct NAME 4 (cures)    Basil"]
}

test "moves lists the corrections that replace another apart from forewarnings" with scenarios {
  expect clerk_day_2.play(["moves"])[0].reply.lines() == [
    "  correct NAME 3 (cures)            Basil, Felix, Kitty and Wilma",
    "  correct NAME 3 (forewarns)        Digby, Edith, Henry, Mabel, Percy and",
    "                                    Quinn",
    "  correct NAME 3 (misses)           Jonah and Olive",
    "  correct NAME 4 (cures)            Jonah and Olive",
    "  correct NAME 4 (forewarns)        Digby, Edith, Henry and Mabel",
    "  correct NAME 4 (misses)           Felix and Wilma",
    "  correct NAME 4 (replaces not 3)   Agnes and Lloyd",
  ]
}

test "a correction replaces one that arrives earlier the same noon" with scenarios {
  listed = clerk_day_2.play(["correct felix 3", "moves"])[1].reply
  expect listed.lines().has("  correct NAME 4 (replaces not 3)   Agnes, Felix and Lloyd")
  expect listed.lines().has("  correct NAME 4 (misses)           Wilma")
}

test "a correction doesn't replace one that's lost in the night" with scenarios {
  listed = clerk_day_2.play(["correct lloyd 4", "end", "moves"])[2].reply
  expect listed.lines().has("  correct NAME 3 (cures)            Basil, Felix and Lloyd")
  expect listed.lines().has("  correct NAME 4 (replaces not 3)   Agnes")
  expect not listed.contains("replaces not 4")
}

// What the noon bulletin says of a correction, and how the list of moves should have labeled it.
const labels: List<(Text, Text)> = [
  ("recants", "cures"),
  ("is forewarned", "forewarns"),
  (`forgets "not 3"`, "replaces not 3"),
  (`forgets "not 4"`, "replaces not 4"),
  (`forgets "not 5"`, "replaces not 5"),
  (`forgets "not 12"`, "replaces not 12"),
  ("is unmoved", "misses"),
  ("never hears", "gets lost"),
]

// The row of the list of moves that a visit belongs in, and the name that it puts there.
fn listing(game: Game, visit: Visit) -> (Text, Text) {
  match visit {
    :tell(listener, version) => ("tell NAME {version.geese}", listener.title)
    :embellish(believer) => ("embellish NAME", believer.title)
    :correct(sent) => {
      report = noon_report(game, "correct {sent.listener.name} {sent.version.geese}")
      (_, label) = labels.first_where(((wording, _)) => report.contains(wording))
        else panic("no label describes {report}")

      ("correct NAME {sent.version.geese} ({label})", sent.listener.title)
    }
  }
}

test "the list of moves has each legal visit in its row, and no others" (number: Int) {
  for game in turn_starts(number) + clerk_decisions(number) {
    var listed = Set<(Text, Text)>(), name_columns = Set<Int>(), form = ""
    for line in moves(game).lines() {
      expect line.size < 80
      (start, some(rest)) = line.cut_text("   ") else continue
      name_columns.add(line.size - rest.trim_start().size)
      if not start.is_empty() { form = start.trim() }
      for word in rest.replace(",", "").words() {
        if word != "and" { listed.add((form, word)) }
      }
    }

    expect listed == Set.of(game.legal_visits().map(visit => listing(game, visit)))
    expect name_columns.size <= 1
  }
}

// The forecast.

test "the forecast follows the cascade to the vote" {
  var game = basil_holds_out()
  game.visit(:tell(:basil, :three_geese))
  expect forecast(game) == """
    If nobody paid another visit:
    Night 1
      - 3 geese: Clara (from Basil).
    Night 2
      - 3 geese: Digby (from Clara).
    Believers at the vote: 4. The Clerk would win.
    """
}

test "the forecast counts the corrections on the road, and comes true" (number: Int) {
  for game in random_campaign(number) {
    var left_alone = copy game
    while not left_alone.is_over() { left_alone = left_alone.at_next_noon() }
    believers = left_alone.believer_count()
    winner = if believers >= 13 { "Gossip" } else { "Clerk" }
    expect forecast(game).ends_with("Believers at the vote: {believers}. The {winner} would win.")
  }
}

// Profiles.

test "a profile says what it would take to convince someone" {
  expect profile(basil_holds_out(), :basil) == """
    Basil the bell ringer trusts Agnes and Clara, and the Clerk too.
    "The mayor is presumably a person."
      Basil has been persuaded by nobody
    Friends on 3 geese: 1 for, 0 against, and it takes a lead of 2.
    """
}

test "a profile follows a belief to its source, and tallies the versions that could replace it" {
  var game = basil_holds_out()
  game.visit(:tell(:basil, :three_geese))
  game.visit(:embellish(:agnes))
  expect profile(game, :basil).lines()[1..] == [
    `"The mayor is three geese."`,
    "  Basil from Agnes (day 1), from the Bugle (day 1)",
    "Friends on 4 geese: 1 for, 0 against, and it takes a lead of 1.",
  ]
}

test "a profile counts the friends who hold the correction" {
  var game = basil_holds_out().at_next_noon()
  game.visit(:correct(correction(:basil)))
  expect profile(game.at_next_noon(), :clara) == """
    Clara the chemist trusts Basil and Digby.
    "The mayor is presumably a person."
      Clara has been persuaded by nobody
    Friends on 3 geese: 0 for, 1 against, and it takes a lead of 1.
    """
}

// Hints.

expect hint(basil_holds_out()) == "Try: tell basil 3"
expect hint(Game.new(forked_town())) == "Try: tell irene 3"  // Only the hard level finds this.
expect hint(Game.new(Town.of_strangers())) == "Try: end"
