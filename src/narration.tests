import server/scenarios
import ./fixtures { correction, lane, random_campaign, unwrapped }
import ./playing { clerk_day_1, clerk_day_2 }
import ./post { Outcome }

fn end_turn(edit game: Game) -> Text {
  news = game.end_turn()
  unwrapped(bulletin(game, news).join("\n"))
}

test "a day is told as it happened" {
  town = lane([:agnes, :basil, :clara], 1, clerk_trusters: [:agnes, :basil, :digby])
  var game = Game.new(town)
  game.visit(:tell(:basil, :three_geese))
  expect visit(game, :tell(:basil, :three_geese)).contains("steers Agnes toward Basil")
  expect end_turn(edit game) == ""

  for listener in [Resident.agnes, :basil, :digby] { game.visit(:correct(correction(listener))) }

  expect end_turn(edit game)
    == "Overnight, the story travels by itself. - 3 geese: Clara (from Basil)."

  game.visit(:embellish(:agnes))
  expect unwrapped(visit(game, :embellish(:agnes))).contains("The mayor is FOUR geese")
  noon = end_turn(edit game)
  expect noon.contains(
    `Agnes hears "not 3" from the Clerk, and is unmoved. "Of course not. She's 4 geese."`
  )
  expect noon.contains(`Basil hears "not 3" from the Clerk and recants.`)
  expect noon.contains(`Digby hears "not 3" from the Clerk, and is forewarned.`)
}

fn basil_arrives(outcome: Outcome) -> Text {
  arrival(Delivery { correction: correction(:agnes, :four_geese, via: :friend(:basil)), outcome })
}

test basil_arrives {
  :recanted              => `Agnes hears "not 4" from Basil and recants. "I had already told my mother."`
  :forewarned            => `Agnes hears "not 4" from Basil, and is forewarned.`
  :replaced(:five_geese) => `Agnes hears "not 4" from Basil, and forgets "not 5".`
  :knew_already          => `Agnes hears "not 4" from Basil, but knew that already.`
  :missed(:dozen_geese)  => `Agnes hears "not 4" from Basil, and is unmoved. "Of course not. She's 12 geese."`
  :messenger_turned      => `Agnes never hears "not 4": Basil had a change of mind on the way.`
}

test "a correction is reported as lost when the Gossip turns its messenger" {
  var town = lane([:agnes, :basil], 3, clerk_trusters: [:basil])
  town.character(:basil).need = 2
  var game = Game.new(town).at_next_noon()
  game.visit(:correct(correction(:basil)))
  game = game.at_next_noon()

  sent = correction(:agnes, via: :friend(:basil))
  game.visit(:correct(sent))
  expect unwrapped(visit(game, :correct(sent)))
    == `- A correction sets out for Agnes the baker, carried by Basil: "The mayor is not 3 geese."`
  expect end_turn(edit game) == "The night passes without a honk."

  game.visit(:embellish(:agnes))
  expect unwrapped(visit(game, :embellish(:agnes))).starts_with("- The Gossip takes Agnes aside.")
  game.visit(:tell(:basil, :four_geese))
  told = unwrapped(visit(game, :tell(:basil, :four_geese)))
  expect told.starts_with("- The Gossip steers Agnes toward Basil the bell ringer.")
  expect told.ends_with("Basil now believes in 4 geese.")
  expect end_turn(edit game)
    == "At noon, yesterday's corrections limp in. "
      + `- Agnes never hears "not 3": Basil had a change of mind on the way.`
}

test "the bulletin tells a forewarning from a correction that pushes out another" with scenarios {
  day_2 = clerk_day_1.play(["correct lloyd 3", "correct olive 3", "correct agnes 3"])[2].reply
  expect day_2.contains(`Lloyd hears "not 3" from the Clerk, and is forewarned.`)

  day_3 = clerk_day_2.play(["correct lloyd 4", "end"])[1].reply
  expect day_3.contains(`Lloyd hears "not 4" from the Clerk, and forgets "not 3".`)
  expect day_3.contains("Believers: 11 ")
  expect day_3.contains(
    "  Kitty:2  ------ Lloyd:2* ------ Mabel:2* ------ Nigel:3         Olive:1*\n"
      + "  3 GEESE     .-' (not 4) "
  )
}

test "a night's bulletin names just those who changed, and who told them" (number: Int) {
  for dusk in random_campaign(number) {
    if dusk.turn != :clerk or dusk.is_over() { continue }
    var dawn = copy dusk
    items = end_turn(edit dawn).split_text(" - ").list()
    for who in Resident.all {
      mentions = items.filter(item => item.contains("{who.title} (from"))
      if dawn.belief(who) == dusk.belief(who) {
        expect mentions.is_empty()
      } else {
        expect mentions is [item]
          and dawn.belief(who) is :believes(version)
          and dawn.record.trail(who)[0].speaker is :friend(teller, _)
          and item.starts_with("{version.geese} geese: ")
          and item.contains("{who.title} (from {teller.title})")
      }
    }
  }
}

test "a noon's bulletin has each correction, in the order sent" (number: Int) {
  for morning in random_campaign(number) {
    if morning.turn != :gossip { continue }
    var noon = copy morning
    news = noon.end_turn()
    items = unwrapped(bulletin(noon, news).join("\n")).split_text(" - ").map(item => "{item}")
    expect items[1..] == news.deliveries.map(arrival)
  }
}

// Follows each listener through the noon, without looking at the outcomes that the game gives.
test "a bulletin says who is forewarned or forgets a correction, just when they do" (number: Int) {
  for morning in random_campaign(number) {
    if morning.turn != :gossip { continue }
    var noon = copy morning, beliefs = Resident.all.map(who => morning.belief(who))
    items = end_turn(edit noon).split_text(" - ").list()
    for at, sent in morning.on_the_road {
      is_lost = sent.messenger is :friend(who) and beliefs[Int(who)] != :denies(sent.version)
      was = beliefs[Int(sent.listener)]
      is_unmoved = was is :believes(version) and version != sent.version
      if not is_lost and not is_unmoved { beliefs[Int(sent.listener)] = :denies(sent.version) }
      has_changed = beliefs[Int(sent.listener)] != was

      item = items[at + 1]
      expect item.contains("forewarned") == (has_changed and was == :unconvinced)
      if has_changed and was is :denies(forgotten) {
        expect item.ends_with(", and forgets \"not {forgotten.geese}\".")
      } else {
        expect not item.contains("forgets")
      }
    }

    expect beliefs == Resident.all.map(who => noon.belief(who))
  }
}

test "each embellishment announces its own version" {
  var game = Game.new(lane([:agnes], 1))
  for geese in ["FOUR", "FIVE", "TWELVE"] {
    game.visit(:embellish(:agnes))
    expect unwrapped(visit(game, :embellish(:agnes))).contains("The mayor is {geese} geese")
    for _ in 0..2 { _ = game.end_turn() }
  }
}

expect unwrapped(opening(42)).contains("(town 42) votes in 7 days, and if 13 of its 25 residents")
